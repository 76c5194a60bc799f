// Why the vector code writes each byte of a mirrored row.
part of marks

spec fn byte_from_top(word: u64, at: Eight) -> u8 { u8.wrap(word >> (56 - 8 * at)) }

proof fn bytes_go_from_the_top(word: u64) {
  claim every at in 0..8 {
    big_endian_bytes(Int(word), 8)[at] == byte_from_top(word, at)
  }
}

proof fn nibbles_are_mirrored(high: u64, low: u64, at: Eight) {
  spec (a, b) = (byte_from_top(high, at), byte_from_top(low, at))
  claim join_nibbles(a >> 4, b >> 4) == mirrored_byte(high, low, 2 * at)
  claim join_nibbles(a & 15, b & 15) == mirrored_byte(high, low, 2 * at + 1)
}

proof fn halves_are_mirrored(high: u64, low: u64, at: Eight) {
  spec upper = interleave(u32(high >> 32), u32(low >> 32))
  spec lower = interleave(u32.wrap(high), u32.wrap(low))
  claim big_endian_bytes(Int(upper), 8)[at] == mirrored_byte(high, low, at)
  claim big_endian_bytes(Int(lower), 8)[at] == mirrored_byte(high, low, at + 8)

  bytes_go_from_the_top(upper)
  bytes_go_from_the_top(lower)
  prove byte_from_top(upper, at) == mirrored_byte(high, low, at)
  prove byte_from_top(lower, at) == mirrored_byte(high, low, at + 8)
}
