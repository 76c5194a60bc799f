import ./plain_inflate { adler32 }

test "joined parts have the plain checksum of the whole" (first: List<u8>, second: List<u8>) {
  long = second.repeat(9)
  expect Adler.of(first).then(Adler.of(long)).checksum() == adler32(first + long)
}

test "the largest sums don't wrap" {
  bytes = List.filled(batch_size + 100, u8(255))
  expect Adler.of(bytes).checksum() == adler32(bytes)
}
