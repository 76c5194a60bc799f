// Compresses bytes as a zlib stream. It only looks for runs of one byte, which is quick, and is
// enough for a picture that's made of flat shapes.
import cursor/low_bits { Writer }
import ./adler { Adler }
import ./inflate { inflate }
import ./zlib

const codes = zlib.codes_for(zlib.fixed_code_sizes) else panic("the fixed codes are invalid")
const min_match = 3
const max_match = 258

pub fn deflate(bytes: [u8]) -> List<u8> {
  var bits = Writer.append_to([0x78, 0x01])
  bits.put(0b011, 3)  // This is the last block, and it uses the fixed codes.

  var at = 0
  while at < bytes.size {
    run = if at == 0 {
      0
    } else {
      run_length(bytes[at..].first_items(max_match), bytes[at - 1])
    }

    if run >= min_match {
      put_repeat(edit bits, run)
      at += run
    } else {
      put_symbol(edit bits, bytes[at])
      at += 1
    }
  }

  put_symbol(edit bits, zlib.end_of_block)
  var stream = bits.finish()
  stream.put_be32(Adler.of(bytes).checksum())
  stream
}

fn run_length(bytes: [u8], repeated: u8) -> Int {
  bytes.find_where(byte => byte != repeated) else bytes.size
}

fn put_repeat(edit bits: Writer, length: Int) {
  at = zlib.lengths.partition_point(range => range.base <= length) - 1
  put_symbol(edit bits, zlib.first_length_symbol + at)
  bits.put(length - zlib.lengths[at].base, zlib.lengths[at].extra_bits)
  bits.put(0, 5)  // The distance is 1.
}

inline fn put_symbol(edit bits: Writer, symbol: Int) {
  bits.put(codes[symbol], zlib.fixed_code_sizes[symbol])
}

test "runs of any bytes come back as they were" (runs: List<(u8, u8)>) {
  bytes = runs.flat_map(((byte, length)) => List.filled(length, byte))
  expect inflate(deflate(bytes), bytes.size) == bytes
}

test "a run of each length, up to two of the longest match" {
  for length in 0..2 * max_match + 5 {
    bytes = List.filled(length, u8(200))
    expect inflate(deflate(bytes), length) == bytes
  }
}

test "a long run takes little room" { expect deflate(List.filled(100_000, u8(0))).size < 700 }
