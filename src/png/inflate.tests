import codec
import random { Rng }
import cursor/low_bits { Writer }
import ./plain_inflate { adler32 }

fn from_hex(text: Str) -> List<u8> { codec.from_hex(text) else panic("it isn't hex") }

// These streams were made by zlib itself.
const stored = "7801010400fbff6c696e6f043a01b3"
const fixed = "78014b4c4a1c85a390ea301900335fe4e8"
const several_blocks = "78da4a4e2c2a4b5500000000ffff4b069389e989997900399b0663"

const own_codes = "78da0dcbd11500300404c156b6849023f4df58ee6b1fc621104b3459dc464b8b09e21c22"
  + "5dc9578b35b1c97267b9297b7fdb49ee88caa55ed376ed3ecfcffbf1fd03f7cb1341"

fn squares() -> Text { List.filled_by(30, n => "{n * n} ").join("") }

test "each kind of block" {
  expect inflate(from_hex(stored), 4) == "lino".bytes
  expect inflate(from_hex(fixed), 601) == "{"ab".repeat(300)}c".bytes
  expect inflate(from_hex(several_blocks), 17) == "carve carve again".bytes
  expect inflate(from_hex(own_codes), squares().size) == squares().bytes
}

test "a stream of another size is refused" {
  expect inflate(from_hex(stored), each(3, 5)) fails Corrupt {}
  expect inflate(from_hex(fixed), each(1, 100, 600, 1 << 60)) fails Corrupt {}
}

test "a stream that's cut short is refused" {
  stream = from_hex(own_codes)
  for size in 0..stream.size {
    expect inflate(stream[..size], squares().size) fails Corrupt {}
  }
}

test "a flipped bit is refused, unless it changes nothing" {
  intact = from_hex(own_codes)
  for bit in 0..8 * intact.size {
    var stream = copy intact
    stream[bit / 8] ^= u8(1) << (bit % 8)
    bytes = inflate(stream, squares().size) catch _ { continue }
    expect bytes == squares().bytes
  }
}

test "overwritten bytes are refused, unless the checksum can't tell" (changes: List<(u8, u8)>) {
  var stream = from_hex(own_codes)
  for (at, byte) in changes { stream[Int(at) % stream.size] = byte }
  bytes = inflate(stream, squares().size) catch _ { return }
  expect bytes.size == squares().size and adler32(bytes) == adler32(squares())
}

// zlib reads it the same way. In a PNG, it's the chunk's CRC that catches such damage.
test "a change that has the same checksum is a valid stream" {
  var stream = from_hex(own_codes)
  stream[255 % stream.size] = 209
  expect inflate(stream, squares().size) == squares().replace("324", "405").bytes
}

// Returns sizes of up to 15 bits for `count` codes, some of them short.
fn any_code_sizes(edit rng: Rng, count: Int) -> List<u8> {
  var sizes =
    List.filled_by(count, at => u8(if at < 4 { 3 } else { 10 + rng.below(2) * rng.below(6) }))
  rng.shuffle(edit sizes)
  sizes
}

// Adds a block that has codes of its own, and adds what it stands for to `bytes`.
fn add_any_block(edit rng: Rng, edit bits: Writer, edit bytes: List<u8>) {
  sizes = any_code_sizes(edit rng, 286)
  distance_sizes = any_code_sizes(edit rng, 30)
  codes = zlib.codes_for(sizes) else panic("too many codes")
  distance_codes = zlib.codes_for(distance_sizes) else panic("too many codes")
  for (value, size) in [(0b100, 3), (29, 5), (29, 5), (15, 4)] { bits.put(value, size) }
  for symbol in zlib.size_symbols {
    bits.put(if symbol < 16 { 4 } else { 0 }, 3)
  }

  for size in sizes + distance_sizes { bits.put(size.reverse_bits() >> 4, 4) }

  for _ in 0..rng.below(900) {
    (near, long) = (rng.below(30), rng.below(29))
    (far_range, long_range) = (zlib.distances[near], zlib.lengths[long])
    distance = far_range.base + rng.below(1 << far_range.extra_bits)
    length = long_range.base + rng.below(1 << long_range.extra_bits)
    if distance > bytes.size or rng.below(4) == 0 {
      byte = rng.below(256)
      bits.put(codes[byte], sizes[byte])
      bytes.push(u8(byte))
      continue
    }

    bits.put(codes[257 + long], sizes[257 + long])
    bits.put(length - long_range.base, long_range.extra_bits)
    bits.put(distance_codes[near], distance_sizes[near])
    bits.put(distance - far_range.base, far_range.extra_bits)
    for _ in 0..length { bytes.push(bytes[bytes.size - distance]) }
  }

  bits.put(codes[256], sizes[256])
}

// Returns a stream, and the bytes that it holds.
fn any_stream(edit rng: Rng) -> (List<u8>, List<u8>) {
  var bits = Writer.append_to([0x78, 0x01]), bytes = List<u8>()
  for _ in 0..rng.below(5) { add_any_block(edit rng, edit bits, edit bytes) }
  bits.put(0b011, 10)  // An empty last block
  var stream = bits.finish()
  stream.put_be32(adler32(bytes))
  (stream, bytes)
}

test "matches of any length and distance, with codes of any size, in pieces" (seed: u32) {
  var rng = random.new(seed)
  (stream, bytes) = any_stream(edit rng)
  expect inflate(stream, bytes.size, 1 + rng.below(1 << (7 + rng.below(10)))) == bytes
}

test "a damaged stream is read as the plain reader reads it" (seed: u32) {
  var rng = random.new(seed)
  (intact, bytes) = any_stream(edit rng)
  var stream = intact
  at = rng.below(stream.size)
  stream[at] = u8(rng.below(256))
  expected = plain_inflate.inflate(stream, bytes.size) catch _ {
    expect inflate(stream, bytes.size) fails Corrupt {}
    return
  }

  expect inflate(stream, bytes.size) == expected
}

test "each kind of block can be read a byte at a time" {
  for (text, size) in [(stored, 4), (fixed, 601), (several_blocks, 17)] {
    expect inflate(from_hex(text), size, 1) == plain_inflate.inflate(from_hex(text), size)
  }
}
