// The streams here were made by zlib itself.
import codec

fn from_hex(text: Str) -> List<u8> { codec.from_hex(text) else panic("it isn't hex") }

const stored = "7801010400fbff6c696e6f043a01b3"
const fixed = "78014b4c4a1c85a390ea301900335fe4e8"
const several_blocks = "78da4a4e2c2a4b5500000000ffff4b069389e989997900399b0663"

const own_codes = "78da0dcbd11500300404c156b6849023f4df58ee6b1fc621104b3459dc464b8b09e21c22"
  + "5dc9578b35b1c97267b9297b7fdb49ee88caa55ed376ed3ecfcffbf1fd03f7cb1341"

fn squares() -> Text { List.filled_by(30, n => "{n * n} ").join("") }

test "each kind of block" {
  expect inflate(from_hex(stored), 4) == "lino".bytes
  expect inflate(from_hex(fixed), 601) == "{"ab".repeat(300)}c".bytes
  expect inflate(from_hex(several_blocks), 17) == "carve carve again".bytes
  expect inflate(from_hex(own_codes), squares().size) == squares().bytes
}

test "a stream of another size is refused" {
  expect inflate(from_hex(stored), each(3, 5)) fails Corrupt {}
  expect inflate(from_hex(fixed), each(1, 100, 600, 1 << 60)) fails Corrupt {}
}

test "a stream that's cut short is refused" {
  stream = from_hex(own_codes)
  for size in 0..stream.size {
    expect inflate(stream[..size], squares().size) fails Corrupt {}
  }
}

test "a flipped bit is refused, unless it changes nothing" {
  intact = from_hex(own_codes)
  for bit in 0..8 * intact.size {
    var stream = copy intact
    stream[bit / 8] ^= u8(1) << (bit % 8)
    bytes = inflate(stream, squares().size) catch _ { continue }
    expect bytes == squares().bytes
  }
}

test "overwritten bytes are refused, unless the checksum can't tell" (changes: List<(u8, u8)>) {
  var stream = from_hex(own_codes)
  for (at, byte) in changes { stream[Int(at) % stream.size] = byte }
  bytes = inflate(stream, squares().size) catch _ { return }
  expect bytes.size == squares().size and zlib.adler32(bytes) == zlib.adler32(squares())
}

// zlib reads it the same way. In a PNG, it's the chunk's CRC that catches such damage.
test "a change that has the same checksum is a valid stream" {
  var stream = from_hex(own_codes)
  stream[255 % stream.size] = 209
  expect inflate(stream, squares().size) == squares().replace("324", "405").bytes
}
