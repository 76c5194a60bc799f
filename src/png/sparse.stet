// Writes a PNG of four colors from just the bytes in which each row differs from the one above.
//
// It's written in strips of rows, which don't refer to each other, so any core can write any strip.
import cursor/low_bits
import ../shape { Shape }
import ./adler { Adler }
import ./chunks { Chunk }
import ./sparse_codes { Bits, block_start, for_byte, for_zeros, max_zeros }

// A byte's place in its row, times 256, plus the byte less the one above it.
pub type Change = Int where 0 <= it < 1 << 40

pub inline fn change_at(place: Int, difference: u8) -> Change { 256 * place + difference }

// Finished chunks of a file, and the sum of the bytes that are compressed in them.
pub type Strip { bytes: List<u8>, sum: Adler }

// `out` is filled as far as `at`, and `count` more bits are waiting in `word`.
pub type StripWriter { row_size: Size, out: List<u8>, at: Int, word: u64, count: Int, sum: Adler }

const up_filter: u8 = 2
const max_data_chunk = 1 << 20

pub fn StripWriter.new(shape: Shape) -> StripWriter {
  var writer = StripWriter {
    row_size: shape.width.ceil_div(4),
    out: block_start.out,
    at: block_start.out.size,
    word: block_start.buffer,
    count: block_start.pending,
    sum: Adler(),
  }

  writer.put(0)
  writer
}

// The changes are in order, from the left.
pub inline fn StripWriter.add_row(edit self, changes: [Change]) {
  needed = @at + 8 * (changes.size + @row_size / max_zeros + 3)
  if needed > @out.size { @out.grow_to(needed + needed / 2, 0) }

  edit out = @out[..]
  var at = @at, word = @word, count = @count, next = 0
  write(for_byte[up_filter], edit out, edit at, edit word, edit count)

  // `moment` is the sum of each byte times its place.
  var total = Int(up_filter), moment = -Int(up_filter)
  for batch in changes.chunks(1 << 20) {
    for change in batch {
      (place, byte) = (change >> 8, change & 255)
      add_zeros(place - next, edit out, edit at, edit word, edit count)
      write(for_byte[byte], edit out, edit at, edit word, edit count)
      next = place + 1
      total += byte
      moment += byte * place
    }

    moment %= adler.modulus
  }

  add_zeros(@row_size - next, edit out, edit at, edit word, edit count)
  write(0, edit out, edit at, edit word, edit count)
  (@at, @word, @count) = (at, word, count)
  weighted = (total % adler.modulus * @row_size - moment).floor_mod(adler.modulus)
  @sum = @sum.then(Adler(@row_size + 1, total, weighted))
}

pub fn StripWriter.finish(take self) -> Strip {
  // An empty stored block brings it to the end of a byte, so that the next strip can follow.
  @put(sparse_codes.block_end)
  @put(3)
  @out.truncate(@at + @count.ceil_div(8))
  @out.extend([0, 0, 0xff, 0xff])

  var bytes = List<u8>()
  bytes.reserve_exact(@out.size + 12)
  for body in @out.chunks(max_data_chunk) {
    chunks.append(edit bytes, Chunk { kind: "IDAT", body })
  }

  Strip { bytes, sum: @sum }
}

fn StripWriter.put(edit self, bits: Bits) {
  @out.grow_to(@at + 8, 0)
  write(bits, edit @out, edit @at, edit @word, edit @count)
}

// It leaves the last of their bits in `word`, where there's still room for a byte's.
inline fn add_zeros(zeros: Size, edit out: [u8], edit at: Int, edit word: u64, edit count: Int) {
  var left = zeros
  while left > max_zeros {
    write(for_zeros[max_zeros], edit out, edit at, edit word, edit count)
    left -= max_zeros
  }

  add_bits(for_zeros[left], edit word, edit count)
}

inline fn write(bits: Bits, edit out: [u8], edit at: Int, edit word: u64, edit count: Int) {
  add_bits(bits, edit word, edit count)
  low_bits.flush_bytes(edit out, edit at, edit word, edit count)
}

inline fn add_bits(bits: Bits, edit word: u64, edit count: Int) {
  word |= (bits >> 8) <<% count
  count += Int(bits & 255)
}

// Replaces `file` with a PNG that has these strips, from the top.
pub fn assemble(
  shape: Shape,
  palette: [u32],
  resolution: [u8]?,
  strips: [Strip],
  edit file: List<u8>,
) {
  var header = List<u8>(), colors = List<u8>()
  header.put_be32(u32(shape.width))
  header.put_be32(u32(shape.height))
  header.extend([2, chunks.indexed_color, 0, 0, 0])
  for rgb in palette { colors.extend(rgb.be_bytes()[1..]) }

  file.clear()
  file.extend(chunks.signature)
  chunks.append(edit file, Chunk { kind: "IHDR", body: header })
  chunks.append(edit file, Chunk { kind: "PLTE", body: colors })
  if resolution is some(body) { chunks.append(edit file, Chunk { kind: "pHYs", body }) }
  chunks.append(edit file, Chunk { kind: "IDAT", body: [0x78, 0x01] })

  var sum = Adler()
  for strip in strips {
    file.extend(strip.bytes)
    sum = sum.then(strip.sum)
  }

  var ending: List<u8> = [0b011, 0]  // An empty last block
  ending.put_be32(sum.checksum())
  chunks.append(edit file, Chunk { kind: "IDAT", body: ending })
  chunks.append(edit file, Chunk { kind: "IEND", body: [] })
}
