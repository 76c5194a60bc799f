// Writes an indexed PNG from just the bytes in which each row differs from the one above.
//
// It's written in strips of rows, which don't refer to each other, so any core can write any strip.
import cpu/simd512
import ../picture/shape { Shape }
import ./adler { Adler }
import ./chunks { Chunk, Depth }
import ./decode { Color }
import ./sparse_codes { Bits, block_start, for_byte, for_zeros, joined, max_zeros }

// A byte that isn't zero, plus 256 times its place in some lines. Each line is `up_filter`, and
// then each byte of a row less the one above it.
pub type Delta = Int where 0 <= it < 1 << 44

pub inline fn delta_at(place: Int, byte: u8) -> Delta { 256 * place + byte }

// The deltas that stand for the bytes up to `end`.
pub spec fn deltas_in(bytes: [u8], end: Int) -> List<Int> {
  opaque

  claim if end <= 0 { result.is_empty() }

  if end <= 0 { return [] }
  (earlier, byte) = (deltas_in(bytes, end - 1), bytes.get(end - 1) else 0)
  if byte == 0 { earlier } else { earlier + [256 * (end - 1) + byte] }
}

pub const up_filter: u8 = 2

// Finished chunks of a file, the `lines` that they were made from, and the sum of those.
pub type Strip { bytes: List<u8>, sum: Adler, pub readonly lines: ProofOnly<List<u8>> }

pub type StripWriter {
  pieces: List<List<u8>>,
  sum: Adler,
  waiting: Waiting,
  pub readonly lines: ProofOnly<List<u8>> = proof_only([]),
}

// The bits of an unfinished byte.
data Waiting { word: u64, count: WaitingCount }

type WaitingCount = Int where 0 <= it < 8

const max_data_chunk = 1 << 20

pub fn StripWriter.new() -> StripWriter {
  claim result.lines.is_empty()

  whole_bytes = block_start.pending / 8
  start = concat([block_start.out, block_start.buffer.le_bytes()[..whole_bytes]])
  StripWriter {
    pieces: [data_chunks(start)],
    sum: Adler(),
    waiting: Waiting {
      word: block_start.buffer >> (8 * whole_bytes),
      count: block_start.pending % 8,
    },
  }
}

// Adds the first `size` bytes of `lines`. That their deltas are compressed rightly is only tested.
pub fn StripWriter.add(
  edit self,
  size: Int,
  deltas: [Delta],
  lines: ProofOnly<List<u8>>,
  edit scratch: List<u8>,
) {
  proved require 0 <= size <= lines.size, deltas == deltas_in(lines, size)
  claim @lines == old @lines + lines[..size]

  @lines = proof_only(@lines + lines[..size])
  scratch.grow_to(8 * (deltas.size + size / max_zeros + 2), 0)
  var at = write_deltas(deltas, edit scratch, edit @waiting)
  written = deltas.last().map(delta => (delta >> 8) + 1) else 0
  zeros = zero_bits(size - written, edit scratch, edit at, edit @waiting)
  write(zeros, edit scratch, edit at, edit @waiting)

  @pieces.push(data_chunks(scratch[..at]))
  @sum = @sum.then(sum_of(size, deltas))
}

// Returns how many bytes it filled.
simd fn write_deltas(deltas: [Delta], edit out: [u8], edit waiting: Waiting) -> Size {
  var next = 0, at: Size = 0, bits = waiting
  for delta in deltas {
    zeros = zero_bits((delta >> 8) - next, edit out, edit at, edit bits)
    write(joined(zeros, for_byte[delta & 255]), edit out, edit at, edit bits)
    next = (delta >> 8) + 1
  }

  waiting = bits
  at
}

simd fn sum_of(size: Int, deltas: [Delta]) -> Adler {
  simd512.enable()
  var total = 0, weighted = 0
  for batch in deltas.chunks(1 << 16) {
    // These can't wrap, since a delta adds less than 1 << 44 to each. The bytes' own sum is found
    // from the first two, because the compiler's vector code for that is slow.
    var whole = 0, places = 0, moment = 0
    for delta in batch {
      whole = whole +% delta
      places = places +% (delta >> 8)
      moment = moment +% (delta & 255) * (delta >> 8)
    }

    bytes = whole - 256 * places
    total += bytes
    weighted += (bytes * size - moment) % adler.modulus
  }

  Adler(size, total, weighted)
}

// Returns the bits for a run of zeros, after writing any that wouldn't fit in them.
inline fn zero_bits(count: Int, edit out: [u8], edit at: Size, edit waiting: Waiting) -> Bits {
  if 0 <= count <= max_zeros { return for_zeros[count] }

  for _ in 0..count / max_zeros { write(for_zeros[max_zeros], edit out, edit at, edit waiting) }
  for_zeros[count % max_zeros]
}

inline fn write(bits: Bits, edit out: [u8], edit at: Size, edit waiting: Waiting) {
  word = waiting.word | (bits.value <<% waiting.count)
  count = waiting.count + bits.size
  out.store_le64(at, word)
  at += count >> 3
  waiting = Waiting { word: word >> (count & 56), count: count & 7 }
}

pub fn StripWriter.finish(take self) -> Strip {
  claim result.lines == old @lines

  // An empty stored block brings it to the end of a byte, so that the next strip can follow.
  var ending = [u8(0); 8], at: Size = 0
  write(
    joined(sparse_codes.block_end, Bits { value: 0, size: 3 }),
    edit ending,
    edit at,
    edit @waiting,
  )
  @pieces.push(data_chunks(concat([ending[..at + @waiting.count.ceil_div(8)], [0, 0, 0xff, 0xff]])))
  var bytes = List<u8>()
  bytes.reserve_exact(@pieces.sum(piece => piece.size))
  for piece in @pieces { bytes.extend(piece) }
  Strip { bytes, sum: @sum, lines: @lines }
}

// Passes `add` the parts of a PNG that has these strips, from the top.
pub fn assemble<E>(
  shape: Shape,
  depth: Depth,
  palette: [Color],
  resolution: [u8]?,
  strips: [Strip],
  add: fn([u8]) fails E,
) {
  var header = List<u8>(), colors = List<u8>()
  header.put_be32(u32(shape.width))
  header.put_be32(u32(shape.height))
  header.extend([u8(depth), chunks.indexed_color, 0, 0, 0])
  for color in palette { colors.extend(color.rgb.be_bytes()[1..]) }

  var start = copy chunks.signature
  chunks.append(edit start, Chunk { kind: "IHDR", body: header })
  chunks.append(edit start, Chunk { kind: "PLTE", body: colors })
  if palette.any(color => color.alpha != 255) {
    chunks.append(edit start, Chunk { kind: "tRNS", body: palette.map(color => color.alpha) })
  }

  if resolution is some(body) { chunks.append(edit start, Chunk { kind: "pHYs", body }) }
  start.extend(data_chunks([0x78, 0x01]))
  add(start)

  var sum = Adler()
  for strip in strips {
    add(strip.bytes)
    sum = sum.then(strip.sum)
  }

  // The last block is empty.
  var end = data_chunks(concat([[0b011, 0], sum.checksum().be_bytes()]))
  chunks.append(edit end, Chunk { kind: "IEND", body: [] })
  add(end)
}

fn data_chunks(bytes: [u8]) -> List<u8> {
  var out = List<u8>()
  out.reserve_exact(bytes.size + chunks.frame_size * bytes.size.ceil_div(max_data_chunk))
  for body in bytes.chunks(max_data_chunk) { chunks.append(edit out, Chunk { kind: "IDAT", body }) }
  out
}
