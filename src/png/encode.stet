// Writes an indexed PNG.
import ../picture { Shape }
import ./chunks { Chunk, Depth }
import ./deflate { deflate }

const up_filter: u8 = 2
const max_data_chunk = 1 << 20

// `rows` has the pixels' indexes, with each row starting on a new byte, and a byte's first pixel in
// its top bits.
pub fn encode(
  shape: Shape,
  depth: Depth,
  palette: [u32],
  resolution: [u8]?,
  rows: [u8],
) -> List<u8> {
  require rows.size == (shape.width * depth).ceil_div(8) * shape.height

  var header = List<u8>(), colors = List<u8>()
  header.put_be32(u32(shape.width))
  header.put_be32(u32(shape.height))
  header.extend([u8(depth), chunks.indexed_color, 0, 0, 0])
  for rgb in palette { colors.extend(rgb.be_bytes()[1..]) }
  stream = deflate(filtered(rows, rows.size / shape.height))

  var all: List<Chunk> = [
    Chunk { kind: "IHDR", body: header },
    Chunk { kind: "PLTE", body: colors },
  ]
  if resolution is some(body) { all.push(Chunk { kind: "pHYs", body }) }
  for body in stream.chunks(max_data_chunk) { all.push(Chunk { kind: "IDAT", body }) }
  chunks.join(all)
}

// Subtracts the row above from each row, which leaves long runs of zeros.
fn filtered(rows: [u8], row_size: Int) -> List<u8> {
  var lines = List<u8>(), above = List.filled(row_size, u8(0))
  for row in rows.chunks(row_size) {
    lines.push(up_filter)
    for at, byte in row { lines.push(byte -% above[at]) }
    above.copy_from(row)
  }

  lines
}
