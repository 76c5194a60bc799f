// A plain writer of indexed PNG files, at any depth.
import ../picture/plain_pictures { Patches }
import ../picture/shape { Shape }
import ./chunks { Chunk, Depth }
import ./decode as fast { Color }
import ./plain_decode { Indexed, decode }
import ./plain_deflate { deflate }

const up_filter: u8 = 2
const max_data_chunk = 1 << 20

// `rows` has the pixels' indexes, with each row starting on a new byte, and a byte's first pixel in
// its top bits.
pub fn encode(
  shape: Shape,
  depth: Depth,
  palette: [u32],
  resolution: [u8]?,
  rows: [u8],
) -> List<u8> {
  require rows.size == (shape.width * depth).ceil_div(8) * shape.height

  var header = List<u8>(), colors = List<u8>()
  header.put_be32(u32(shape.width))
  header.put_be32(u32(shape.height))
  header.extend([u8(depth), chunks.indexed_color, 0, 0, 0])
  for rgb in palette { colors.extend(rgb.be_bytes()[1..]) }
  stream = deflate(filtered(rows, rows.size / shape.height))

  var all: List<Chunk> = [
    Chunk { kind: "IHDR", body: header },
    Chunk { kind: "PLTE", body: colors },
  ]
  if resolution is some(body) { all.push(Chunk { kind: "pHYs", body }) }
  for body in stream.chunks(max_data_chunk) { all.push(Chunk { kind: "IDAT", body }) }
  join(all)
}

// Returns a file that has these chunks, and then the one that ends it.
pub fn join(all: [Chunk]) -> List<u8> {
  var file = copy chunks.signature
  for chunk in all { chunks.append(edit file, chunk) }
  chunks.append(edit file, Chunk { kind: "IEND", body: [] })
  file
}

// Subtracts the row above from each row, which leaves long runs of zeros.
pub fn filtered(rows: [u8], row_size: Int) -> List<u8> {
  var lines = List<u8>(), above = List.filled(row_size, u8(0))
  for row in rows.chunks(row_size) {
    lines.push(up_filter)
    for at, byte in row { lines.push(byte -% above[at]) }
    above.copy_from(row)
  }

  lines
}

test "a picture reads back as it was written" (patches: Patches, resolution: List<u8>?) {
  sketch = patches.sketch()
  palette = List.filled_by(256, at => u32(at) * 0x010100 + 7)
  expect decode(encode(sketch.shape, 8, palette, resolution, sketch.pixels)) == Indexed {
    shape: sketch.shape,
    palette: palette.map(rgb => Color { rgb }),
    pixels: sketch.pixels,
    resolution,
  }
}

test "at two bits a pixel, each row starts on a new byte" {
  file =
    encode(Shape { width: 3, height: 2 }, 2, [0, 1, 2, 3], none, [0b11_10_01_00, 0b00_01_11_00])
  expect decode(file).pixels == [3, 2, 1, 0, 1, 3]
}
