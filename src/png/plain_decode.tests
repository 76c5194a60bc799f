// A plain reader of indexed PNG files, which returns a byte for each pixel.
import ../picture/shape { Shape, Side }
import ./chunks { Chunk, Depth, Problem }
import ./decode as fast { Color }
import ./plain_inflate

// `pixels` has an index for each pixel, in rows from the top. `resolution` is the body of the chunk
// that gives the picture's size on paper.
pub data Indexed {
  shape: Shape,
  palette: List<Color>,
  pixels: List<u8>,
  resolution: List<u8>? = none,
}

data Header { shape: Shape, depth: Depth, is_interlaced: Bool }

// A grid of pixels that's stored as a picture of its own.
data Pass { left: Int, top: Int, across: Int, down: Int }

const single_pass = Pass { left: 0, top: 0, across: 1, down: 1 }

const interlaced_passes = [
  Pass { left: 0, top: 0, across: 8, down: 8 },
  Pass { left: 4, top: 0, across: 8, down: 8 },
  Pass { left: 0, top: 4, across: 4, down: 8 },
  Pass { left: 2, top: 0, across: 4, down: 4 },
  Pass { left: 0, top: 2, across: 2, down: 4 },
  Pass { left: 1, top: 0, across: 2, down: 2 },
  Pass { left: 0, top: 1, across: 1, down: 2 },
]

// Every index in the result is in its palette.
pub fn decode(file: [u8]) -> Indexed fails Problem {
  all = chunks.split(file)
  header = read_header(body_of(all, "IHDR") else fail Problem.damaged)
  palette =
    read_palette(body_of(all, "PLTE") else fail Problem.damaged, body_of(all, "tRNS") else [])
  var stream = List<u8>()
  for chunk in all {
    if chunk.kind == "IDAT".bytes { stream.extend(chunk.body) }
  }

  pixels = read_pixels(header, stream)
  if pixels.max() is some(highest) and highest >= palette.size { fail Problem.damaged }
  Indexed { shape: header.shape, palette, pixels, resolution: body_of(all, "pHYs") }
}

fn body_of(all: [Chunk], kind: Str) -> [u8]? {
  all.first_where(chunk => chunk.kind == kind.bytes)?.body
}

fn read_header(body: [u8]) -> Header {
  [_, _, _, _, _, _, _, _, depth, color_type, 0, 0, interlace] = body else fail Problem.damaged
  if color_type != chunks.indexed_color { fail Problem.not_indexed }
  if interlace > 1 { fail Problem.damaged }
  Header {
    shape: Shape {
      width: Side.of(body.load_be32(0)) else fail Problem.damaged,
      height: Side.of(body.load_be32(4)) else fail Problem.damaged,
    },
    depth: Depth.of(depth) else fail Problem.damaged,
    is_interlaced: interlace == 1,
  }
}

// Colors that have no alpha are opaque.
fn read_palette(colors: [u8], alphas: [u8]) -> List<Color> {
  if colors.size % 3 != 0 or colors.size > 3 * 256 { fail Problem.damaged }
  List.filled_by(colors.size / 3, at => Color {
    rgb: (u32(colors.load_be16(3 * at)) << 8) | u32(colors[3 * at + 2]),
    alpha: alphas.get(at) else 255,
  })
}

fn read_pixels(header: Header, stream: [u8]) -> List<u8> {
  shape = header.shape
  passes: List<Pass> = if header.is_interlaced {
    interlaced_passes.filter(pass => pass.left < shape.width and pass.top < shape.height)
  } else {
    [single_pass]
  }

  size = passes.sum(pass => pass.rows(shape) * pass.line_size(header))
  var lines = plain_inflate.inflate(stream, size) catch _ { fail Problem.damaged }
  var pixels = List.filled(shape.width * shape.height, u8(0)), at = 0
  for pass in passes {
    line_size = pass.line_size(header)
    var above = List.filled(line_size - 1, u8(0))
    for y in pass.top..shape.height by pass.down {
      filter = lines[at]
      edit line = lines[at + 1..at + line_size]
      unfilter(filter, above, edit line)
      unpack(
        line,
        header.depth,
        pass.across,
        edit pixels[y * shape.width + pass.left..(y + 1) * shape.width],
      )
      above.copy_from(line)
      at += line_size
    }
  }

  pixels
}

fn Pass.rows(self, shape: Shape) -> Int { (shape.height - @top).ceil_div(@down) }

// A line starts with a byte that names its filter.
fn Pass.line_size(self, header: Header) -> Int {
  1 + ((header.shape.width - @left).ceil_div(@across) * header.depth).ceil_div(8)
}

// Each byte is stored as its difference from a guess, which the filter makes from its neighbors.
fn unfilter(filter: u8, above: [u8], edit line: [u8]) {
  require above.size == line.size

  if filter == 0 { return }

  var left: u8 = 0, corner: u8 = 0
  for at, edit byte in line {
    byte = byte +% match filter {
      1 => left
      2 => above[at]
      3 => u8((Int(left) + above[at]) / 2)
      4 => paeth(left, above[at], corner)
      else => fail Problem.damaged
    }

    (left, corner) = (byte, above[at])
  }
}

// Returns the neighbor that's nearest to left + above - corner.
fn paeth(left: u8, above: u8, corner: u8) -> u8 {
  estimate = Int(left) + above - corner
  from_left = (estimate - left).abs()
  from_above = (estimate - above).abs()
  from_corner = (estimate - corner).abs()
  if from_left <= min(from_above, from_corner) { return left }
  if from_above <= from_corner { above } else { corner }
}

// Writes the line's pixels to every `step`th byte of `row`. A byte's first pixel is in its top
// bits.
fn unpack(line: [u8], depth: Depth, step: Int, edit row: [u8]) {
  if depth == 8 and step == 1 { return row.copy_from(line) }

  var bit = 0
  for x in 0..row.size by step {
    row[x] = (line[bit / 8] <<% (bit % 8)) >> (8 - depth)
    bit += depth
  }
}
