// Reads an indexed PNG, at any bit depth, whether or not it's interlaced.
import ../picture/picture { Picture }
import ../picture/shape { Shape, Side }
import ./chunks { Chunk, Depth, Problem }
import ./exif
import ./interlaced
import ./pipeline

pub data Color { rgb: u32, alpha: u8 = 255 }

// The picture's inks are the indexes of `palette`. `resolution` is the body of the chunk that gives
// the picture's size on paper.
pub data Indexed { picture: Picture, palette: List<Color>, resolution: List<u8>? = none }

data Header { shape: Shape, depth: Depth, is_interlaced: Bool }

// Whether one number of a resolution is over 1% above the other. One that has a 0 says nothing.
spec fn is_oblong(resolution: [u8]) -> Bool {
  across = resolution.be32(0) else return false
  down = resolution.be32(4) else return false
  across > 0 and down > 0 and (100 * across > 101 * down or 100 * down > 101 * across)
}

// Every index in the result is in its palette.
pub fn decode(take file: List<u8>) -> Indexed fails Problem {
  // A ridge is given in pixels, so it has to be as thick down the block as across it.
  claim if succeeds or fails :not_square {
    any chunks.split(_) returned all {
      succeeds == every chunk in all { chunk.kind != "pHYs".bytes or not is_oblong(chunk.body) }
    }
  }

  all = chunks.split(file)
  header = read_header(body_of(all, "IHDR") else fail Problem.damaged)
  if not are_in_order(all) { fail Problem.damaged }
  palette =
    read_palette(body_of(all, "PLTE") else fail Problem.damaged, body_of(all, "tRNS") else [])
  resolution = read_resolution(all)
  if all.any(chunk => chunk.kind == "eXIf".bytes and exif.flips_or_turns(chunk.body)) {
    fail Problem.turned
  }

  if resolution is some(body) and not has_square_pixels(body) { fail Problem.not_square }

  stream = chunks.join_bodies(file, "IDAT")
  picture = (if header.is_interlaced {
    interlaced.read_picture(stream, header.shape, header.depth)
  } else {
    pipeline.read_picture(stream, header.shape, header.depth)
  }) catch _ {
    fail Problem.damaged
  }

  if picture.ink_count() > palette.size { fail Problem.damaged }
  Indexed { picture, palette, resolution }
}

// Viewers disagree about a file that has these chunks twice or out of place, or has a critical one
// of another kind. So there's no telling which picture the artist saw.
fn are_in_order(all: [Chunk]) -> Bool {
  kinds = all
    .filter(chunk => chunk.is_critical() or chunk.kind == "tRNS".bytes)
    .map(chunk => chunk.kind.utf8_lossy())
  start = kinds.find_where(kind => kind == "IDAT") else return false
  kinds[..start] is ["IHDR", "PLTE"] | ["IHDR", "PLTE", "tRNS"]
    and kinds[start..].all(kind => kind == "IDAT")
}

fn body_of(all: [Chunk], kind: Str) -> [u8]? {
  all.first_where(chunk => chunk.kind == kind.bytes)?.body
}

fn read_header(body: [u8]) -> Header {
  [_, _, _, _, _, _, _, _, depth, color_type, 0, 0, interlace] = body else fail Problem.damaged
  if color_type != chunks.indexed_color { fail Problem.not_indexed }
  if interlace > 1 { fail Problem.damaged }
  Header {
    shape: Shape {
      width: Side.of(body.load_be32(0)) else fail Problem.damaged,
      height: Side.of(body.load_be32(4)) else fail Problem.damaged,
    },
    depth: Depth.of(depth) else fail Problem.damaged,
    is_interlaced: interlace == 1,
  }
}

// Colors that have no alpha are opaque.
fn read_palette(colors: [u8], alphas: [u8]) -> List<Color> {
  if colors.size % 3 != 0 or colors.size > 3 * 256 { fail Problem.damaged }
  if alphas.size > colors.size / 3 { fail Problem.damaged }
  List.filled_by(colors.size / 3, at => Color {
    rgb: (u32(colors.load_be16(3 * at)) << 8) | u32(colors[3 * at + 2]),
    alpha: alphas.get(at) else 255,
  })
}

// It's copied into each guide, so it has to be whole: two numbers of four bytes, and their unit.
fn read_resolution(all: [Chunk]) -> List<u8>? {
  match all.filter(chunk => chunk.kind == "pHYs".bytes) {
    [] => none
    [only] if only.body.size == 9 => only.body
    else => fail Problem.damaged
  }
}

// Programs round the two numbers, so they may be 1% apart.
fn has_square_pixels(resolution: [u8]) -> Bool {
  (across, down) = (Int(resolution.load_be32(0)), Int(resolution.load_be32(4)))
  lower = min(across, down)
  lower == 0 or 100 * (across - down).abs() <= lower
}
