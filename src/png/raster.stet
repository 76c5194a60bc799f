// A picture with a byte for each pixel, which can be written as an indexed PNG.
import parallel
import ../picture/shape { Shape }
import ./decode { Color }
import ./sparse { Delta, Strip, StripWriter, delta_at, deltas_in, up_filter }

// `pixels` has an index of `palette` for each pixel, in rows from the top.
pub data Raster { shape: Shape, palette: List<Color>, pixels: List<u8> }
  where pixels.size == shape.width * shape.height, palette.size <= 256

pub spec fn Raster.color_at(self, x: Int, y: Int) -> Color? {
  @palette.get(try @pixels.get(y * @shape.width + x))
}

// Passes `add` the parts of its PNG file. Each core compresses about `strip_size` pixels at a time.
pub fn Raster.write<E>(self, resolution: [u8]?, add: fn([u8]) fails E, strip_size: Int = 1 << 20) {
  rows = strip_size.ceil_div(@shape.width)
  strips = parallel.filled_by(
    @shape.height.ceil_div(rows),
    at => compress(@lines(at * rows, min((at + 1) * rows, @shape.height))),
  )
  sparse.assemble(@shape, 8, @palette, resolution, strips, add)
}

// Each line is its filter, and then each byte of a row less the one above it.
fn Raster.lines(self, top: Int, bottom: Int) -> List<u8> {
  var lines = List<u8>()
  for y in top..bottom {
    lines.push(up_filter)
    lines.extend(@pixels.chunk(y, @shape.width))
    if y == 0 { continue }

    edit line = lines[lines.size - @shape.width..]
    for x, above in @pixels.chunk(y - 1, @shape.width) { line[x] = line[x] -% above }
  }

  lines
}

fn compress(lines: [u8]) -> Strip {
  var deltas = List<Delta>()
  for place, byte in lines {
    if byte != 0 { deltas.push(delta_at(place, byte)) }
  }

  var writer = StripWriter(), scratch = List<u8>()
  writer.add(lines.size, deltas, proof_only(lines), edit scratch)
  writer.finish()
}
