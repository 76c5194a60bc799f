// A picture as the number of printings for which each pixel stays raised.
import parallel
import ./band { column_count, margin }
import ./picture { Picture }
import ./shape { Shape, Side }
import ./stages { Stages }
import ./tile { tile_size }
import ./wide_gauge { Sturdy }

// A pixel is raised at the stages below its height. So it ends up with the ink of the last of
// those, or as bare paper if its height is 0.
pub type Height = u16

// `heights` is in rows from the top, and isn't mirrored.
pub data Relief { shape: Shape, heights: List<Height> }
  where heights.size == shape.width * shape.height

// A ridge of 1 always holds, so nothing is trimmed.
pub fn Relief.of(picture: Picture, stages: Stages) -> Relief { Relief.trimmed(picture, stages, 1) }

// Lowers each pixel to the last stage at which it's sturdy. That's the same as trimming the stages
// from last to first, since trimming one doesn't change what's raised at those before it.
pub fn Relief.trimmed(picture: Picture, stages: Stages, ridge: Side) -> Relief {
  shape = picture.shape
  sturdy = parallel.map(stages.remaining, inks => Sturdy.of(picture, inks, ridge))
  var heights = List.filled(shape.width * shape.height, Height(0))
  parallel.each_index(shape.height, y => {
    heights.chunk(y, shape.width).copy_from(stack_row(sturdy, shape, y))
  })

  Relief { shape, heights }
}

simd fn stack_row(sturdy: [Sturdy], shape: Shape, y: Size) -> List<Height> {
  var row = List<Height>()
  for column in 0..column_count(shape) { row.extend(stack_in_tile(sturdy, column, y)) }

  // The first tile may overhang the block's left edge.
  row[row.size - shape.width..]
}

inline fn stack_in_tile(sturdy: [Sturdy], column: Size, y: Size) -> [Height; tile_size] {
  var heights = [Height(0); tile_size]
  for at, pixels in sturdy {
    word = pixels.in_tile(y / tile_size, column).plane[y % tile_size]
    height = Height(at + 1)
    for x in 0..tile_size {
      heights[x] = if (word >> x) & 1 == 1 { height } else { heights[x] }
    }
  }

  heights
}
