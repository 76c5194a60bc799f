// A picture as the number of printings for which each pixel stays raised.
import parallel
import ../picture/band { column_count, margin }
import ../picture/ink_set { InkSet }
import ../picture/picture { Picture }
import ../picture/shape { Shape, Side }
import ../picture/tile { tile_size }
import ../planning/stages { Stages }
import ../scoring/block { Block }
import ../scoring/wide_gauge { Sturdy }

// A pixel is raised at the stages below its height. So it ends up with the ink of the last of
// those, or as bare paper if its height is 0.
pub type Height = u16

// `heights` is in rows from the top, and isn't mirrored.
pub data Relief { shape: Shape, heights: List<Height> }
  where heights.size == shape.width * shape.height

pub spec fn Relief.height_at(self, x: Int, y: Int) -> Int {
  @heights.get(y * @shape.width + x) else 0
}

// Whether `height` ends with the last of the stages at which `holds` is true, or is 0 if none is.
pub spec fn ends_at_last(height: Int, stage_count: Int, holds: fn(Int) -> Bool) -> Bool {
  0 <= height <= stage_count
    and (height == 0 or holds(height - 1))
    and every at in height..stage_count { not holds(at) }
}

pub spec fn block_at(picture: Picture, stages: Stages, at: Int) -> Block {
  Block { picture, inks: stages.remaining.get(at) else InkSet.empty() }
}

pub fn Relief.of(picture: Picture, stages: Stages) -> Relief {
  spec shape = picture.shape
  claim result.shape == shape
  claim every y in 0..shape.height {
    every x in 0..shape.width {
      ends_at_last(
        result.height_at(x, y),
        stages.order.size,
        at => block_at(picture, stages, at).is_raised(margin(shape) + x, y),
      )
    }
  } by {
    prove every at in 0..stages.order.size {
      block_at(picture, stages, at).is_raised(margin(shape) + x, y)
        == block_at(picture, stages, at).is_sturdy(1, margin(shape) + x, y)
    } by {
      unfold block_at(picture, stages, at).has_square(1, margin(shape) + x, y)
    }
  }

  // A ridge of 1 always holds, so nothing is trimmed.
  Relief.trimmed(picture, stages, 1)
}

// Lowers each pixel to the last stage at which it's sturdy. That's the same as trimming the stages
// from last to first, since trimming one doesn't change what's raised at those before it.
pub fn Relief.trimmed(picture: Picture, stages: Stages, ridge: Side) -> Relief {
  claim result.shape == picture.shape
  claim every y in 0..picture.shape.height {
    every x in 0..picture.shape.width {
      ends_at_last(
        result.height_at(x, y),
        stages.order.size,
        at => block_at(picture, stages, at).is_sturdy(ridge, margin(picture.shape) + x, y),
      )
    }
  }

  shape = picture.shape
  sturdy = parallel.map(stages.remaining, inks => Sturdy.of(picture, inks, ridge))
  var heights = List.filled(shape.width * shape.height, Height(0))
  parallel.each_index(shape.height, y => {
    invariant every row in 0..y {
      every x in 0..shape.width {
        heights.get(row * shape.width + x) is some(height)
          and is_stacked(height, sturdy, sturdy.size, margin(shape) + x, row)
      }
    }

    heights.chunk(y, shape.width).copy_from(stack_row(sturdy, shape, y))
  })

  Relief { shape, heights }
}

spec fn is_stacked(height: Int, sturdy: [Sturdy], count: Int, x: Int, y: Int) -> Bool {
  opaque
  ends_at_last(
    height,
    count,
    at => sturdy.get(at) is some(pixels) and pixels.block.is_sturdy(pixels.ridge, x, y),
  )
}

simd fn stack_row(sturdy: [Sturdy], shape: Shape, y: Size) -> List<Height> {
  proved require every pixels in sturdy { pixels.block.picture.shape == shape }
  claim result.size == shape.width
  claim every x, height in result {
    is_stacked(height, sturdy, sturdy.size, margin(shape) + x, y)
  }

  var row = List<Height>()
  for column in 0..column_count(shape) {
    invariant row.size == tile_size * column
    invariant every x, height in row { is_stacked(height, sturdy, sturdy.size, x, y) }

    row.extend(stack_in_tile(sturdy, column, y))
  }

  // The first tile may overhang the block's left edge.
  row[row.size - shape.width..]
}

type TileRow = [Height; tile_size]

inline fn stack_in_tile(sturdy: [Sturdy], column: Size, y: Size) -> TileRow {
  proved require every pixels in sturdy { column < column_count(pixels.block.picture.shape) }
  claim every x in 0..tile_size {
    is_stacked(result[x], sturdy, sturdy.size, tile_size * column + x, y)
  }

  var heights = [Height(0); tile_size]
  for at, pixels in sturdy {
    // The heights are right for the stages before this one.
    invariant every x in 0..tile_size {
      is_stacked(heights[x], sturdy, at, tile_size * column + x, y)
    }

    heights = raised_to(Height(at + 1), sturdy_row(pixels, column, y), heights)
  }

  heights
}

inline fn sturdy_row(pixels: Sturdy, column: Size, y: Size) -> u64 {
  proved require column < column_count(pixels.block.picture.shape)
  claim every x in 0..tile_size {
    has_bit(result, x) == pixels.block.is_sturdy(pixels.ridge, tile_size * column + x, y)
  }

  covered = pixels.in_tile(y / tile_size, column)

  covered.plane[y % tile_size]
}

inline fn raised_to(height: Height, word: u64, heights: TileRow) -> TileRow {
  claim every x in 0..tile_size {
    result[x] == if has_bit(word, x) { height } else { heights[x] }
  }

  var raised = heights
  for x in 0..tile_size {
    raised[x] = if (word >> x) & 1 == 1 { height } else { heights[x] }
  }

  raised
}
