// Raises the fullest square around each fragile pixel.
//
// Each square gets a rank, which is kept at its bottom right pixel. Shifting the ranks up and left,
// and keeping the higher at each step, gives every pixel the best of the squares that contain it.
// The squares that are picked are spread over their pixels in the same way.
import cpu/simd512
import ../picture/shape { Side }
import ./relief { Height, Relief }

// Each core takes about `strip_size` pixels at a time, or more if the ridge is wide.
pub fn thicken(
  take relief: Relief,
  stage_count: Size,
  ridge: Side,
  strip_size: Int = 1 << 18,
) -> Relief {
  require ridge <= min(relief.shape.width, relief.shape.height)

  // No pixel is lowered, or raised past the last stage.
  claim result.shape == (old relief).shape
  claim are_lifted((old relief).heights, result.heights, stage_count)

  width = relief.shape.width
  rows = max(strip_size.ceil_div(width), 12 * ridge)
  var next = copy relief.heights
  for at in reverse 0..stage_count {
    pass = Pass { width, ridge, height: Height(at + 1) }
    next.parallel_chunks(rows * width, (start, edit strip) => {
      pass.thicken_strip(relief.heights, start, edit strip)
    })

    swap(edit relief.heights, edit next)
  }

  relief
}

spec fn are_lifted(before: [Height], after: [Height], limit: Int) -> Bool {
  after.size == before.size
    and every at, height in before { height <= after[at] <= max(Int(height), limit) }
}

// The thickening of one stage, at which a pixel is raised if it has at least this height.
data Pass { width: Side, ridge: Side, height: Height }

// Sets `strip` to what the heights from `start` on become.
simd fn Pass.thicken_strip(self, heights: [Height], start: Size, edit strip: [Height]) {
  claim every at, height in strip {
    heights.get(start + at) is some(was) and was <= height <= max(was, @height)
  }

  // A pixel may be raised by one that's nearly a ridge away, whose choice depends on as many more.
  reach = 2 * (@ridge - 1) * @width
  above = min(reach, start)
  picked = @picked_pixels(heights[start - above..min(start + strip.size + reach, heights.size)])
  for at, edit height in strip {
    height = max(heights[start + at], if picked[above + at] { @height } else { 0 })
  }
}

// Returns the pixels of the squares that are picked, taking these rows as the whole block.
simd fn Pass.picked_pixels(self, heights: [Height]) -> List<Bool> {
  simd512.enable()
  place_bits = heights.size.bit_width()
  var ranks = @rank_squares(heights, place_bits)
  @spread(edit ranks)

  // A raised pixel is fragile if even its best square isn't full.
  full = (@ridge * @ridge) << place_bits
  var picked = List.filled(heights.size, false)
  for at, rank in ranks {
    if rank < full and heights[at] >= @height {
      picked[heights.size - (rank & ((1 << place_bits) - 1))] = true
    }
  }

  @spread(edit picked)
  picked
}

// A rank's high bits count its square's raised pixels. Its low bits count back from the last pixel,
// so ties go to the topmost and then the leftmost. It's 0 if the square isn't wholly on the block.
inline fn Pass.rank_squares(self, heights: [Height], place_bits: Int) -> List<Int> {
  Pass { width, ridge, height } = self
  var ranks = List.filled(heights.size, 0), in_column = List.filled(width, 0)
  for y in 0..heights.size / width {
    for x, pixel in heights.chunk(y, width) { in_column[x] += Int(pixel >= height) }
    if y < ridge - 1 { continue }

    edit row = ranks.chunk(y, width)
    pixels_left = heights.size - y * width
    var raised = in_column[..ridge - 1].sum()
    for x in ridge - 1..width {
      raised += in_column[x]
      row[x] = (raised << place_bits) | (pixels_left - x)
      raised -= in_column[x + 1 - ridge]
    }

    for x, pixel in heights.chunk(y + 1 - ridge, width) { in_column[x] -= Int(pixel >= height) }
  }

  ranks
}

// Gives each pixel the highest value of the squares that contain it. Each step can double how far
// they've spread, so a ridge of 12 takes steps of 1, 2, 4 and 4.
inline fn Pass.spread<T: Ordered + Plain>(self, edit values: [T]) {
  for stride in [1, @width] {
    var run = 1
    while run < @ridge {
      step = min(run, @ridge - run)
      distance = step * stride
      for at in 0..values.size - distance { values[at] = max(values[at], values[at + distance]) }
      run += step
    }
  }
}
