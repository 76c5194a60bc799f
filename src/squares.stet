// Shifts a tile's bits to find where squares fit, and what they cover.
//
// A square is named by its top left pixel. It's no larger than a tile, so either job only needs two
// tiles side by side, and some rows of the two above or below them.
import ./tile { Eight, Plane, Rows, tile_size }

pub type SquareSize = Int where 1 <= it <= tile_size

// Rows are joined in two steps: in runs of `run_size` while they're in registers, and then from
// `runs`, which has the run that ends at each row of two tiles, one above the other.
pub type Square { size: SquareSize, run_size: RunSize, runs: [u64; 2 * tile_size] }

type RunSize = Int where 1 <= it <= 8

pub fn Square.new(size: SquareSize) -> Square {
  Square { size, run_size: min(1 << (size.bit_width() - 1), 8), runs: [0; 2 * tile_size] }
}

// Returns the squares of the left tile that contain any of the pixels.
pub inline fn Square.touching(
  edit self,
  left: Plane,
  right: Plane,
  below: fn(Eight) -> (Rows, Rows),
) -> Plane {
  var earlier = [[u64(0); 8]; 3]
  @add_tile(0, spread_left<64>(left, right, @size), edit earlier)
  for eight in 0..(@size + 6) / 8 {
    (left_rows, right_rows) = below(eight)
    @add_rows(tile_size + 8 * eight, spread_left<8>(left_rows, right_rows, @size), edit earlier)
  }

  @join_runs<64>(0)
}

pub data Covered { plane: Plane, row_above: u64 }

// Returns the pixels of the right tile that are in a square, given the squares that are blocked.
pub inline fn Square.covered(
  edit self,
  left: Plane,
  right: Plane,
  above: fn(Eight) -> (Rows, Rows),
) -> Covered {
  own = spread_right<64>(left, right, @size)
  top = tile_size - @size
  var earlier = [[u64(0); 8]; 3]
  for eight in top / 8..8 {
    (left_rows, right_rows) = above(eight)
    @add_rows(8 * eight, spread_right<8>(left_rows, right_rows, @size), edit earlier)
  }

  @add_tile(tile_size, own, edit earlier)
  Covered { plane: @join_runs<64>(top + 1), row_above: @join_runs<1>(top)[0] }
}

// Returns the bits of `left` that have a set bit among the `size` that start there.
inline fn spread_left<n>(left: [u64; n], right: [u64; n], size: SquareSize) -> [u64; n] {
  var rows = left
  each_shift(size, shift => {
    for y in 0..n { rows[y] |= rows[y] >> shift }
  })

  // Only the first bit of `right` matters, and `x | -x` has every bit from that one on.
  for y in 0..n {
    rows[y] |= ((right[y] | (0 -% right[y])) <<% 1) <<% (tile_size - size)
  }

  rows
}

// Returns the bits of `right` that have a clear bit among the `size` that end there.
inline fn spread_right<n>(left: [u64; n], right: [u64; n], size: SquareSize) -> [u64; n] {
  var rows = right
  for y in 0..n { rows[y] = ~rows[y] }
  each_shift(size, shift => {
    for y in 0..n { rows[y] |= rows[y] <<% shift }
  })

  // Only the last clear bit of `left` matters, and it reaches less far the earlier it is.
  farthest = (u64(1) << (size - 1)) - 1
  for y in 0..n { rows[y] |= farthest >> (~left[y] | 1).leading_zeros() }
  rows
}

// Each shift can double the run that a bit stands for, so a size of 12 takes 1, 2, 4 and 4.
inline fn each_shift(size: SquareSize, visit: fn(Int)) {
  var run = 1
  while run < size {
    visit(min(run, size - run))
    run *= 2
  }
}

inline fn Square.add_tile(edit self, top: Int, plane: Plane, edit earlier: [Rows; 3]) {
  for eight in 0..8 {
    var rows = [u64(0); 8]
    for y in 0..8 { rows[y] = plane[8 * eight + y] }
    @add_rows(top + 8 * eight, rows, edit earlier)
  }
}

// `earlier` has the eight rows above these, as they were before each doubling.
inline fn Square.add_rows(edit self, top: Int, rows: Rows, edit earlier: [Rows; 3]) {
  var runs = rows
  double_runs<1>(edit runs, edit earlier[0], @run_size)
  double_runs<2>(edit runs, edit earlier[1], @run_size)
  double_runs<4>(edit runs, edit earlier[2], @run_size)
  for y in 0..8 { @runs[top + y] = runs[y] }
}

// Joins each run of `n` rows with the one above it, unless they're long enough already.
inline fn double_runs<n>(edit runs: Rows, edit earlier: Rows, run_size: RunSize) {
  wanted = if n < run_size { u64.max_value() } else { 0 }
  var above = [u64(0); 8]
  for y in 0..8 {
    above[y] = if y < n { earlier[(y + 8 - n) % 8] } else { runs[(y + 8 - n) % 8] }
  }

  earlier = runs
  for y in 0..8 { runs[y] |= above[y] & wanted }
}

// Returns `n` rows, of which row y is the union of `size` rows from `top + y` on.
inline fn Square.join_runs<n>(self, top: Int) -> [u64; n] {
  require 0 <= top, top + @size + n <= 2 * tile_size + 1

  last = top + @size - 1
  var rows = [u64(0); n], bottom = top + @run_size - 1
  for y in 0..n { rows[y] = @runs[last + y] }
  while bottom < last {
    for y in 0..n { rows[y] |= @runs[bottom + y] }
    bottom += @run_size
  }

  rows
}
