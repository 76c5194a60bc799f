// Shifts a tile's bits to find where squares fit, and what they cover, eight rows at a time.
//
// A square is named by its top left pixel. It's no larger than a tile, so either job only needs a
// tile and three of its neighbors.
import ./tile { Plane, tile_size }

pub type SquareSize = Int where 1 <= it <= tile_size

pub type Rows = [u64; 8]

// The eights of rows in two tiles, one above the other, are numbered from the top.
pub type Eight = Int where 0 <= it < 16

// Each shift can double the run that a bit stands for, so a size of 12 has shifts of 1, 2, 4 and 4.
// `runs` is scratch space.
pub type Square { pub readonly size: SquareSize, shifts: [Shift; 6], runs: [u64; 2 * tile_size] }

type Shift = Int where 0 <= it <= 32

pub fn Square.new(size: SquareSize) -> Square {
  var shifts: [Shift; 6] = [0; 6]
  for at in 0..6 { shifts[at] = (size - (1 << at)).clamp(0, 1 << at) }
  Square { size, shifts, runs: [0; 2 * tile_size] }
}

// Returns the squares of the top left tile that contain any of the pixels. `pixels` gives them for
// the left tiles and the right ones.
pub inline fn Square.touching(edit self, pixels: fn(Eight) -> (Rows, Rows)) -> Plane {
  (size, shifts) = (@size, @shifts)
  @find_runs(0, size + tile_size - 1, eight => {
    (left, right) = pixels(eight)
    var rows = left
    each_shift(size, shifts, shift => {
      for k in 0..8 { rows[k] |= rows[k] >> shift }
    })

    // Only the right tile's first pixel matters, and `x | -x` has every bit from the lowest on.
    for k in 0..8 {
      rows[k] |= ((right[k] | (0 -% right[k])) <<% 1) <<% (tile_size - size)
    }

    rows
  })

  @join_runs<64>(0)
}

pub data Covered { plane: Plane, row_above: u64 }

// Returns the pixels of the bottom right tile that are in a square that isn't blocked. `blocked`
// gives those squares for the left tiles and the right ones.
pub inline fn Square.covered(edit self, blocked: fn(Eight) -> (Rows, Rows)) -> Covered {
  (size, shifts) = (@size, @shifts)
  top = tile_size - size
  @find_runs(top, 2 * tile_size, eight => {
    (left, right) = blocked(eight)
    var rows = right
    for k in 0..8 { rows[k] = ~rows[k] }
    each_shift(size, shifts, shift => {
      for k in 0..8 { rows[k] |= rows[k] <<% shift }
    })

    // Only the left tile's last square matters.
    for k in 0..8 {
      width = ((~left[k] >> 1) >> (tile_size - size)).leading_zeros()
      rows[k] |= (u64.max_value() >> 1) >> ((width - 1) & 63)
    }

    rows
  })

  Covered { plane: @join_runs<64>(top + 1), row_above: @join_runs<1>(top)[0] }
}

inline fn each_shift(size: SquareSize, shifts: [Shift; 6], visit: fn(Shift)) {
  visit(shifts[0])
  visit(shifts[1])
  visit(shifts[2])
  if size > 8 { visit(shifts[3]) }
  if size > 16 { visit(shifts[4]) }
  if size > 32 { visit(shifts[5]) }
}

// Rows are joined in two steps: in short runs while they're in registers, and then from memory.
inline fn Square.run_size(self) -> Int {
  if @size >= 8 { 8 } else if @size >= 4 { 4 } else { 1 }
}

// Sets each of `runs` to the union of the run that ends at that row, using those from `top` to
// `end`.
inline fn Square.find_runs(edit self, top: Int, end: Int, rows_at: fn(Eight) -> Rows) {
  require 0 <= top <= end <= 2 * tile_size

  size = @size
  var last_ones = [u64(0); 8], last_twos = [u64(0); 8], last_fours = [u64(0); 8]
  for eight in top / 8..(end + 7) / 8 {
    var rows = rows_at(eight)
    if size >= 4 {
      add_rows_above<1>(edit rows, edit last_ones)
      add_rows_above<2>(edit rows, edit last_twos)
    }

    if size >= 8 { add_rows_above<4>(edit rows, edit last_fours) }
    for k in 0..8 { @runs[8 * eight + k] = rows[k] }
  }
}

// Returns `n` rows, of which row y is the union of `size` rows from `top + y` on.
inline fn Square.join_runs<n>(self, top: Int) -> [u64; n] {
  require 0 <= top, top + @size + n <= 2 * tile_size + 1

  last = top + @size - 1
  var rows = [u64(0); n], bottom = top + @run_size() - 1
  for y in 0..n { rows[y] = @runs[last + y] }
  while bottom < last {
    for y in 0..n { rows[y] |= @runs[bottom + y] }
    bottom += @run_size()
  }

  rows
}

// Adds to each row the one that's `n` above it. `last` has the eight rows before these.
inline fn add_rows_above<n>(edit rows: Rows, edit last: Rows) {
  var above = [u64(0); 8]
  for k in 0..8 {
    above[k] = if k < n { last[(k + 8 - n) & 7] } else { rows[(k + 8 - n) & 7] }
  }

  last = rows
  for k in 0..8 { rows[k] |= above[k] }
}
