// Shifts a tile's bits to find where squares fit, and what they cover.
//
// A square is named by its top left pixel. It's no larger than a tile, so either job only needs two
// tiles side by side, and some rows of the two above or below them.
part proofs/squares

import ../picture/tile { Eight, Offset, Pixel, Plane, Rows, is_set, tile_size }

pub type SquareSize = Int where 1 <= it <= tile_size

// Rows are joined in two steps: in runs of `run_size` while they're in registers, and then from
// `runs`, which has the run that ends at each row of two tiles, one above the other.
pub type Square { pub readonly size: SquareSize, run_size: RunSize, runs: [u64; 2 * tile_size] }
  claim @run_size is 1 | 2 | 4 | 8 and @run_size <= @size

type RunSize = Int where 1 <= it <= 8

pub fn Square.new(size: SquareSize) -> Square {
  claim result.size == size

  Square { size, run_size: min(1 << (size.bit_width() - 1), 8), runs: [0; 2 * tile_size] }
}

// Four tiles' planes, whose pixels are counted from the top left of them all.
pub spec data Four { top_left: Plane, top_right: Plane, bottom_left: Plane, bottom_right: Plane }

pub spec fn Four.has(self, x: Int, y: Int) -> Bool {
  opaque
  has_bit(@left_row(y), x) or has_bit(@right_row(y), x - tile_size)
}

pub spec fn Four.left_row(self, y: Int) -> u64 {
  @top_left.get(y) else @bottom_left.get(y - tile_size) else 0
}

pub spec fn Four.right_row(self, y: Int) -> u64 {
  @top_right.get(y) else @bottom_right.get(y - tile_size) else 0
}

// Whether the square at x and y contains a pixel that's set.
pub spec fn Four.touches(self, size: Int, x: Int, y: Int) -> Bool {
  opaque
  any row in y..y + size {
    any column in x..x + size { @has(column, row) }
  }
}

// Whether the pixel at x and y is in a square that isn't set.
pub spec fn Four.spares(self, size: Int, x: Int, y: Int) -> Bool {
  opaque
  any top in y + 1 - size..y + 1 {
    any left in x + 1 - size..x + 1 { not @has(left, top) }
  }
}

// Returns the squares of the top left tile that contain any of the pixels.
pub inline fn Square.touching(
  edit self,
  top_left: Plane,
  top_right: Plane,
  bottom_left: Plane,
  bottom_right: Plane,
) -> Plane {
  spec four = Four { top_left, top_right, bottom_left, bottom_right }
  claim every pixel: Pixel {
    is_set(result, pixel) == four.touches(@size, pixel.x, pixel.y)
  }

  var earlier = Earlier {}
  proof nothing_is_joined_yet(self, earlier, 0)
  @add_tile(0, spread_left<64>(top_left, top_right, @size), edit earlier)
  for eight in 0..(@size + 6) / 8 {
    rows = spread_left<8>(rows_of(bottom_left, eight), rows_of(bottom_right, eight), @size)
    @add_rows(tile_size + 8 * eight, rows, edit earlier)
  }

  plane = @join_runs<64>(0, proof_only(earlier))
  prove every pixel: Pixel {
    is_set(plane, pixel) == four.touches(@size, pixel.x, pixel.y)
  } by {
    touching_by_rows(earlier.all, four, @size, pixel.x, pixel.y)
  }

  plane
}

pub data Covered { plane: Plane, row_above: u64 }

// The row above the tile is row -1.
pub spec fn Covered.has(self, x: Int, y: Int) -> Bool { has_bit(@plane.get(y) else @row_above, x) }

// Returns the pixels of the bottom right tile that are in a square, given the squares that are
// blocked. Only the last `size` rows of the top tiles matter.
pub inline fn Square.covered(
  edit self,
  top_left: Plane,
  top_right: Plane,
  bottom_left: Plane,
  bottom_right: Plane,
) -> Covered {
  spec four = Four { top_left, top_right, bottom_left, bottom_right }
  claim every y in -1..tile_size {
    every x in 0..tile_size {
      result.has(x, y) == four.spares(@size, tile_size + x, tile_size + y)
    }
  }

  own = spread_right<64>(bottom_left, bottom_right, @size)
  top = tile_size - @size
  var earlier = Earlier {
    first: proof_only(top / 8 * 8),
    all: proof_only(tile.empty_plane[..top / 8 * 8]),
  }

  proof nothing_is_joined_yet(self, earlier, top / 8 * 8)
  for eight in top / 8..8 {
    rows = spread_right<8>(rows_of(top_left, eight), rows_of(top_right, eight), @size)
    @add_rows(8 * eight, rows, edit earlier)
  }

  @add_tile(tile_size, own, edit earlier)
  covered = Covered {
    plane: @join_runs<64>(top + 1, proof_only(earlier)),
    row_above: @join_runs<1>(top, proof_only(earlier))[0],
  }

  prove every y in -1..tile_size {
    every x in 0..tile_size {
      covered.has(x, y) == four.spares(@size, tile_size + x, tile_size + y)
    }
  } by {
    sparing_by_rows(earlier.all, four, @size, x, y)
  }

  covered
}

inline fn rows_of(plane: [u64], eight: Eight) -> Rows {
  claim every y in 0..8 { plane.get(8 * eight + y) == result[y] }

  var rows = [u64(0); 8]
  for y in 0..8 { rows[y] = plane[8 * eight + y] }
  rows
}

// Returns the bits of `left` that have a set bit among the `size` that start there.
inline fn spread_left<n>(left: [u64; n], right: [u64; n], size: SquareSize) -> [u64; n] {
  claim every y in 0..n { spreads_left(result[y], left[y], right[y], size) }

  var rows = left, run = 1

  while run < size {
    invariant run >= 1 and every y in 0..n { has_runs(rows[y], left[y], 0, min(run, size)) }

    shift = next_shift(run, size)
    spec before = rows
    for y in 0..n { rows[y] |= rows[y] >> shift }
    prove every y in 0..n { has_runs(rows[y], left[y], 0, run + shift) } by {
      runs_grow_up(before[y], left[y], run, shift)
    }

    run *= 2
  }

  // Only the first bit of `right` matters, and `x | -x` has every bit from that one on.
  spec within = rows
  for y in 0..n {
    rows[y] |= ((right[y] | (0 -% right[y])) <<% 1) <<% (tile_size - size)
  }

  prove every y in 0..n { spreads_left(rows[y], left[y], right[y], size) } by {
    right_joins_in(within[y], left[y], right[y], size)
  }

  rows
}

// Returns the bits of `right` that have a clear bit among the `size` that end there.
inline fn spread_right<n>(left: [u64; n], right: [u64; n], size: SquareSize) -> [u64; n] {
  claim every y in 0..n { spreads_right(result[y], left[y], right[y], size) }

  var rows = right, run = 1
  for y in 0..n { rows[y] = ~rows[y] }

  while run < size {
    invariant run >= 1 and every y in 0..n { has_runs(rows[y], ~right[y], 1 - min(run, size), 1) }

    shift = next_shift(run, size)
    spec before = rows
    for y in 0..n { rows[y] |= rows[y] <<% shift }
    prove every y in 0..n { has_runs(rows[y], ~right[y], 1 - run - shift, 1) } by {
      runs_grow_down(before[y], ~right[y], run, shift)
    }

    run *= 2
  }

  // Only the last clear bit of `left` matters, and it reaches less far the earlier it is.
  farthest = (u64(1) << (size - 1)) - 1
  spec within = rows
  for y in 0..n { rows[y] |= farthest >> (~left[y] | 1).leading_zeros() }
  prove every y in 0..n { spreads_right(rows[y], left[y], right[y], size) } by {
    left_joins_in(within[y], left[y], right[y], size)
  }

  rows
}

// Each shift can double the run that a bit stands for, so a size of 12 takes 1, 2, 4 and 4.
inline fn next_shift(run: Int, size: SquareSize) -> Int { min(run, size - run) }

// `rows` has the last eight rows that were added, as they were before each doubling. `all` has
// every row so far, with zeros for those above the `first` that was added.
type Earlier {
  rows: [Rows; 3] = [[0; 8]; 3],
  first: ProofOnly<Int> = proof_only(0),
  all: ProofOnly<List<u64>> = proof_only([]),
}

inline fn Square.add_tile(edit self, top: Int, plane: Plane, edit earlier: Earlier) {
  proved require earlier.all.size == top and @has_joined(earlier)
  claim earlier.all == old earlier.all + plane
    and earlier.first == old earlier.first
    and @has_joined(earlier)

  for eight in 0..8 {
    invariant earlier.all == old earlier.all + plane[..8 * eight]
      and earlier.first == old earlier.first
      and @has_joined(earlier)

    var rows = [u64(0); 8]
    for y in 0..8 { rows[y] = plane[8 * eight + y] }
    @add_rows(top + 8 * eight, rows, edit earlier)
  }
}

inline fn Square.add_rows(edit self, top: Int, rows: Rows, edit earlier: Earlier) {
  proved require earlier.all.size == top and @has_joined(earlier)
  claim earlier.all == old earlier.all + rows and earlier.first == old earlier.first
  claim @has_joined(earlier)

  spec all = earlier.all + rows
  proof more_rows_keep_the_runs(self, earlier, rows)
  var runs = rows
  double_runs<1>(edit runs, edit earlier.rows[0], @run_size, proof_only(all))
  double_runs<2>(edit runs, edit earlier.rows[1], @run_size, proof_only(all))
  double_runs<4>(edit runs, edit earlier.rows[2], @run_size, proof_only(all))
  for y in 0..8 { @runs[top + y] = runs[y] }
  earlier.all = proof_only(all)
}

// Joins each run of `n` rows with the one above it, unless they're long enough already.
inline fn double_runs<n>(
  edit runs: Rows,
  edit earlier: Rows,
  run_size: RunSize,
  all: ProofOnly<List<u64>>,
) {
  proved require n >= run_size or 2 * n <= run_size
  proved require are_runs(runs, all, all.size, min(n, run_size))
  proved require are_runs(earlier, all, all.size - 8, min(n, run_size))
  claim earlier == old runs and are_runs(runs, all, all.size, min(2 * n, run_size))

  wanted = if n < run_size { u64.max_value() } else { 0 }
  var above = [u64(0); 8]
  for y in 0..8 {
    above[y] = if y < n { earlier[(y + 8 - n) % 8] } else { runs[(y + 8 - n) % 8] }
  }

  prove every y in 0..8 {
    above[y] == run_of(all, all.size - 8 + y - n, min(n, run_size))
  }

  earlier = runs
  for y in 0..8 { runs[y] |= above[y] & wanted }
  prove every y in 0..8 {
    runs[y] == run_of(all, all.size - 8 + y, min(2 * n, run_size))
  } by {
    runs_join(all, all.size - 8 + y, n, n)
  }
}

// Returns `n` rows, of which row y is the union of `size` rows from `top + y` on.
inline fn Square.join_runs<n>(self, top: Int, earlier: ProofOnly<Earlier>) -> [u64; n] {
  require 0 <= top, top + @size + n <= 2 * tile_size + 1
  proved require @has_joined(earlier), earlier.first <= top, top + @size + n <= earlier.all.size + 1
  claim every y in 0..n { result[y] == run_of(earlier.all, top + @size - 1 + y, @size) }

  proof unfold @has_joined(earlier)
  last = top + @size - 1
  var rows = [u64(0); n], bottom = top + @run_size - 1
  for y in 0..n { rows[y] = @runs[last + y] }
  while bottom < last {
    spec done = bottom - @run_size

    invariant top - 1 <= done < last
    invariant every y in 0..n {
      rows[y]
        == run_of(earlier.all, last + y, @run_size) | run_of(earlier.all, done + y, done + 1 - top)
    }

    for y in 0..n { rows[y] |= @runs[bottom + y] }
    prove every y in 0..n {
      rows[y]
        == run_of(earlier.all, last + y, @run_size)
          | run_of(earlier.all, bottom + y, bottom + 1 - top)
    } by {
      runs_join(earlier.all, bottom + y, @run_size, bottom - @run_size + 1 - top)
    }

    bottom += @run_size
  }

  prove every y in 0..n { rows[y] == run_of(earlier.all, last + y, @size) } by {
    runs_overlap(earlier.all, top + y, bottom - @run_size + y, last + y, @run_size)
  }

  rows
}
