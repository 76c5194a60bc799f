// Why the shifts find every square: first along a row, and then down the rows.
part of squares

spec fn has_any(word: u64, from: Int, to: Int) -> Bool {
  any k in from..to { has_bit(word, k) }
}

// Each bit x of `runs` says whether `word` has a bit from `x + from` up to `x + to`.
spec fn has_runs(runs: u64, word: u64, from: Int, to: Int) -> Bool {
  opaque
  every x in 0..64 { has_bit(runs, x) == has_any(word, x + from, x + to) }
}

spec fn spreads_left(row: u64, left: u64, right: u64, size: Int) -> Bool {
  opaque
  every x in 0..64 {
    has_bit(row, x) == (has_any(left, x, x + size) or has_any(right, 0, x + size - 64))
  }
}

spec fn spreads_right(row: u64, left: u64, right: u64, size: Int) -> Bool {
  opaque
  every x in 0..64 {
    has_bit(row, x) == (has_any(~right, x + 1 - size, x + 1) or has_any(~left, x + 65 - size, 64))
  }
}

proof fn runs_grow_up(runs: u64, word: u64, run: Int, shift: Offset) {
  require has_runs(runs, word, 0, run), shift <= run
  claim has_runs(runs | (runs >> shift), word, 0, run + shift)
}

proof fn runs_grow_down(runs: u64, word: u64, run: Int, shift: Offset) {
  require has_runs(runs, word, 1 - run, 1), shift <= run
  claim has_runs(runs | (runs <<% shift), word, 1 - run - shift, 1)
}

proof fn right_joins_in(runs: u64, left: u64, right: u64, size: SquareSize) {
  spec onward = right | (0 -% right)
  spec row = runs | ((onward <<% 1) <<% (64 - size))

  require has_runs(runs, left, 0, size)

  claim spreads_left(row, left, right, size)

  prove every x in 0..64 {
    has_bit(row, x) == (has_bit(runs, x) or has_any(right, 0, x + size - 64))
  } by {
    from_the_first_bit_on(right, x + size - 65)
  }
}

proof fn from_the_first_bit_on(word: u64, k: Int) {
  require k < 64
  claim has_bit(word | (0 -% word), k) == has_any(word, 0, k + 1)

  prove every j in 0..64 {
    has_bit(word | (0 -% word), j) == (word.trailing_zeros() <= j)
  } by bits
}

proof fn left_joins_in(runs: u64, left: u64, right: u64, size: SquareSize) {
  spec zeros = (~left | 1).leading_zeros()
  spec farthest = u64((u64(1) << (size - 1)) - 1)

  require has_runs(runs, ~right, 1 - size, 1)

  claim zeros < 64 and spreads_right(runs | (farthest >> zeros), left, right, size)

  prove zeros < 64 and (zeros == 63 or has_bit(~left, 63 - zeros)) by bits
}

// The union of the `size` rows that end with row `last`.
spec fn run_of(rows: [u64], last: Int, size: Int) -> u64 {
  opaque

  decreases size
  claim if size <= 0 { result == 0 }

  if size <= 0 { 0 } else { (rows.get(last) else 0) | run_of(rows, last - 1, size - 1) }
}

// Whether these are the runs that end with each of the eight rows before row `end`.
spec fn are_runs(runs: Rows, rows: [u64], end: Int, size: Int) -> Bool {
  every y in 0..8 { runs[y] == run_of(rows, end - 8 + y, size) }
}

spec fn Earlier.has_runs_of(self, rows: [u64], run_size: Int) -> Bool {
  are_runs(@rows[0], rows, @all.size, 1)
    and are_runs(@rows[1], rows, @all.size, min(2, run_size))
    and are_runs(@rows[2], rows, @all.size, min(4, run_size))
}

spec fn Square.has_joined(self, earlier: Earlier) -> Bool {
  opaque
  earlier.has_runs_of(earlier.all, @run_size) and every y in earlier.first..earlier.all.size {
    @runs.get(y) == run_of(earlier.all, y, @run_size)
  }
}

proof fn bits_of_a_run(rows: [u64], last: Int, size: Int, x: Int) {
  decreases size
  claim has_bit(run_of(rows, last, size), x)
    == any y in max(last + 1 - size, 0)..min(last + 1, rows.size) { has_bit(rows[y], x) }

  if size > 0 { bits_of_a_run(rows, last - 1, size - 1, x) }
}

proof fn runs_join(rows: [u64], last: Int, lower: Int, upper: Int) {
  require lower >= 0, upper >= 0
  decreases lower
  claim run_of(rows, last, lower) | run_of(rows, last - lower, upper)
    == run_of(rows, last, lower + upper)

  if lower > 0 {
    runs_join(rows, last - 1, lower - 1, upper)
    unions_regroup(
      rows.get(last) else 0,
      run_of(rows, last - 1, lower - 1),
      run_of(rows, last - lower, upper),
    )
  }
}

proof fn unions_regroup(a: u64, b: u64, c: u64) { claim (a | b) | c == a | (b | c) }

proof fn runs_overlap(rows: [u64], top: Int, middle: Int, last: Int, size: Int) {
  require top - 1 <= last - size <= middle <= last
  claim run_of(rows, last, size) | run_of(rows, middle, middle + 1 - top)
    == run_of(rows, last, last + 1 - top)

  shared = middle - (last - size)
  runs_join(rows, last, last - middle, shared)
  runs_join(rows, middle, shared, last - size + 1 - top)
  runs_join(rows, last, size, last - size + 1 - top)
}

proof fn nothing_is_joined_yet(square: Square, earlier: Earlier, first: Int) {
  require earlier.first == first, earlier.all.size == first, every row in earlier.all { row == 0 }
  require every rows in earlier.rows {
    every row in rows { row == 0 }
  }

  claim square.has_joined(earlier)
}

proof fn more_rows_keep_the_runs(square: Square, earlier: Earlier, rows: Rows) {
  spec all = earlier.all + rows

  require square.has_joined(earlier)

  claim earlier.has_runs_of(all, square.run_size) and are_runs(rows, all, all.size, 1)
  claim every y in earlier.first..earlier.all.size {
    square.runs.get(y) == run_of(all, y, square.run_size)
  }
}

spec fn is_spread_left(rows: [u64], four: Four, size: Int) -> Bool {
  every y, row in rows { spreads_left(row, four.left_row(y), four.right_row(y), size) }
}

spec fn is_spread_right(rows: [u64], four: Four, size: SquareSize) -> Bool {
  every y in tile_size - size..rows.size {
    spreads_right(rows[y], four.left_row(y), four.right_row(y), size)
  }
}

proof fn touching_by_rows(rows: [u64], four: Four, size: SquareSize, x: Offset, y: Offset) {
  require is_spread_left(rows, four, size), y + size <= rows.size
  claim has_bit(run_of(rows, y + size - 1, size), x) == four.touches(size, x, y)

  bits_of_a_run(rows, y + size - 1, size, x)
  prove every row in y..y + size {
    has_bit(rows[row], x) == any column in x..x + size { four.has(column, row) }
  } by {
    touching_in_a_row(rows[row], four, size, x, row)
  }
}

proof fn touching_in_a_row(word: u64, four: Four, size: SquareSize, x: Offset, y: Int) {
  require spreads_left(word, four.left_row(y), four.right_row(y), size)
  claim has_bit(word, x) == any column in x..x + size { four.has(column, y) }

  halves_of_a_row(four, y)
}

proof fn sparing_by_rows(rows: [u64], four: Four, size: SquareSize, x: Offset, y: Int) {
  require is_spread_right(rows, four, size), -1 <= y < rows.size - tile_size
  claim has_bit(run_of(rows, tile_size + y, size), x)
    == four.spares(size, tile_size + x, tile_size + y)

  bits_of_a_run(rows, tile_size + y, size, x)
  prove every top in y + 65 - size..y + 65 {
    has_bit(rows[top], x) == any left in x + 65 - size..x + 65 { not four.has(left, top) }
  } by {
    sparing_in_a_row(rows[top], four, size, x, top)
  }
}

proof fn sparing_in_a_row(word: u64, four: Four, size: SquareSize, x: Offset, y: Int) {
  require spreads_right(word, four.left_row(y), four.right_row(y), size)
  claim has_bit(word, x) == any left in x + 65 - size..x + 65 { not four.has(left, y) }
}

proof fn halves_of_a_row(four: Four, y: Int) {
  claim every x in 0..64 { four.has(x, y) == has_bit(four.left_row(y), x) }

  claim every x in 0..64 { four.has(x + 64, y) == has_bit(four.right_row(y), x) }

  claim every x in 64..128 { four.has(x, y) == has_bit(four.right_row(y), x - 64) }
}
