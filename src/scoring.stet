// Counts the fragile pixels that each set of remaining inks would leave on the block.
//
// A tile's sturdy pixels only depend on the inks near it, and there are seldom more than three or
// four of those. So each tile tries the few subsets of its own inks, and not all the sets.
import parallel
import cpu/simd512
import ./band { column_count }
import ./block as blocks { Block }
import ./gauge { Gauge }
import ./ink_set { Ink, InkSet }
import ./lattice as lattices { Lattice, total_within }
import ./layers { Quad }
import ./near as nears { Near, sturdy_count }
import ./order { Scores }
import ./picture { Part, Picture, are_parts_of }
import ./shape { Side }
import ./squares { SquareSize }
import ./subsets { sum_within }
import ./wide_gauge { Sturdy }

// Whether each score is its set's number of fragile pixels.
pub spec fn are_true(scores: Scores, picture: Picture, ridge: Side) -> Bool {
  every inks, score in scores { score == Block { picture, inks }.fragile_count(ridge) }
}

// Unless there are only a few `sets`, they have to be the reachable sets of some rules.
pub fn score_sets(picture: Picture, sets: [InkSet], ridge: Side) -> Scores {
  claim are_true(result, picture, ridge) and every set in sets { result.has(set) }

  fragile = count_fragile(picture, sets, ridge)
  var scores = Scores()
  for at, set in sets { scores[set] = fragile[at] }
  scores
}

fn count_fragile(picture: Picture, sets: [InkSet], ridge: Side) -> List<Int> {
  claim every at, inks in sets {
    result.get(at) == Block { picture, inks }.fragile_count(ridge)
  } by {
    blocks.a_ridge_of_one_always_holds(Block { picture, inks })
    blocks.the_rest_is_fragile(Block { picture, inks }, ridge)
  }

  // Every raised pixel is a square of its own.
  if ridge == 1 { return List.filled(sets.size, 0) }

  sturdy = if SquareSize.of(ridge) is some(size) {
    count_sturdy(picture, sets, size, picture.parts())
  } else {
    count_wide(picture, sets, ridge)
  }

  List.filled_by(sets.size, at => picture.area_of(sets[at]) - sturdy[at])
}

spec fn sturdy_in(picture: Picture, inks: InkSet, ridge: Int, start: Int, end: Int) -> Int {
  Block { picture, inks }.sturdy_in_bands(ridge, start, end)
}

fn count_wide(picture: Picture, sets: [InkSet], ridge: Side) -> List<Int> {
  claim every at, set in sets {
    result.get(at) == sturdy_in(picture, set, ridge, 0, picture.bands.size)
  }

  parallel.map(sets, set => Sturdy.of(picture, set, ridge).count())
}

// Sturdy pixels are added up in two ways. `by_set` has a count for each of the sets. `gains` is
// indexed by a bit for each ink, and has what those inks add by all being raised, beyond what their
// smaller subsets add. So a set also gets the gain of each of its subsets. If there's a lattice,
// `gains` is indexed by its sets instead.
type Tally { by_set: List<Int>, gains: List<Int> }

spec fn Tally.count(self, at: Int, set: InkSet, lattice: Lattice?) -> Int {
  (@by_set.get(at) else 0) + gain_of(set, @gains, lattice)
}

spec fn gain_of(set: InkSet, gains: [Int], lattice: Lattice?) -> Int {
  known = lattice else return sum_within(gains, set.low_bits())
  total_within(gains, known.sets, set)
}

spec fn is_for(lattice: Lattice?, sets: [InkSet]) -> Bool {
  if lattice is some(known) { known.sets == sets } else { true }
}

fn Tally.new(ink_count: Int, set_count: Size, lattice: Lattice?) -> Tally {
  claim result.by_set.size == set_count
  claim every at: Int {
    every set: InkSet { result.count(at, set, lattice) == 0 }
  }

  Tally {
    by_set: List.filled(set_count, 0),
    gains: List.filled(if lattice is none { 1 << ink_count } else { set_count }, 0),
  }
}

fn Tally.add(edit self, other: Tally, lattice: Lattice?) {
  claim every at: Int {
    every set: InkSet {
      @count(at, set, lattice) == (old self).count(at, set, lattice) + other.count(at, set, lattice)
    }
  } by {
    subsets.sums_add(old @gains, other.gains, @gains, set.low_bits())
    if lattice is some(known) {
      lattices.totals_add(old @gains, other.gains, @gains, known.sets, set)
    }
  }

  add_each(edit @by_set, other.by_set)
  add_each(edit @gains, other.gains)
}

fn add_each(edit sums: [Int], added: [Int]) {
  require sums.size == added.size
  claim every at, sum in sums { sum == (old sums)[at] + added[at] }

  for at, number in added { sums[at] += number }
}

fn Tally.counts(take self, sets: [InkSet], lattice: Lattice?) -> List<Int> {
  require @by_set.size == sets.size
  proved require is_for(lattice, sets)
  claim every at, set in sets { result.get(at) == (old self).count(at, set, lattice) }

  if @gains.all(gain => gain == 0) { return @by_set }

  if lattice is some(known) {
    known.add_up(edit @gains)
    add_each(edit @by_set, @gains)
    return @by_set
  }

  subsets.add_up(edit @gains)
  List.filled_by(sets.size, at => @by_set[at] + @gains[sets[at].low_bits()])
}

fn count_sturdy(picture: Picture, sets: [InkSet], ridge: SquareSize, parts: [Part]) -> List<Int> {
  proved require are_parts_of(parts, picture.bands.size)
  claim every at, set in sets {
    result.get(at) == sturdy_in(picture, set, ridge, 0, picture.bands.size)
  }

  // With many inks and strict rules, there are too many subsets to list.
  is_sparse = picture.ink_count() > max(12, sets.size.bit_width() + 1)
  lattice = if is_sparse { Lattice.of(sets, picture.ink_count()) } else { none }
  tallies = parallel.map(parts, part => Tally.of_part(picture, part, sets, lattice, ridge))
  var whole = Tally(picture.ink_count(), sets.size, lattice)
  for done, tally in tallies {
    spec end = if done == 0 { 0 } else { parts[done - 1].end }

    invariant every at, set in sets {
      whole.count(at, set, lattice) == sturdy_in(picture, set, ridge, 0, end)
    }

    whole.add(tally, lattice)
  }

  whole.counts(sets, lattice)
}

type Scratch {
  near: Near = Near(),
  carved: List<Quad> = [],
  counts: List<Int> = [],
  places: List<u64> = [],
}

simd fn Tally.of_part(
  picture: Picture,
  part: Part,
  sets: [InkSet],
  lattice: Lattice?,
  ridge: SquareSize,
) -> Tally {
  proved require is_for(lattice, sets)
  claim every at, set in sets {
    result.count(at, set, lattice) == sturdy_in(picture, set, ridge, part.start, part.end)
  }

  simd512.enable()
  var tally = Tally(picture.ink_count(), sets.size, lattice)
  var gauge = Gauge.above(picture, part.start, ridge), scratch = Scratch {}
  for band in part.start..part.end {
    invariant identical(gauge.picture, picture) and gauge.ridge == ridge and gauge.band == band - 1

    // The tally has the bands above this one.
    invariant every at, set in sets {
      tally.count(at, set, lattice) == sturdy_in(picture, set, ridge, part.start, band)
    }

    gauge.advance(picture)
    for column in 0..column_count(picture.shape) {
      invariant every at, inks in sets {
        tally.count(at, inks, lattice)
          == sturdy_in(picture, inks, ridge, part.start, band)
            + Block { picture, inks }.sturdy_in_tiles(ridge, band, column)
      }

      tally.add_tile(gauge, column, sets, lattice, edit scratch)
    }
  }

  tally
}

inline fn Tally.add_tile(
  edit self,
  gauge: Gauge,
  column: Size,
  sets: [InkSet],
  lattice: Lattice?,
  edit scratch: Scratch,
) {
  proved require gauge.has_tile(column), is_for(lattice, sets)
  claim every at, set in sets {
    @count(at, set, lattice)
      == (old self).count(at, set, lattice) + sturdy_count(gauge, column, set)
  }

  scratch.near.move_to(gauge, column)
  near = scratch.near

  // Counting a subset costs about as much as looking at 16 sets, and under strict rules, that look
  // shows that most subsets needn't be counted.
  most_subsets = if lattice is none { 4 * sets.size } else { sets.size / 16 }
  if near.inks.size >= most_subsets.bit_width() {
    return count_each_set(near, gauge, column, sets, edit @by_set, edit scratch.carved)
  }

  near.count_each_subset(gauge, column, edit scratch.counts, edit scratch.carved)
  spec counts = scratch.counts
  subsets.take_apart(edit scratch.counts)
  if lattice is some(known) {
    known.add_spread(edit @gains, scratch.counts, near.inks)
  } else {
    subsets.add_spread(edit @gains, scratch.counts, near.inks, edit scratch.places)
  }

  prove every set in sets {
    gain_of(set, @gains, lattice)
      == gain_of(set, old @gains, lattice) + sturdy_count(gauge, column, set)
  } by {
    subset = nears.subset_of(near.inks, set)
    prove lattice is not none or subsets.picks(subset, near.inks, set.low_bits())
    prove near.is_count(counts[subset], gauge, column, subset)
      and sum_within(scratch.counts, subset) == counts[subset]
  }
}

fn count_each_set(
  near: Near,
  gauge: Gauge,
  column: Size,
  sets: [InkSet],
  edit by_set: [Int],
  edit carved: List<Quad>,
) {
  require by_set.size == sets.size
  proved require near.is_at(gauge, column)
  claim every at, set in sets {
    by_set[at] == (old by_set)[at] + sturdy_count(gauge, column, set)
  }

  own = InkSet.of(near.inks)
  var known = Map<InkSet, Int>()
  for done, next in sets {
    invariant every at, set in sets {
      by_set[at] == (old by_set)[at] + if at < done { sturdy_count(gauge, column, set) } else { 0 }
    }

    invariant every left_out, count in known {
      every set: InkSet {
        if (every ink in near.inks { left_out.has(ink) != set.has(ink) }) {
          count == sturdy_count(gauge, column, set)
        }
      }
    }

    gone = own.difference(next)
    prove every ink in near.inks { gone.has(ink) != next.has(ink) }
    by_set[done] += known.get_or_insert_by(
      gone,
      () => near.count(gauge, column, (_, ink) => not gone.has(ink), edit carved),
    )
  }
}
