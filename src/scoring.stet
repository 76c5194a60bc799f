// Counts the fragile pixels that each set of remaining inks would leave on the block.
//
// A tile's sturdy pixels only depend on the inks near it, and there are seldom more than three or
// four of those. So each tile tries the few subsets of its own inks, and not all the sets.
import parallel
import cpu/simd512
import ./band { column_count }
import ./block as blocks { Block }
import ./gauge { Gauge }
import ./ink_set { Ink, InkSet }
import ./layers { Quad }
import ./near as nears { Near, sturdy_count }
import ./order { Scores }
import ./picture { Part, Picture, are_parts_of }
import ./shape { Side }
import ./squares { SquareSize }
import ./subsets { sum_within }
import ./wide_gauge { Sturdy }

// Whether each score is its set's number of fragile pixels.
pub spec fn are_true(scores: Scores, picture: Picture, ridge: Side) -> Bool {
  every inks, score in scores { score == Block { picture, inks }.fragile_count(ridge) }
}

pub fn score_sets(picture: Picture, sets: [InkSet], ridge: Side) -> Scores {
  claim are_true(result, picture, ridge) and every set in sets { result.has(set) }

  fragile = count_fragile(picture, sets, ridge)
  var scores = Scores()
  for at, set in sets { scores[set] = fragile[at] }
  scores
}

fn count_fragile(picture: Picture, sets: [InkSet], ridge: Side) -> List<Int> {
  claim every at, inks in sets {
    result.get(at) == Block { picture, inks }.fragile_count(ridge)
  } by {
    blocks.a_ridge_of_one_always_holds(Block { picture, inks })
    blocks.the_rest_is_fragile(Block { picture, inks }, ridge)
  }

  // Every raised pixel is a square of its own.
  if ridge == 1 { return List.filled(sets.size, 0) }

  sturdy = if SquareSize.of(ridge) is some(size) {
    count_sturdy(picture, sets, size, picture.parts())
  } else {
    count_wide(picture, sets, ridge)
  }

  List.filled_by(sets.size, at => picture.area_of(sets[at]) - sturdy[at])
}

spec fn sturdy_in(picture: Picture, inks: InkSet, ridge: Int, start: Int, end: Int) -> Int {
  Block { picture, inks }.sturdy_in_bands(ridge, start, end)
}

fn count_wide(picture: Picture, sets: [InkSet], ridge: Side) -> List<Int> {
  claim every at, set in sets {
    result.get(at) == sturdy_in(picture, set, ridge, 0, picture.bands.size)
  }

  parallel.map(sets, set => Sturdy.of(picture, set, ridge).count())
}

// Sturdy pixels are added up in two ways. `by_set` has a count for each of the sets. `gains` is
// indexed by a bit for each ink, and has what those inks add by all being raised, beyond what their
// smaller subsets add. So a set also gets the gain of each of its subsets.
type Tally { by_set: List<Int>, gains: List<Int> }

spec fn Tally.count(self, at: Int, set: InkSet) -> Int {
  (@by_set.get(at) else 0) + sum_within(@gains, set.low_bits())
}

fn Tally.new(ink_count: Int, set_count: Size) -> Tally {
  claim result.by_set.size == set_count
  claim every at: Int {
    every set: InkSet { result.count(at, set) == 0 }
  }

  // With many inks and strict rules, there are too many subsets to list.
  has_gains = ink_count <= max(12, set_count.bit_width() + 1)
  Tally {
    by_set: List.filled(set_count, 0),
    gains: List.filled(if has_gains { 1 << ink_count } else { 0 }, 0),
  }
}

fn Tally.add(edit self, other: Tally) {
  claim every at: Int {
    every set: InkSet {
      @count(at, set) == (old self).count(at, set) + other.count(at, set)
    }
  } by {
    subsets.sums_add(old @gains, other.gains, @gains, set.low_bits())
  }

  add_each(edit @by_set, other.by_set)
  add_each(edit @gains, other.gains)
}

fn add_each(edit sums: [Int], added: [Int]) {
  require sums.size == added.size
  claim every at, sum in sums { sum == (old sums)[at] + added[at] }

  for at, number in added { sums[at] += number }
}

fn Tally.counts(take self, sets: [InkSet]) -> List<Int> {
  require @by_set.size == sets.size
  claim every at, set in sets { result.get(at) == (old self).count(at, set) }

  if @gains.is_empty() { return @by_set }
  subsets.add_up(edit @gains)
  List.filled_by(sets.size, at => @by_set[at] + @gains[sets[at].low_bits()])
}

fn count_sturdy(picture: Picture, sets: [InkSet], ridge: SquareSize, parts: [Part]) -> List<Int> {
  proved require are_parts_of(parts, picture.bands.size)
  claim every at, set in sets {
    result.get(at) == sturdy_in(picture, set, ridge, 0, picture.bands.size)
  }

  tallies = parallel.map(parts, part => Tally.of_part(picture, part, sets, ridge))
  var whole = Tally(picture.ink_count(), sets.size)
  for done, tally in tallies {
    spec end = if done == 0 { 0 } else { parts[done - 1].end }

    invariant every at, set in sets {
      whole.count(at, set) == sturdy_in(picture, set, ridge, 0, end)
    }

    whole.add(tally)
  }

  whole.counts(sets)
}

type Scratch {
  near: Near = Near(),
  carved: List<Quad> = [],
  counts: List<Int> = [],
  places: List<u64> = [],
}

simd fn Tally.of_part(picture: Picture, part: Part, sets: [InkSet], ridge: SquareSize) -> Tally {
  claim every at, set in sets {
    result.count(at, set) == sturdy_in(picture, set, ridge, part.start, part.end)
  }

  simd512.enable()
  var tally = Tally(picture.ink_count(), sets.size)
  var gauge = Gauge.above(picture, part.start, ridge), scratch = Scratch {}
  for band in part.start..part.end {
    invariant identical(gauge.picture, picture) and gauge.ridge == ridge and gauge.band == band - 1
    invariant every at, set in sets {
      tally.count(at, set) == sturdy_in(picture, set, ridge, part.start, band)
    }

    gauge.advance(picture)
    for column in 0..column_count(picture.shape) {
      invariant every at, inks in sets {
        tally.count(at, inks)
          == sturdy_in(picture, inks, ridge, part.start, band)
            + Block { picture, inks }.sturdy_in_tiles(ridge, band, column)
      }

      tally.add_tile(gauge, column, sets, edit scratch)
    }
  }

  tally
}

inline fn Tally.add_tile(
  edit self,
  gauge: Gauge,
  column: Size,
  sets: [InkSet],
  edit scratch: Scratch,
) {
  proved require gauge.has_tile(column)
  claim every at, set in sets {
    @count(at, set) == (old self).count(at, set) + sturdy_count(gauge, column, set)
  }

  scratch.near.move_to(gauge, column)
  near = scratch.near
  if @gains.is_empty() or 1 << near.inks.size > 4 * sets.size {
    return count_each_set(near, gauge, column, sets, edit @by_set, edit scratch.carved)
  }

  near.count_each_subset(gauge, column, edit scratch.counts, edit scratch.carved)
  spec counts = scratch.counts
  subsets.take_apart(edit scratch.counts)
  subsets.add_spread(edit @gains, scratch.counts, near.inks, edit scratch.places)
  prove every set: InkSet {
    sum_within(@gains, set.low_bits())
      == sum_within(old @gains, set.low_bits()) + sturdy_count(gauge, column, set)
  } by {
    subset = nears.subset_of(near.inks, set)
    prove subsets.picks(subset, near.inks, set.low_bits())
    prove near.is_count(counts[subset], gauge, column, subset)
      and sum_within(scratch.counts, subset) == counts[subset]
  }
}

fn count_each_set(
  near: Near,
  gauge: Gauge,
  column: Size,
  sets: [InkSet],
  edit by_set: [Int],
  edit carved: List<Quad>,
) {
  require by_set.size == sets.size
  proved require near.is_at(gauge, column)
  claim every at, set in sets {
    by_set[at] == (old by_set)[at] + sturdy_count(gauge, column, set)
  }

  own = InkSet.of(near.inks)
  var known = Map<InkSet, Int>()
  for done, next in sets {
    invariant every at, set in sets {
      by_set[at] == (old by_set)[at] + if at < done { sturdy_count(gauge, column, set) } else { 0 }
    }

    invariant every left_out, count in known {
      every set: InkSet {
        if (every ink in near.inks { left_out.has(ink) != set.has(ink) }) {
          count == sturdy_count(gauge, column, set)
        }
      }
    }

    gone = own.difference(next)
    prove every ink in near.inks { gone.has(ink) != next.has(ink) }
    by_set[done] += known.get_or_insert_by(
      gone,
      () => near.count(gauge, column, (_, ink) => not gone.has(ink), edit carved),
    )
  }
}
