// Counts the fragile pixels that each set of remaining inks would leave on the block.
//
// A tile's sturdy pixels only depend on the inks near it, and there are seldom more than three or
// four of those. So each tile tries the few subsets of its own inks, and not all the sets.
import parallel
import cpu/simd512
import ./band { column_count }
import ./gauge { Gauge }
import ./ink_set { Ink, InkSet }
import ./layers { Quad }
import ./near { Near }
import ./order { Scores }
import ./picture { Part, Picture }
import ./shape { Side }
import ./squares { SquareSize }
import ./subsets
import ./wide_gauge { Sturdy }

pub fn score_sets(picture: Picture, sets: [InkSet], ridge: Side) -> Scores {
  // Every raised pixel is a square of its own.
  if ridge == 1 { return Map.of(sets, set => (set, 0)) }

  sturdy = if SquareSize.of(ridge) is some(size) {
    count_sturdy(picture, sets, size, picture.parts())
  } else {
    parallel.map(sets, set => Sturdy.of(picture, set, ridge).count())
  }

  var scores = Scores()
  for at, set in sets { scores[set] = picture.area_of(set) - sturdy[at] }
  scores
}

// Sturdy pixels are added up in two ways. `by_set` has a count for each of the sets. `gains` is
// indexed by a bit for each ink, and has what those inks add by all being raised, beyond what their
// smaller subsets add. So a set also gets the gain of each of its subsets.
type Tally { by_set: List<Int>, gains: List<Int> }

fn Tally.new(ink_count: Int, set_count: Int) -> Tally {
  // With many inks and strict rules, there are too many subsets to list.
  has_gains = ink_count <= max(12, set_count.bit_width() + 1)
  Tally {
    by_set: List.filled(set_count, 0),
    gains: List.filled(if has_gains { 1 << ink_count } else { 0 }, 0),
  }
}

fn count_sturdy(picture: Picture, sets: [InkSet], ridge: SquareSize, parts: [Part]) -> List<Int> {
  var tally = parallel.fold(
    parts.size,
    parts.size,
    Tally(picture.ink_count(), sets.size),
    (edit sum, at) => sum.add_part(picture, parts[at], sets, ridge),
    (edit sum, take part) => {
      for at, count in part.by_set { sum.by_set[at] += count }
      for at, gain in part.gains { sum.gains[at] += gain }
    },
  )

  if tally.gains.is_empty() { return tally.by_set }
  subsets.add_up(edit tally.gains)
  List.filled_by(sets.size, at => tally.by_set[at] + tally.gains[sets[at].low_bits()])
}

type Scratch { carved: List<Quad> = [], counts: List<Int> = [], places: List<u64> = [] }

simd fn Tally.add_part(edit self, picture: Picture, part: Part, sets: [InkSet], ridge: SquareSize) {
  simd512.enable()
  var gauge = Gauge.above(picture, part.start, ridge), near = Near(), scratch = Scratch {}
  for _ in part.start..part.end {
    gauge.advance(picture)
    for column in 0..column_count(picture.shape) {
      near.move_to(gauge, column)
      if @gains.is_empty() or 1 << near.inks.size > 4 * sets.size {
        count_each_set(near, gauge, column, sets, edit @by_set, edit scratch.carved)
      } else {
        add_gains(near, gauge, column, edit @gains, edit scratch)
      }
    }
  }
}

inline fn add_gains(
  near: Near,
  gauge: Gauge,
  column: Size,
  edit gains: [Int],
  edit scratch: Scratch,
) {
  proved require near.is_at(gauge, column)

  near.count_each_subset(gauge, column, edit scratch.counts, edit scratch.carved)
  subsets.take_apart(edit scratch.counts)
  subsets.add_spread(edit gains, scratch.counts, near.inks, edit scratch.places)
}

fn count_each_set(
  near: Near,
  gauge: Gauge,
  column: Size,
  sets: [InkSet],
  edit by_set: [Int],
  edit carved: List<Quad>,
) {
  proved require near.is_at(gauge, column)

  own = InkSet.of(near.inks)
  var known = Map<InkSet, Int>()
  for at, set in sets {
    gone = own.difference(set)
    by_set[at] += known.get_or_insert_by(
      gone,
      () => near.count(gauge, column, (_, ink) => not gone.has(ink), edit carved),
    )
  }
}
