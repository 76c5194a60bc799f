// Counts the fragile pixels that each set of remaining inks would leave on the block.
//
// A tile's sturdy pixels only depend on the inks near it, and there are seldom more than three or
// four of those. So each tile tries the few subsets of its own inks, and not all the sets.
import parallel
import cpu/simd512
import ./band { column_count }
import ./gauge { Gauge }
import ./ink_set { Ink, InkSet }
import ./layers { Quad }
import ./order { Scores }
import ./picture { Part, Picture }
import ./shape { Side }
import ./squares { SquareSize }
import ./subsets
import ./tile { count_pixels, paper, tile_size }
import ./wide_gauge { Sturdy }

pub fn score_sets(picture: Picture, sets: [InkSet], ridge: Side) -> Scores {
  // Every raised pixel is a square of its own.
  if ridge == 1 { return Map.of(sets, set => (set, 0)) }

  sturdy = if SquareSize.of(ridge) is some(size) {
    count_sturdy(picture, sets, size, picture.parts())
  } else {
    parallel.map(sets, set => Sturdy.of(picture, set, ridge).count())
  }

  var scores = Scores()
  for at, set in sets { scores[set] = picture.area_of(set) - sturdy[at] }
  scores
}

// Sturdy pixels are added up in two ways. `by_set` has a count for each of the sets. `gains` is
// indexed by a bit for each ink, and has what those inks add by all being raised, beyond what their
// smaller subsets add. So a set also gets the gain of each of its subsets.
type Tally { by_set: List<Int>, gains: List<Int> }

fn Tally.new(ink_count: Int, set_count: Int) -> Tally {
  // With many inks and strict rules, there are too many subsets to list.
  has_gains = ink_count <= max(12, set_count.bit_width() + 1)
  Tally {
    by_set: List.filled(set_count, 0),
    gains: List.filled(if has_gains { 1 << ink_count } else { 0 }, 0),
  }
}

fn count_sturdy(picture: Picture, sets: [InkSet], ridge: SquareSize, parts: [Part]) -> List<Int> {
  var tally = parallel.fold(
    parts.size,
    parts.size,
    Tally(picture.ink_count(), sets.size),
    (edit sum, at) => sum.add_part(picture, parts[at], sets, ridge),
    (edit sum, take part) => {
      for at, count in part.by_set { sum.by_set[at] += count }
      for at, gain in part.gains { sum.gains[at] += gain }
    },
  )

  if tally.gains.is_empty() { return tally.by_set }
  subsets.add_up(edit tally.gains)
  List.filled_by(sets.size, at => tally.by_set[at] + tally.gains[sets[at].low_bits()])
}

// The inks near a tile, which of them are in it, and the squares that each blocks. `carved` starts
// with the squares that paper blocks, if there's any, and `counts` is scratch space.
type Near {
  inks: List<Ink> = [],
  in_tile: List<Bool> = [],
  quads: List<Quad> = [],
  carved: List<Quad> = [],
  counts: List<Int> = [],
  places: List<u64> = [],
}

simd fn Tally.add_part(edit self, picture: Picture, part: Part, sets: [InkSet], ridge: SquareSize) {
  simd512.enable()
  var gauge = Gauge.above(picture, part.start, ridge), near = Near {}
  for _ in part.start..part.end {
    gauge.advance(picture)
    for column in 0..column_count(picture.shape) {
      near.move_to(gauge, column)
      if @gains.is_empty() or 1 << near.inks.size > 4 * sets.size {
        near.count_each_set(edit gauge, sets, edit @by_set)
      } else {
        near.count_each_subset(edit gauge, edit @gains)
      }
    }
  }
}

inline fn Near.move_to(edit self, gauge: Gauge, column: Size) {
  @inks.clear()
  @in_tile.clear()
  @carved.clear()
  gauge.find_near(column, edit @quads)
  if @quads[0].paint == paper { @carved.push(@quads.remove(0)) }
  for quad in @quads {
    @inks.push(Ink(quad.paint - 1))
    @in_tile.push(gauge.is_in_tile(column, quad.paint))
  }
}

inline fn Near.count_each_subset(edit self, edit gauge: Gauge, edit gains: [Int]) {
  if @inks is [ink] and @carved.is_empty() {
    gains[1 << ink] += tile_size * tile_size
    return
  }

  // A subset has a bit for each of `inks`.
  all = (1 << @inks.size) - 1
  var inside = 0
  for at, is_inside in @in_tile { inside |= Int(is_inside) << at }

  @counts.grow_to(all + 1, 0)
  papers = @carved.size
  for subset in reverse 1..all + 1 {
    // If nothing was sturdy with one more ink, then nothing is now.
    var may_hold = subset & inside != 0, gone = all - subset
    while gone != 0 {
      @carved.push(@quads[gone.trailing_zeros()])
      may_hold &= @counts[subset | (gone & -gone)] != 0
      gone &= gone - 1
    }

    @counts[subset] = if may_hold { count_without(edit gauge, @carved) } else { 0 }
    @carved.truncate(papers)
  }

  subsets.take_apart(edit @counts[..all + 1])
  subsets.add_spread(edit gains, @counts[..all + 1], @inks, edit @places)
}

fn Near.count_each_set(edit self, edit gauge: Gauge, sets: [InkSet], edit by_set: [Int]) {
  own = InkSet.of(@inks)
  papers = @carved.size
  var known = Map<InkSet, Int>()
  for at, set in sets {
    by_set[at] += known.get_or_insert_by(own.difference(set), () => {
      @carved.truncate(papers)
      for place, ink in @inks {
        if not set.has(ink) { @carved.push(@quads[place]) }
      }

      count_without(edit gauge, @carved)
    })
  }
}

simd fn count_without(edit gauge: Gauge, carved: [Quad]) -> Int {
  simd512.enable()
  if carved.is_empty() { tile_size * tile_size } else { count_pixels(gauge.sturdy(carved).plane) }
}
