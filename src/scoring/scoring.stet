// Counts the fragile pixels that each set of remaining inks would leave on the block.
import parallel
import cpu/simd512
import ../picture/band { column_count }
import ../picture/ink_set { InkSet }
import ../picture/picture { Part, Picture, are_parts_of }
import ../picture/shape { Side }
import ../planning/order { Scores }
import ./block as blocks { Block }
import ./gains { EverySubset, Layout, ReachableSets, can_list_every_subset }
import ./gauge { Gauge }
import ./lattice { Lattice }
import ./squares { SquareSize }
import ./tally as tallies { Scratch, Tally }
import ./wide_gauge { Sturdy }

// Whether each score is its set's number of fragile pixels.
pub spec fn are_true(scores: Scores, picture: Picture, ridge: Side) -> Bool {
  every inks, score in scores { score == Block { picture, inks }.fragile_count(ridge) }
}

// `sets` has to be the reachable sets of some covering rules, or a lattice may miss one and panic.
// With fewer than 16 (`sets_per_subset`), it never looks one up, so any different sets will do.
pub fn score_sets(picture: Picture, sets: [InkSet], ridge: Side) -> Scores {
  claim are_true(result, picture, ridge) and every set in sets { result.has(set) }

  fragile = count_fragile(picture, sets, ridge)
  var scores = Scores()
  for at, set in sets { scores[set] = fragile[at] }
  scores
}

fn count_fragile(picture: Picture, sets: [InkSet], ridge: Side) -> List<Int> {
  claim every at, inks in sets {
    result.get(at) == Block { picture, inks }.fragile_count(ridge)
  } by {
    blocks.a_ridge_of_one_always_holds(Block { picture, inks })
    blocks.the_rest_is_fragile(Block { picture, inks }, ridge)
  }

  // Every raised pixel is a square of its own.
  if ridge == 1 { return List.filled(sets.size, 0) }

  sturdy = if SquareSize.of(ridge) is some(size) {
    count_sturdy(picture, sets, size, picture.parts())
  } else {
    count_wide(picture, sets, ridge)
  }

  List.filled_by(sets.size, at => picture.area_of(sets[at]) - sturdy[at])
}

spec fn sturdy_in(picture: Picture, inks: InkSet, ridge: Int, start: Int, end: Int) -> Int {
  Block { picture, inks }.sturdy_in_bands(ridge, start, end)
}

fn count_wide(picture: Picture, sets: [InkSet], ridge: Side) -> List<Int> {
  claim every at, set in sets {
    result.get(at) == sturdy_in(picture, set, ridge, 0, picture.bands.size)
  }

  parallel.map(sets, set => Sturdy.of(picture, set, ridge).count())
}

fn count_sturdy(picture: Picture, sets: [InkSet], ridge: SquareSize, parts: [Part]) -> List<Int> {
  proved require are_parts_of(parts, picture.bands.size)
  claim every at, set in sets {
    result.get(at) == sturdy_in(picture, set, ridge, 0, picture.bands.size)
  }

  ink_count = picture.ink_count()
  if can_list_every_subset(ink_count, sets.size) {
    tally_parts(picture, EverySubset { searched: sets, ink_count }, ridge, parts)
  } else {
    tally_parts(picture, ReachableSets { lattice: Lattice.of(sets, ink_count) }, ridge, parts)
  }
}

fn tally_parts<L: Layout>(
  picture: Picture,
  layout: L,
  ridge: SquareSize,
  parts: [Part],
) -> List<Int> {
  proved require are_parts_of(parts, picture.bands.size)
  claim every at, set in layout.sets() {
    result.get(at) == sturdy_in(picture, set, ridge, 0, picture.bands.size)
  }

  by_part = parallel.map(parts, part => tally_part(picture, layout, ridge, part))
  var whole = tallies.empty(layout)
  for done, tally in by_part {
    spec end = if done == 0 { 0 } else { parts[done - 1].end }

    invariant every at, set in layout.sets() {
      whole.count(at, set) == sturdy_in(picture, set, ridge, 0, end)
    }

    whole.add(tally)
  }

  whole.counts()
}

simd fn tally_part<L: Layout>(
  picture: Picture,
  layout: L,
  ridge: SquareSize,
  part: Part,
) -> Tally<L> {
  claim identical(result.layout, layout)
  claim every at, set in layout.sets() {
    result.count(at, set) == sturdy_in(picture, set, ridge, part.start, part.end)
  }

  simd512.enable()
  var tally = tallies.empty(layout)
  var gauge = Gauge.above(picture, part.start, ridge), scratch = Scratch()
  for band in part.start..part.end {
    invariant identical(gauge.picture, picture) and gauge.ridge == ridge and gauge.band == band - 1

    // The tally has the bands above this one.
    invariant every at, set in layout.sets() {
      tally.count(at, set) == sturdy_in(picture, set, ridge, part.start, band)
    }

    gauge.advance(picture)
    for column in 0..column_count(picture.shape) {
      invariant every at, inks in layout.sets() {
        tally.count(at, inks)
          == sturdy_in(picture, inks, ridge, part.start, band)
            + Block { picture, inks }.sturdy_in_tiles(ridge, band, column)
      }

      tally.add_tile(gauge, column, edit scratch)
    }
  }

  tally
}
