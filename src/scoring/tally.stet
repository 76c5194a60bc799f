// Adds up each set's sturdy pixels, a tile at a time.
//
// A tile's sturdy pixels only depend on the inks near it, and there are seldom more than three or
// four of those. So a tile is usually counted for the few subsets of its own inks, and kept as
// their gains. One that has too many inks for that is counted for each of the sets.
import ../picture/ink_set { InkSet }
import ./gains { Layout, add_each }
import ./gauge { Gauge }
import ./layers { Quad }
import ./near as nears { Near, sturdy_count }
import ./subsets { sum_within }

// `by_set` has a count for each of the layout's sets, from the tiles that were counted that way.
pub type Tally<L: Layout> { pub readonly layout: read L, by_set: List<Int>, gains: List<Int> }
  claim @by_set.size == @layout.sets().size

// The count so far for `set`, which is at this place among the sets.
pub spec fn Tally.count(self, at: Int, set: InkSet) -> Int {
  (@by_set.get(at) else 0) + @layout.total(@gains, set)
}

pub fn empty<L: Layout>(layout: L) -> Tally<L> {
  claim identical(result.layout, layout)
  claim every at: Int {
    every set: InkSet { result.count(at, set) == 0 }
  }

  Tally { layout, by_set: List.filled(layout.sets().size, 0), gains: List.filled(layout.size(), 0) }
}

pub fn Tally.add(edit self, other: Tally<L>) {
  proved require identical(@layout, other.layout)
  claim identical(@layout, old @layout)
  claim every at: Int {
    every set: InkSet {
      @count(at, set) == (old self).count(at, set) + other.count(at, set)
    }
  }

  add_each(edit @by_set, other.by_set)
  @layout.add(edit @gains, other.gains)
}

pub fn Tally.counts(take self) -> List<Int> {
  claim every at, set in (old @layout).sets() { result.get(at) == (old self).count(at, set) }

  if @gains.all(gain => gain == 0) { return @by_set }

  @layout.add_totals(take @gains, edit @by_set)
  @by_set
}

// Lists that are kept from one tile to the next.
pub type Scratch {
  near: Near = Near(),
  carved: List<Quad> = [],
  counts: List<Int> = [],
  places: List<u64> = [],
}

pub fn Scratch.new() -> Scratch { Scratch {} }

pub spec fn Tally.has_added(self, before: Tally<L>, gauge: Gauge, column: Size) -> Bool {
  identical(@layout, before.layout) and every at, set in @layout.sets() {
    @count(at, set) == before.count(at, set) + sturdy_count(gauge, column, set)
  }
}

pub inline fn Tally.add_tile(edit self, gauge: Gauge, column: Size, edit scratch: Scratch) {
  proved require gauge.has_tile(column)
  claim @has_added(old self, gauge, column)

  scratch.near.move_to(gauge, column)
  if @layout.suits(scratch.near.inks.size) {
    @add_each_subset(gauge, column, edit scratch)
  } else {
    count_each_set(scratch.near, gauge, column, @layout.sets(), edit @by_set, edit scratch.carved)
  }
}

inline fn Tally.add_each_subset(edit self, gauge: Gauge, column: Size, edit scratch: Scratch) {
  proved require scratch.near.is_at(gauge, column)
  claim @has_added(old self, gauge, column)

  near = scratch.near
  near.count_each_subset(gauge, column, edit scratch.counts, edit scratch.carved)
  spec counts = scratch.counts
  subsets.take_apart(edit scratch.counts)
  @layout.add_spread(edit @gains, scratch.counts, near.inks, edit scratch.places)

  prove every set in @layout.sets() {
    @layout.total(@gains, set) == @layout.total(old @gains, set) + sturdy_count(gauge, column, set)
  } by {
    subset = nears.subset_of(near.inks, set)
    prove near.is_count(counts[subset], gauge, column, subset)
      and sum_within(scratch.counts, subset) == counts[subset]
  }
}

fn count_each_set(
  near: Near,
  gauge: Gauge,
  column: Size,
  sets: [InkSet],
  edit by_set: [Int],
  edit carved: List<Quad>,
) {
  require by_set.size == sets.size
  proved require near.is_at(gauge, column)
  claim every at, set in sets {
    by_set[at] == (old by_set)[at] + sturdy_count(gauge, column, set)
  }

  own = InkSet.of(near.inks)
  var known = Map<InkSet, Int>()
  for done, next in sets {
    invariant every at, set in sets {
      by_set[at] == (old by_set)[at] + if at < done { sturdy_count(gauge, column, set) } else { 0 }
    }

    invariant every left_out, count in known {
      every set: InkSet {
        if (every ink in near.inks { left_out.has(ink) != set.has(ink) }) {
          count == sturdy_count(gauge, column, set)
        }
      }
    }

    gone = own.difference(next)
    prove every ink in near.inks { gone.has(ink) != next.has(ink) }
    by_set[done] += known.get_or_insert_by(
      gone,
      () => near.count(gauge, column, (_, ink) => not gone.has(ink), edit carved),
    )
  }
}
