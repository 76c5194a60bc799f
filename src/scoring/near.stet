// Counts a tile's sturdy pixels, which only depend on the few inks that are near it.
part proofs/near

import masks
import cpu/simd512
import ../picture/ink_set { Ink, InkSet }
import ../picture/tile { Pixel, count_pixels, paint_of, paper, tile_size }
import ./block as blocks { Block }
import ./gauge as gauges { Gauge }
import ./layers { Quad }
import ./subsets { has_member }

// The inks near a tile, and the squares that each blocks. `paper_quad` has those of any paper.
pub type Near {
  pub readonly inks: List<Ink> = [],
  quads: List<Quad> = [],
  paper_quad: Quad? = none,
}

pub fn Near.new() -> Near { Near {} }

pub spec fn Near.is_at(self, gauge: Gauge, column: Size) -> Bool {
  gauge.has_tile(column)
    and @inks.size == @quads.size
    and (every at, quad in @quads {
      gauge.has_quad(column, quad) and quad.paint == paint_of(@inks[at])
    })
    and (every later in 0..@inks.size {
      every at in 0..later { @inks[at] < @inks[later] }
    })
    and (every ink: Ink {
      if gauge.is_near(column, paint_of(ink)) { @inks.has(ink) }
    })
    and if @paper_quad is some(quad) {
      gauge.has_quad(column, quad) and quad.paint == paper
    } else {
      not gauge.is_near(column, paper)
    }
}

pub spec fn sturdy_count(gauge: Gauge, column: Size, inks: InkSet) -> Int {
  Block { picture: gauge.picture, inks }.sturdy_in_tile(gauge.ridge, gauge.band, column)
}

// Whether `subset` has a bit for each of `inks` that's in the set.
pub spec fn picks(subset: u64, inks: [Ink], set: InkSet) -> Bool {
  every at, ink in inks { has_bit(subset, at) == set.has(ink) }
}

pub inline fn Near.move_to(edit self, gauge: Gauge, column: Size) {
  proved require gauge.has_tile(column)
  claim @is_at(gauge, column)

  gauge.find_near(column, edit @quads)
  @paper_quad = if @quads[0].paint == paper { @quads.remove(0) } else { none }

  @inks.clear()
  for at, quad in @quads {
    invariant @inks.size == at
      and every done in 0..at { @quads[done].paint == paint_of(@inks[done]) }

    @inks.push(Ink(quad.paint - 1))
  }
}

// Sets `counts` to the number of sturdy pixels while each subset of the inks is raised. `carved` is
// scratch space.
pub inline fn Near.count_each_subset(
  self,
  gauge: Gauge,
  column: Size,
  edit counts: List<Int>,
  edit carved: List<Quad>,
) {
  require @inks.size < 56
  proved require @is_at(gauge, column)
  claim counts.size == 1 << @inks.size
  claim every subset, count in counts { @is_count(count, gauge, column, u64(subset)) }

  inside = @inside(gauge, column)
  counts.clear()
  counts.grow_to(1 << @inks.size, 0)
  for subset in reverse 0..counts.size {
    // The larger subsets are counted first, so that `hopeless_ink` can look at them.
    invariant every done in subset..counts.size {
      @is_count(counts[done], gauge, column, u64(done))
    }

    if u64(subset) & inside == 0 {
      proof nothing_inside_is_raised(self, gauge, column, u64(subset), inside)
      counts[subset] = 0
    } else if hopeless_ink(counts, subset, @inks.size) is some(at) {
      proof one_more_ink_was_no_help(self, gauge, column, subset, at)
      counts[subset] = 0
    } else {
      counts[subset] = @count_subset(gauge, column, u64(subset), edit carved)
    }
  }
}

// Whether that many are sturdy, for every set that has just this subset of the inks.
pub spec fn Near.is_count(self, count: Int, gauge: Gauge, column: Size, subset: u64) -> Bool {
  opaque
  every set: InkSet {
    if picks(subset, @inks, set) { count == sturdy_count(gauge, column, set) }
  }
}

// Returns a bit for each of the inks that may be in the tile itself.
inline fn Near.inside(self, gauge: Gauge, column: Size) -> u64 {
  proved require gauge.has_tile(column)
  claim every at, ink in @inks { has_bit(result, at) or is_absent(gauge, column, ink) }

  var inside: u64 = 0
  for at, ink in @inks {
    if gauge.is_in_tile(column, paint_of(ink)) { inside |= u64(1) << at }
  }

  inside
}

// If nothing was sturdy with one more ink, then nothing is now.
inline fn hopeless_ink(counts: [Int], subset: Size, ink_count: Size) -> Size? {
  require ink_count < 56
  claim if result is some(at) {
    at < ink_count and not has_bit(u64(subset), at) and counts.get(subset + (1 << at)) == 0
  }

  var gone = ~u64(subset) & ((u64(1) << ink_count) - 1)
  while gone != 0 {
    invariant every at in 0..64 {
      if has_bit(gone, at) { at < ink_count and not has_bit(u64(subset), at) }
    }

    next = masks.first_set_bit(gone)
    if counts[subset + (1 << next)] == 0 { return next }
    gone = masks.clear_first_set_bit(gone)
  }

  none
}

inline fn Near.count_subset(
  self,
  gauge: Gauge,
  column: Size,
  subset: u64,
  edit carved: List<Quad>,
) -> Int {
  proved require @is_at(gauge, column)
  claim @is_count(result, gauge, column, subset)

  @count(gauge, column, (at, _) => has_member(subset, at), edit carved)
}

// Returns the number of sturdy pixels, given which of the inks are raised.
pub inline fn Near.count(
  self,
  gauge: Gauge,
  column: Size,
  is_raised: fn(Size, Ink) -> Bool,
  edit carved: List<Quad>,
) -> Int {
  proved require @is_at(gauge, column)
  claim every set: InkSet {
    if (every at, ink in @inks { is_raised(at, ink) == set.has(ink) }) {
      result == sturdy_count(gauge, column, set)
    }
  }

  carved.clear()
  if @paper_quad is some(quad) { carved.push(quad) }
  for at, ink in @inks {
    invariant every quad in carved {
      @paper_quad == quad
        or any done in 0..at { @quads[done] == quad and not is_raised(done, @inks[done]) }
    }

    invariant every done in 0..at { is_raised(done, @inks[done]) or carved.has(@quads[done]) }

    if not is_raised(at, ink) { carved.push(@quads[at]) }
  }

  prove every set: InkSet {
    if (every at, ink in @inks { is_raised(at, ink) == set.has(ink) }) {
      gauge.leaves(column, carved, set)
    }
  } by {
    the_others_are_carved(self, gauge, column, carved, set)
  }

  count_without(gauge, column, carved)
}

simd fn count_without(gauge: Gauge, column: Size, carved: [Quad]) -> Int {
  proved require gauge.has_tile(column)
  claim every set: InkSet {
    if gauge.leaves(column, carved, set) { result == sturdy_count(gauge, column, set) }
  }

  simd512.enable()
  if carved.is_empty() {
    prove every set: InkSet {
      if gauge.leaves(column, carved, set) {
        sturdy_count(gauge, column, set) == tile_size * tile_size
      }
    } by {
      all_is_sturdy(gauge, column, set)
    }

    return tile_size * tile_size
  }

  sturdy = gauge.sturdy(carved)
  count = count_pixels(sturdy.plane)
  prove every inks: InkSet {
    if gauge.leaves(column, carved, inks) { count == sturdy_count(gauge, column, inks) }
  } by {
    blocks.counting_what_is_covered(
      Block { picture: gauge.picture, inks },
      gauge.ridge,
      gauge.band,
      column,
      sturdy,
    )
  }

  count
}
