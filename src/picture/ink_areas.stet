// How many pixels each ink has, in a list that goes as far as the last ink.
part proofs/ink_areas

import ./ink_set { Ink, InkSet }
import ./tile { Paint, is_among, paper }

pub fn zeros(ink_count: Size) -> List<Int> {
  claim result.size == ink_count
  claim every inks: InkSet { total(result, inks) == 0 }

  List.filled(ink_count, 0)
}

pub inline fn add(edit areas: List<Int>, ink: Ink, area: Int) {
  claim areas.size == max((old areas).size, ink + 1)
  claim every inks: InkSet {
    total(areas, inks) == total(old areas, inks) + if inks.has(ink) { area } else { 0 }
  }

  areas.grow_to(Int(ink) + 1, 0)
  areas[ink] += area
}

pub fn add_all(edit areas: List<Int>, added: [Int]) {
  claim areas.size == max((old areas).size, added.size)
  claim every inks: InkSet {
    total(areas, inks) == total(old areas, inks) + total(added, inks)
  } by {
    nothing_past_the_end(added, inks, 256)
  }

  for ink, area in added {
    invariant ink <= 256 and areas.size == max((old areas).size, ink)
    invariant every inks: InkSet {
      total(areas, inks) == total(old areas, inks) + total_below(added, inks, ink)
    }

    add(edit areas, Ink(ink), area)
  }
}

pub fn sum(areas: [Int], inks: InkSet) -> Int {
  claim result == total(areas, inks)

  var so_far = 0
  for ink, area in areas {
    invariant ink <= 256 and so_far == total_below(areas, inks, ink)

    so_far += if inks.has(Ink(ink)) { area } else { 0 }
  }

  so_far
}

// Returns the areas once each ink has become `paints[ink]`, which is paper or one of `ink_count`
// inks.
pub fn repainted(areas: [Int], paints: [Paint], ink_count: Size) -> List<Int> {
  require areas.size <= 256
  proved require every paint in paints { paint <= ink_count }
  claim result.size <= ink_count
  claim every inks: InkSet {
    every earlier: InkSet {
      if become(earlier, paints, inks) { total(result, inks) == total(areas, earlier) }
    }
  }

  var new_areas = List<Int>()
  for ink, area in areas {
    invariant every inks: InkSet {
      every earlier: InkSet {
        if become(earlier, paints, inks) {
          total(new_areas, inks) == total_below(areas, earlier, ink)
        }
      }
    }

    if paints[ink] != paper { add(edit new_areas, Ink(paints[ink] - 1), area) }
  }

  new_areas
}

// Whether the `earlier` inks are just those that `paints` turns into `inks`.
pub spec fn become(earlier: InkSet, paints: [Paint], inks: InkSet) -> Bool {
  every ink: Ink {
    earlier.has(ink) == (ink < paints.size and is_among(paints[ink], inks))
  }
}

pub spec fn inks_that_become(paints: [Paint], inks: InkSet) -> InkSet {
  opaque

  claim become(result, paints, inks)

  InkSet.of(
    range_list(0, 256)
      .map(ink => Ink(ink))
      .filter(ink => ink < paints.size and is_among(paints[ink], inks))
  )
}

pub spec fn total(areas: [Int], inks: InkSet) -> Int { total_below(areas, inks, 256) }

spec fn total_below(areas: [Int], inks: InkSet, end: Int) -> Int {
  opaque

  require end <= 256
  claim if areas.is_empty() { result == 0 }

  if end <= 0 { return 0 }
  total_below(areas, inks, end - 1)
    + if inks.has(Ink(end - 1)) { areas.get(end - 1) else 0 } else { 0 }
}
