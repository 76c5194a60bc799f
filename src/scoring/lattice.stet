// Lists that have a number for each set of inks that a search reaches. They do the job of those in
// subsets.stet when there are too many inks to list every subset.
//
// An ink *holds back* those that are in every set that it's in: itself, and those that have to be
// printed after it. So a set has some inks just if it has all that they hold back, and that's one
// of the sets too.
part proofs/lattice

import ../picture/ink_set { Ink, InkSet }
import ./near { picks }
import ./subsets { has_member, is_subset, sum_within }

pub type Lattice { pub readonly sets: [InkSet], places: Map<InkSet, Size>, held_back: List<InkSet> }
  claim are_places(@places, @sets)
  claim every set in @sets {
    every ink: Ink {
      set.has(ink) == (@held_back.get(ink) is some(held) and is_within(held, set))
    }
  }

// The sum of the numbers at the sets that are within `whole`.
pub spec fn total_within(numbers: [Int], sets: [InkSet], whole: InkSet) -> Int {
  total_close(numbers, sets, whole, InkSet.empty())
}

// `sets` is some rules' reachable sets.
pub fn Lattice.of(sets: [InkSet], ink_count: Size) -> Lattice {
  claim result.sets == sets

  inks = InkSet.first(ink_count)
  var places = Map<InkSet, Size>()
  for at, set in sets {
    if places.has(set) { panic("a set is listed twice") }
    if not set.difference(inks).is_empty() { panic("a set has an unknown ink") }
    places[set] = at
  }

  Lattice { sets, places, held_back: List.filled_by(ink_count, ink => held_by(Ink(ink), sets)) }
}

fn held_by(ink: Ink, sets: [InkSet]) -> InkSet {
  claim every set in sets { set.has(ink) == is_within(result, set) }

  var held = InkSet.first(256)
  for at, next in sets {
    invariant held.has(ink) and every set in sets[..at] { not set.has(ink) or is_within(held, set) }

    if next.has(ink) { held = held.intersection(next) }
  }

  held
}

// `added` has a number for each subset of `inks`.
pub fn Lattice.add_spread(self, edit numbers: [Int], added: [Int], inks: [Ink]) {
  require inks.size < 56, added.size == 1 << inks.size
  claim every set in @sets {
    every part: u64 {
      if picks(part, inks, set) {
        total_within(numbers, @sets, set)
          == total_within(old numbers, @sets, set) + sum_within(added, part)
      }
    }
  }

  for subset, number in added {
    invariant every set in @sets {
      every part: u64 {
        if picks(part, inks, set) {
          total_within(numbers, @sets, set)
            == total_within(old numbers, @sets, set) + sum_within(added[..subset], part)
        }
      }
    }

    if number == 0 { continue }

    spec before = numbers
    place = @smallest_with(inks, u64(subset))
    numbers[place] += number
    prove every set in @sets {
      total_within(numbers, @sets, set)
        == total_within(before, @sets, set) + if is_within(@sets[place], set) { number } else { 0 }
    } by {
      one_number_changes(before, numbers, @sets, place, set)
    }
  }
}

// Returns the place of the smallest set that has this subset of the inks.
fn Lattice.smallest_with(self, inks: [Ink], subset: u64) -> Size {
  proved require inks.size < 56, subset < 1 << inks.size
  claim result < @sets.size and every set in @sets {
    every part: u64 {
      if picks(part, inks, set) { is_within(@sets[result], set) == is_subset(subset, part) }
    }
  }

  var smallest = InkSet.empty()
  for at, ink in inks {
    invariant every set in @sets {
      is_within(smallest, set)
        == every done in 0..at { not has_bit(subset, done) or set.has(inks[done]) }
    }

    if has_member(subset, at) { smallest = smallest.union(@held_back[ink]) }
  }

  proof subsets_go_by_bits(subset, inks.size)
  @places[smallest]
}

// Adds to each number those at the smaller sets within its own.
pub fn Lattice.add_up(self, edit numbers: [Int]) {
  require numbers.size == @sets.size
  claim every at, set in @sets { numbers[at] == total_within(old numbers, @sets, set) }

  // An ink's pass has to come before those of the inks that hold it back.
  var waiting = InkSet.first(@held_back.size)
  inks = waiting.list().sorted_by(ink => @held_back[ink].list().size)
  prove every at, set in @sets { numbers[at] == total_close(numbers, @sets, set, waiting) } by {
    only_the_whole(self, numbers, at)
  }

  for done, ink in inks {
    // So far, a set has the numbers of those that only lack inks which have had their pass.
    invariant every at, set in @sets {
      numbers[at] == total_close(old numbers, @sets, set, waiting)
    }

    invariant every other: Ink { not waiting.has(other) or inks[done..].has(other) }

    @add_neighbors(edit numbers, ink, waiting, proof_only(old numbers))
    waiting = waiting.without(ink)
  }

  prove waiting == InkSet.empty()
}

// Adds to each set's number that of the set which is left if `ink` is printed next.
fn Lattice.add_neighbors(
  self,
  edit numbers: [Int],
  ink: Ink,
  waiting: InkSet,
  first: ProofOnly<List<Int>>,
) {
  require waiting.has(ink), numbers.size == @sets.size
  proved require every at, set in @sets { numbers[at] == total_close(first, @sets, set, waiting) }
  claim every at, set in @sets {
    numbers[at] == total_close(first, @sets, set, waiting.without(ink))
  }

  holders = InkSet.of(waiting.without(ink).list().filter(other => @held_back[other].has(ink)))
  for done, next in @sets {
    invariant every at, set in @sets {
      numbers[at]
        == total_close(first, @sets, set, if at < done { waiting.without(ink) } else { waiting })
    }

    proof one_more_ink(first, @sets, next, waiting, ink)
    if not next.has(ink) { continue }

    if next.intersection(holders).lowest() is some(holder) {
      proof no_set_lacks_it(first, @sets, next, waiting, ink, holder)
    } else {
      proof one_more_ink(first, @sets, next.without(ink), waiting, ink)
      numbers[done] += numbers[@places[next.without(ink)]]
    }
  }
}
