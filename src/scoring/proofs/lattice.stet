// Why a pass for each ink adds up every set, though it skips the subsets that aren't listed.
part of lattice

spec fn is_within(part: InkSet, whole: InkSet) -> Bool {
  every ink: Ink { not part.has(ink) or whole.has(ink) }
}

spec fn are_places(places: Map<InkSet, Size>, sets: [InkSet]) -> Bool {
  (every at, set in sets { places.get(set) == at })
    and every set, at in places { sets.get(at) == set }
}

// The sum at the sets within `whole` that have all of its inks that are `waiting`.
spec fn total_close(numbers: [Int], sets: [InkSet], whole: InkSet, waiting: InkSet) -> Int {
  opaque

  decreases numbers.size

  if numbers.is_empty() { return 0 }
  last = numbers.size - 1
  total_close(numbers[..last], sets, whole, waiting)
    + if sets.get(last) is some(part) and is_close(part, whole, waiting) {
      numbers[last]
    } else {
      0
    }
}

spec fn is_close(part: InkSet, whole: InkSet, waiting: InkSet) -> Bool {
  every ink: Ink {
    part.has(ink) == whole.has(ink) or (whole.has(ink) and not waiting.has(ink))
  }
}

proof fn subsets_go_by_bits(subset: u64, size: Size) {
  require size < 56, subset < 1 << size
  claim every whole: u64 {
    is_subset(subset, whole)
      == every at in 0..size { not has_bit(subset, at) or has_bit(whole, at) }
  }
}

proof fn one_number_changes(before: [Int], after: [Int], sets: [InkSet], at: Size, whole: InkSet) {
  require before.size == after.size, at < sets.size
  require every other, number in after { other == at or number == before[other] }
  decreases after.size
  claim total_within(after, sets, whole)
    == total_within(before, sets, whole)
      + if at < after.size and is_within(sets[at], whole) { after[at] - before[at] } else { 0 }

  last = after.size - 1
  if last >= 0 {
    one_number_changes(before[..last], after[..last], sets, at, whole)
  }
}

proof fn only_the_whole(lattice: Lattice, numbers: [Int], at: Size) {
  require numbers.size <= lattice.sets.size, at < lattice.sets.size, lattice.held_back.size <= 256
  decreases numbers.size
  claim total_close(numbers, lattice.sets, lattice.sets[at], InkSet.first(lattice.held_back.size))
    == (numbers.get(at) else 0)

  last = numbers.size - 1
  if last < 0 { return }
  only_the_whole(lattice, numbers[..last], at)
  (part, whole) = (lattice.sets[last], lattice.sets[at])
  ink_set.the_same_inks_make_the_same_set(part, whole)
}

proof fn one_more_ink(numbers: [Int], sets: [InkSet], whole: InkSet, waiting: InkSet, ink: Ink) {
  require waiting.has(ink)
  decreases numbers.size
  claim total_close(numbers, sets, whole, waiting.without(ink))
    == total_close(numbers, sets, whole, waiting)
      + if whole.has(ink) { total_close(numbers, sets, whole.without(ink), waiting) } else { 0 }

  if numbers.size > 0 {
    one_more_ink(numbers[..numbers.size - 1], sets, whole, waiting, ink)
  }
}

proof fn no_set_lacks_it(
  numbers: [Int],
  sets: [InkSet],
  whole: InkSet,
  waiting: InkSet,
  ink: Ink,
  holder: Ink,
) {
  require holder != ink, whole.has(holder), waiting.has(holder)
  require every set in sets { not set.has(holder) or set.has(ink) }
  decreases numbers.size
  claim total_close(numbers, sets, whole.without(ink), waiting) == 0

  if numbers.size > 0 {
    no_set_lacks_it(numbers[..numbers.size - 1], sets, whole, waiting, ink, holder)
  }
}

pub proof fn totals_add(a: [Int], b: [Int], both: [Int], sets: [InkSet], whole: InkSet) {
  require a.size == both.size, b.size == both.size
  require every at, number in both { number == a[at] + b[at] }
  decreases both.size
  claim total_within(both, sets, whole)
    == total_within(a, sets, whole) + total_within(b, sets, whole)

  last = both.size - 1
  if last >= 0 { totals_add(a[..last], b[..last], both[..last], sets, whole) }
}
