// Why a pass for each member adds up every subset.
part of subsets

spec fn is_one_bit(bit: u64) -> Bool { bit != 0 and bit & (bit -% 1) == 0 }

// The sum at the subsets of `whole` that only lack members below `bit`.
spec fn sum_below(numbers: [Int], whole: u64, bit: u64) -> Int {
  opaque

  decreases numbers.size

  last = u64.of(numbers.size - 1) else return 0
  sum_below(numbers[..last], whole, bit)
    + if is_close(last, whole, bit) { numbers[last] } else { 0 }
}

spec fn is_close(part: u64, whole: u64, bit: u64) -> Bool {
  is_subset(part, whole) and part ^ whole < bit
}

spec fn with_neighbor(numbers: [Int], at: Size, bit: Size, sign: Int) -> Int {
  (numbers.get(at) else 0)
    + if u64(at) & u64(bit) != 0 { sign * (numbers.get(at - bit) else 0) } else { 0 }
}

spec fn are_places(places: [u64], members: [u8]) -> Bool {
  every whole: u64 {
    every part: u64 {
      if picks(part, members, whole) {
        every at: Size {
          if at < places.size { is_subset(places[at], whole) == is_subset(u64(at), part) }
        }
      }
    }
  }
}

proof fn the_next_with_a_bit(at: Size, bit: Size) {
  spec next = (at + 1) | bit

  require is_one_bit(u64(bit)), u64(at) & u64(bit) != 0

  claim bit <= at < next and u64(at - bit) & u64(bit) == 0 and u64(next) & u64(bit) != 0
  claim every skipped in at + 1..next { u64(skipped) & u64(bit) == 0 }
}

proof fn only_the_whole(numbers: [Int], whole: u64) {
  require numbers.size <= 1 << 56
  decreases numbers.size
  claim sum_below(numbers, whole, 1) == if whole < numbers.size { numbers[whole] } else { 0 }

  if numbers.size > 0 { only_the_whole(numbers[..numbers.size - 1], whole) }
}

proof fn sums_start_as_the_numbers(numbers: [Int]) {
  require numbers.size <= 1 << 56
  claim every at, number in numbers { number == sum_below(numbers, u64(at), 1) } by {
    only_the_whole(numbers, u64(at))
  }
}

proof fn every_subset_is_close(numbers: [Int], whole: u64, bit: u64) {
  require whole < bit, numbers.size <= 1 << 56, is_one_bit(bit)
  decreases numbers.size
  claim sum_below(numbers, whole, bit) == sum_within(numbers, whole)

  if numbers.size > 0 {
    every_subset_is_close(numbers[..numbers.size - 1], whole, bit)
  }
}

proof fn sums_end_with_every_subset(numbers: [Int], bit: u64) {
  require numbers.size <= 1 << 56, numbers.size <= bit, is_one_bit(bit)
  claim every at in 0..numbers.size {
    sum_below(numbers, u64(at), bit) == sum_within(numbers, u64(at))
  } by {
    every_subset_is_close(numbers, u64(at), bit)
  }
}

proof fn close_with_or_without(part: u64, whole: u64, bit: u64) {
  spec without = whole & bit != 0 and is_close(part, whole -% bit, bit)

  require is_one_bit(bit), bit <= 1 << 56

  claim is_close(part, whole, u64(2 * bit)) == (is_close(part, whole, bit) or without) by bits
  claim not (is_close(part, whole, bit) and without) by bits
}

proof fn one_more_member(numbers: [Int], whole: u64, bit: u64) {
  require is_one_bit(bit), bit <= 1 << 56, numbers.size <= 1 << 56
  decreases numbers.size
  claim whole & bit == 0 or bit <= whole
  claim sum_below(numbers, whole, u64(2 * bit))
    == sum_below(numbers, whole, bit)
      + if whole & bit != 0 { sum_below(numbers, whole -% bit, bit) } else { 0 }

  if numbers.size > 0 {
    one_more_member(numbers[..numbers.size - 1], whole, bit)
    close_with_or_without(u64(numbers.size - 1), whole, bit)
  }
}

proof fn two_bits_are_apart(whole: u64, low: u64, high: u64) {
  require is_one_bit(low), is_one_bit(high), low < high
  claim if whole & low != 0 { low <= whole and (whole -% low) & high == whole & high } by bits
  claim if whole & high != 0 { high <= whole and (whole -% high) & low == whole & low } by bits
}

proof fn half_a_bit(bit: u64) {
  require is_one_bit(bit), bit > 1
  claim is_one_bit(bit / 2) and bit % 2 == 0 by bits
}

// Taking away each neighbor takes away its sum too.
proof fn neighbors_are_taken_away(before: [Int], after: [Int], at: Size, low: u64, bit: Size) {
  require is_one_bit(low),
    is_one_bit(u64(bit)),
    low <= bit,
    at < after.size <= 1 << 56,
    before.size == after.size
  require every other, number in after { number == with_neighbor(before, other, bit, -1) }
  decreases low
  claim sum_below(after, u64(at), low)
    == sum_below(before, u64(at), low)
      - if u64(at) & u64(bit) != 0 { sum_below(before, u64(at) -% u64(bit), low) } else { 0 }

  (whole, neighbor) = (u64(at), u64(at) -% u64(bit))
  if low == 1 {
    only_the_whole(after, whole)
    only_the_whole(before, neighbor)
    return
  }

  half = u64(low / 2)
  half_a_bit(low)
  two_bits_are_apart(whole, half, u64(bit))
  one_more_member(after, whole, half)
  one_more_member(before, whole, half)
  one_more_member(before, neighbor, half)
  neighbors_are_taken_away(before, after, at, half, bit)
  if whole & half != 0 {
    neighbors_are_taken_away(before, after, Size(at - half), half, bit)
  }
}

proof fn one_member_is_taken_apart(before: [Int], after: [Int], at: Size, bit: Size) {
  require is_one_bit(u64(bit)), at < after.size <= 1 << 56, before.size == after.size
  require every other, number in after { number == with_neighbor(before, other, bit, -1) }
  claim sum_below(after, u64(at), u64(2 * bit)) == sum_below(before, u64(at), u64(bit))

  one_more_member(after, u64(at), u64(bit))
  neighbors_are_taken_away(before, after, at, u64(bit), bit)
  if u64(at) & u64(bit) != 0 {
    neighbors_are_taken_away(before, after, Size(at - bit), u64(bit), bit)
  }
}

proof fn one_number_changes(before: [Int], after: [Int], at: u64, whole: u64) {
  require before.size == after.size, after.size <= 1 << 56
  require every other, number in after { other == at or number == before[other] }
  decreases after.size
  claim sum_within(after, whole)
    == sum_within(before, whole)
      + if at < after.size and is_subset(at, whole) { after[at] - before[at] } else { 0 }

  if after.size > 0 {
    one_number_changes(before[..after.size - 1], after[..after.size - 1], at, whole)
  }
}

proof fn one_more_place(places: [u64], members: [u8], at: Size, subset: Size) {
  require at < min(64, members.size),
    members[at] < 64,
    subset < 1 << at,
    places.size == (1 << at) + subset
  require are_places(places, members)
  claim are_places(places + [places[subset] | (u64(1) <<% members[at])], members)

  prove every whole: u64 {
    is_subset(places[subset] | (u64(1) <<% members[at]), whole)
      == (is_subset(places[subset], whole) and has_bit(whole, members[at]))
  }

  prove u64(places.size) == u64(subset) | (u64(1) <<% at)
  prove every part: u64 {
    is_subset(u64(places.size), part) == (is_subset(u64(subset), part) and has_bit(part, at))
  }
}

pub proof fn sums_add(a: [Int], b: [Int], both: [Int], whole: u64) {
  require a.size == both.size,
    b.size == both.size,
    every at, number in both { number == a[at] + b[at] }
  decreases both.size
  claim sum_within(both, whole) == sum_within(a, whole) + sum_within(b, whole)

  last = both.size - 1
  if last >= 0 { sums_add(a[..last], b[..last], both[..last], whole) }
}
