// Lists that have a number for each subset of a few members. An index has a bit for each member.
part proofs/subsets

pub inline fn has_member(subset: u64, member: Int) -> Bool {
  claim result == has_bit(subset, member)

  0 <= member < 64 and (subset >> member) & 1 == 1
}

pub spec fn is_subset(part: u64, whole: u64) -> Bool { part & whole == part }

// The sum of the numbers at every subset of `whole`.
pub spec fn sum_within(numbers: [Int], whole: u64) -> Int {
  opaque

  decreases numbers.size
  claim if numbers.is_empty() { result == 0 }

  last = u64.of(numbers.size - 1) else return 0
  sum_within(numbers[..last], whole) + if is_subset(last, whole) { numbers[last] } else { 0 }
}

// Adds to each number those at its smaller subsets.
pub inline fn add_up(edit numbers: [Int]) {
  claim every at, number in numbers { number == sum_within(old numbers, u64(at)) }

  var bit = 1
  proof sums_start_as_the_numbers(numbers)
  while bit < numbers.size {
    invariant bit > 0 and is_one_bit(u64(bit))
    invariant every at, number in numbers { number == sum_below(old numbers, u64(at), u64(bit)) }

    add_neighbors(edit numbers, bit, 1)
    prove every at, number in numbers {
      number == sum_below(old numbers, u64(at), u64(2 * bit))
    } by {
      one_more_member(old numbers, u64(at), u64(bit))
    }

    bit *= 2
  }

  proof sums_end_with_every_subset(old numbers, u64(bit))
}

// Undoes `add_up`.
pub inline fn take_apart(edit numbers: [Int]) {
  claim every at, number in old numbers { number == sum_within(numbers, u64(at)) }

  var bit = 1
  while bit < numbers.size {
    invariant every at, number in old numbers { number == sum_below(numbers, u64(at), u64(bit)) }

    spec before = numbers
    add_neighbors(edit numbers, bit, -1)
    prove every at in 0..numbers.size {
      sum_below(numbers, u64(at), u64(2 * bit)) == sum_below(before, u64(at), u64(bit))
    } by {
      one_member_is_taken_apart(before, numbers, at, bit)
    }

    bit *= 2
  }

  proof sums_end_with_every_subset(numbers, u64(bit))
}

inline fn add_neighbors(edit numbers: [Int], bit: Size, sign: Int) {
  proved require is_one_bit(u64(bit))
  claim every at, number in numbers { number == with_neighbor(old numbers, at, bit, sign) }

  var next = bit
  while next < numbers.size {
    invariant every at, number in numbers {
      number
        == if at < next { with_neighbor(old numbers, at, bit, sign) } else { (old numbers)[at] }
    }

    proof the_next_with_a_bit(next, bit)
    numbers[next] += sign * numbers[next - bit]
    next = (next + 1) | bit
  }
}

// Whether `part` has a bit for each of `members` that's in `whole`.
pub spec fn picks(part: u64, members: [u8], whole: u64) -> Bool {
  every at, member in members { has_bit(part, at) == has_bit(whole, member) }
}

// `added` has a number for each subset of `members`, which are some of those that `numbers` is
// indexed by. `places` is scratch space.
pub inline fn add_spread(edit numbers: [Int], added: [Int], members: [u8], edit places: List<u64>) {
  claim every member in members { member < 64 }
  claim every whole: u64 {
    every part: u64 {
      if picks(part, members, whole) {
        sum_within(numbers, whole) == sum_within(old numbers, whole) + sum_within(added, part)
      }
    }
  }

  list_places(members, edit places)
  for at, number in added {
    // Each sum has gained those of the numbers so far that are within it.
    invariant every whole: u64 {
      every part: u64 {
        if picks(part, members, whole) {
          sum_within(numbers, whole)
            == sum_within(old numbers, whole) + sum_within(added[..at], part)
        }
      }
    }

    spec before = numbers
    numbers[places[at]] += number
    prove every whole: u64 {
      sum_within(numbers, whole)
        == sum_within(before, whole) + if is_subset(places[at], whole) { number } else { 0 }
    } by {
      one_number_changes(before, numbers, places[at], whole)
    }
  }
}

inline fn list_places(members: [u8], edit places: List<u64>) {
  claim are_places(places, members) and every member in members { member < 64 }

  places.clear()
  places.push(0)
  for at, member in members {
    invariant at < 64 and places.size == 1 << at and are_places(places, members)

    (bit, count) = (u64(1) << member, places.size)
    for subset in 0..count {
      proof one_more_place(places, members, at, subset)
      places.push(places[subset] | bit)
    }
  }
}
