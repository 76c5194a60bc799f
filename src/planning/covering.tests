import ./plain_orders { Sample }

fn plain_sets(sample: Sample) -> Set<InkSet> {
  var sets = Set<InkSet>()
  for order in sample.legal_orders() {
    for stage in 0..=order.size { sets.add(InkSet.of(order[stage..])) }
  }

  sets
}

test "the reachable sets are those that the legal orders pass through" (sample: Sample) {
  expected = plain_sets(sample)
  sets = sample.rules().reachable_sets() catch NoOrder(e) {
    expect expected.is_empty() and e.circle.size >= 2
    for at, top in e.circle {
      expect not sample.allows(top, e.circle[(at + 1) % e.circle.size])
    }

    return
  }

  expect Set.of(sets) == expected and sets.size == expected.size
  expect sets.map(set => -set.list().size).is_sorted()
}

test "a search is refused just if the legal orders pass through more sets than its limit" (
  sample: Sample,
) {
  count = plain_sets(sample).size
  for limit in 0..=33 {
    if count == 0 {
      expect sample.rules().reachable_sets(limit) fails NoOrder { .. }
    } else if count > limit {
      expect sample.rules().reachable_sets(limit) fails TooManySets {}
    } else {
      expect sample.rules().reachable_sets(limit).size == count
    }
  }
}

test "a circle leaves out the inks that only wait for it" {
  rules = Sample { ink_count: 5, forbidden: [(1, 0), (1, 2), (2, 3), (3, 1)] }.rules()
  expect rules.reachable_sets() fails NoOrder { circle: [2, 3, 1] }
}

test "a full palette that runs from light to dark has one set for each stage" {
  all = InkSet.first(256)
  rules = Rules { covered_by: List.filled_by(256, ink => all.difference(InkSet.first(ink))) }
  expect rules.reachable_sets().size == 257
}

test "three families of ten inks have 3,070 sets" {
  all = InkSet.first(30)
  rules = Rules {
    covered_by: List.filled_by(30, ink => all.difference(InkSet.first(ink / 10 * 10))),
  }

  expect rules.reachable_sets().size == 3070
}
