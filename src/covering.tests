import ./plain_orders { Sample }

test "the reachable sets are those that the legal orders pass through" (sample: Sample) {
  var expected = Set<InkSet>()
  for order in sample.legal_orders() {
    for stage in 0..=order.size { expected.add(InkSet.of(order[stage..])) }
  }

  sets = sample.rules().reachable_sets() catch e {
    expect expected.is_empty() and e.circle.size >= 2
    for at, top in e.circle {
      expect not sample.allows(top, e.circle[(at + 1) % e.circle.size])
    }

    return
  }

  expect Set.of(sets) == expected and sets.size == expected.size
  expect sets.map(set => -set.list().size).is_sorted()
}

test "a circle leaves out the inks that only wait for it" {
  rules = Sample { ink_count: 5, forbidden: [(1, 0), (1, 2), (2, 3), (3, 1)] }.rules()
  expect rules.reachable_sets() fails NoOrder { circle: [2, 3, 1] }
}

test "a full palette that runs from light to dark has one set for each stage" {
  all = InkSet.first(256)
  rules = Rules { covered_by: List.filled_by(256, ink => all.difference(InkSet.first(ink))) }
  expect rules.reachable_sets().size == 257
}
