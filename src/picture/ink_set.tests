test "it holds the same inks as the built-in Set" (inks: List<Ink>, removed: Ink) {
  set = InkSet.of(inks).without(removed)
  expected = Set.of(inks.filter(ink => ink != removed))
  expect set.list() == expected.keys().sorted()
  expect set.is_empty() == expected.is_empty()
  for ink in 0..256 { expect set.has(Ink(ink)) == expected.has(Ink(ink)) }
}

test "a set can have every color of a palette" {
  expect InkSet.first(0).is_empty()
  expect InkSet.first(3).list() == [0, 1, 2]
  expect InkSet.first(256).list().size == 256
}

test "a difference has the inks that only the first set has" (first: List<Ink>, second: List<Ink>) {
  set = InkSet.of(first).difference(InkSet.of(second))
  expected = first.filter(ink => not second.has(ink))
  expect set == InkSet.of(expected)
  expect set.lowest() == expected.min()
}
