import random
import ../planning/covering { NoOrder }
import ../planning/plain_orders { Sample }

// The proofs don't show that the sets which are looked up are there.
test "under any rules, each set gets the numbers of the subsets that it has" (
  sample: Sample,
  seed: u32,
) {
  sets = sample.rules().reachable_sets() catch NoOrder(_) { return }
  var rng = random.new(seed), numbers = List.filled(sets.size, 0)
  inks = sample.rules().inks().list().filter(_ => rng.below(4) > 0)
  added = List.filled_by(1 << inks.size, _ => rng.below(99) - 9)

  lattice = Lattice.of(sets, sample.ink_count)
  lattice.add_spread(edit numbers, added, inks)
  lattice.add_up(edit numbers)
  for place, set in sets {
    var expected = 0
    for subset, number in added {
      if (every at, ink in inks { (subset >> at) & 1 == 0 or set.has(ink) }) { expected += number }
    }

    expect numbers[place] == expected
  }
}
