import random
import ./plain_orders { Sample }

fn plain_total(order: [Ink], scores: Scores) -> Int {
  var total = 0
  for stage in 0..order.size { total += scores[InkSet.of(order[stage..])] }
  total
}

// Scores below 1 make every order tie, and scores below 3 make many of them tie.
test "it picks the first of the cheapest legal orders" (sample: Sample, seed: u32) {
  rules = sample.rules()
  sets = rules.reachable_sets() catch covering.NoOrder(_) {
    expect sample.legal_orders().is_empty()
    return
  }

  var rng = random.new(seed), scores = Scores()
  limit = each(1, 3, 1000)
  for set in sets { scores[set] = rng.below(limit) }
  expect cheapest(rules, sets, scores)
    == sample.legal_orders().min_by(order => plain_total(order, scores))
}

test "it accepts a worse second stage for a much better third" {
  rules = Sample { ink_count: 3, forbidden: [] }.rules()
  scored: List<(List<Ink>, Int)> = [
    ([0, 1, 2], 0),
    ([1, 2], 1),
    ([0, 2], 5),
    ([0, 1], 6),
    ([0], 0),
    ([1], 90),
    ([2], 90),
  ]
  scores = Map.of(scored, ((inks, score)) => (InkSet.of(inks), score))
  expect cheapest(rules, rules.reachable_sets(), scores) == [1, 2, 0]
}
