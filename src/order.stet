// Chooses the order of the inks.
//
// What's raised at a stage depends only on which inks remain, and not on how the others were
// ordered. So the best way to finish is worked out once for each set: 1,024 sets for ten inks,
// where there are 3,628,800 orders.
import ./covering { Rules }
import ./ink_set { Ink, InkSet }

// The number of fragile pixels on the block while each set of inks remains.
pub type Scores = Map<InkSet, Int>

// The best way to print a set of inks starts with `first`, and its stages' scores come to `total`.
data Finish { first: Ink, total: Int }

// Returns the legal order with the lowest total score. In a tie, the lower ink goes first. `sets`
// is the rules' reachable sets, and each needs a score.
pub fn cheapest(rules: Rules, sets: [InkSet], scores: Scores) -> List<Ink> {
  var best = Map<InkSet, Finish>()
  for remaining in reverse sets {
    if not remaining.is_empty() {
      best[remaining] = best_finish(rules, scores, best, remaining)
    }
  }

  var order = List<Ink>(), remaining = rules.inks()
  while not remaining.is_empty() {
    ink = best[remaining].first
    order.push(ink)
    remaining = remaining.without(ink)
  }

  order
}

// `best` already has the sets that are one ink smaller.
fn best_finish(
  rules: Rules,
  scores: Scores,
  best: Map<InkSet, Finish>,
  remaining: InkSet,
) -> Finish {
  first = rules.choices(remaining).min_by(ink => total_of(best, remaining.without(ink)))
    else panic("a reachable set has no ink that can go next")
  Finish { first, total: scores[remaining] + total_of(best, remaining.without(first)) }
}

fn total_of(best: Map<InkSet, Finish>, remaining: InkSet) -> Int {
  if remaining.is_empty() { 0 } else { best[remaining].total }
}
