// Chooses the order of the inks.
//
// What's raised at a stage depends only on which inks remain, and not on how the others were
// ordered. So the best way to finish is worked out once for each set: 1,024 sets for ten inks,
// where there are 3,628,800 orders.
import ../picture/ink_set { Ink, InkSet }
import ./covering { Rules }

// The number of fragile pixels on the block while each set of inks remains.
pub type Scores = Map<InkSet, Int>

// The best way to print a set of inks starts with `first`, and its stages' scores come to `total`.
data Finish { first: Ink, total: Int }
type Finishes = Map<InkSet, Finish>

// The sum of the scores of an order's stages, on a block that starts with `remaining`.
pub spec fn total_score(scores: Scores, remaining: InkSet, order: [Ink]) -> Int {
  if order.size == 0 { return 0 }
  (scores.get(remaining) else 0) + total_score(scores, remaining.without(order[0]), order[1..])
}

pub spec fn are_scored(scores: Scores, remaining: InkSet, order: [Ink]) -> Bool {
  order.size == 0
    or (scores.has(remaining) and are_scored(scores, remaining.without(order[0]), order[1..]))
}

// Returns the legal order with the lowest total score. In a tie, the lower ink goes first. `sets`
// is the rules' reachable sets, and each needs a score.
pub fn cheapest(rules: Rules, sets: [InkSet], scores: Scores) -> List<Ink> {
  claim rules.allows(rules.inks(), result) and are_scored(scores, rules.inks(), result)
  claim every other: [Ink] {
    if rules.allows(rules.inks(), other) {
      total_score(scores, rules.inks(), result) <= total_score(scores, rules.inks(), other)
    }
  }

  var best = Finishes()
  for remaining in reverse sets {
    invariant are_best(rules, scores, best)

    if remaining.is_empty() or best.has(remaining) { continue }
    best[remaining] = best_finish(rules, scores, best, remaining)
  }

  prove every other: [Ink] {
    if rules.allows(rules.inks(), other) and is_known(best, rules.inks()) {
      known_total(best, rules.inks()) <= total_score(scores, rules.inks(), other)
    }
  } by {
    none_is_cheaper(rules, scores, best, rules.inks(), other)
  }

  follow(rules, scores, best, rules.inks())
}

// `best` already has the sets that are one ink smaller.
fn best_finish(rules: Rules, scores: Scores, best: Finishes, remaining: InkSet) -> Finish {
  claim is_best(rules, scores, best, remaining, result)

  first = rules.choices(remaining).min_by(ink => total_of(best, remaining.without(ink)))
    else panic("a reachable set has no ink that can go next")
  Finish { first, total: scores[remaining] + total_of(best, remaining.without(first)) }
}

fn total_of(best: Finishes, remaining: InkSet) -> Int {
  claim is_known(best, remaining) and result == known_total(best, remaining)

  if remaining.is_empty() { 0 } else { best[remaining].total }
}

// Returns the order that the best finishes lead through.
fn follow(rules: Rules, scores: Scores, best: Finishes, remaining: InkSet) -> List<Ink> {
  proved require are_best(rules, scores, best)
  claim rules.allows(remaining, result) and is_known(best, remaining)
  claim total_score(scores, remaining, result) == known_total(best, remaining)
  claim are_scored(scores, remaining, result)

  if remaining.is_empty() { return [] }
  first = best[remaining].first
  var order = follow(rules, scores, best, remaining.without(first))
  order.insert(0, first)
  proof covering.one_ink_at_a_time(rules, remaining, order)
  order
}

spec fn is_known(best: Finishes, remaining: InkSet) -> Bool {
  remaining.is_empty() or best.has(remaining)
}

spec fn known_total(best: Finishes, remaining: InkSet) -> Int {
  if not remaining.is_empty() and best.get(remaining) is some(finish) { finish.total } else { 0 }
}

// The finish starts with a legal ink, and no other legal ink leads to a lower total.
spec fn is_best(
  rules: Rules,
  scores: Scores,
  best: Finishes,
  remaining: InkSet,
  finish: Finish,
) -> Bool {
  score = scores.get(remaining) else 0
  scores.has(remaining)
    and rules.may_go_next(remaining, finish.first)
    and finish.total == score + known_total(best, remaining.without(finish.first))
    and every ink: Ink {
      if rules.may_go_next(remaining, ink) {
        is_known(best, remaining.without(ink))
          and finish.total <= score + known_total(best, remaining.without(ink))
      }
    }
}

spec fn are_best(rules: Rules, scores: Scores, best: Finishes) -> Bool {
  every remaining, finish in best { is_best(rules, scores, best, remaining, finish) }
}

proof fn none_is_cheaper(
  rules: Rules,
  scores: Scores,
  best: Finishes,
  remaining: InkSet,
  order: [Ink],
) {
  require are_best(rules, scores, best)
  claim if rules.allows(remaining, order) and is_known(best, remaining) {
    known_total(best, remaining) <= total_score(scores, remaining, order)
  }

  if order.size > 0 {
    covering.one_ink_at_a_time(rules, remaining, order)
    none_is_cheaper(rules, scores, best, remaining.without(order[0]), order[1..])
  }
}
