// Why true scores make the cheapest order the least fragile.
part of plan

proof fn scores_add_up(
  picture: Picture,
  ridge: Side,
  scores: Scores,
  remaining: InkSet,
  inks: [Ink],
) {
  spec (score, fragile) =
    (order.total_score(scores, remaining, inks), total_fragile(picture, ridge, remaining, inks))

  require scoring.are_true(scores, picture, ridge)

  claim score <= fragile and (score == fragile or not order.are_scored(scores, remaining, inks))

  if inks.size > 0 {
    block.no_count_is_negative(Block { picture, inks: remaining }, ridge)
    scores_add_up(picture, ridge, scores, remaining.without(inks[0]), inks[1..])
  }
}

proof fn the_cheapest_is_least_fragile(design: Design, ridge: Side, scores: Scores, inks: [Ink]) {
  spec all = design.rules.inks()

  require scoring.are_true(scores, design.picture, ridge), order.are_scored(scores, all, inks)
  require every other: [Ink] {
    if design.rules.allows(all, other) {
      order.total_score(scores, all, inks) <= order.total_score(scores, all, other)
    }
  }

  claim is_least_fragile(inks, design, ridge)

  scores_add_up(design.picture, ridge, scores, all, inks)
}
