// How a repaired pixel's color follows from its height.
part of repair

spec fn are_by_height(colors: [Color], plan: Plan, list: InkList) -> Bool {
  colors.size == plan.inks.size + 1
    and colors[0] == paper_color(list)
    and every at, ink in plan.inks { colors[at + 1] == color_of(paint_of(ink), plan, list) }
}

proof fn a_new_height_is_allowed(
  method: Method,
  plan: Plan,
  list: InkList,
  colors: [Color],
  x: Int,
  y: Int,
  drawn: Int,
  repaired: Int,
) {
  spec (original, stages, count) = (plan.design.picture, Stages.of(plan.inks), plan.inks.size)

  require are_by_height(colors, plan, list)
  require ends_at_last(drawn, count, at => block_at(original, stages, at).is_raised(x, y))
  require match method {
    :thicken => drawn <= repaired <= count
    :trim => ends_at_last(
      repaired,
      count,
      at => block_at(original, stages, at).is_sturdy(plan.ridge, x, y),
    )
  }

  claim colors.get(repaired) is some(color) and may_give(method, plan, list, x, y, color)

  picture.inks_are_on_the_block(original, x, y)
  prove every at, ink in plan.inks {
    if original.paint_at(x, y) == paint_of(ink) { at < drawn }
  } by {
    prove plan.inks[at..][0] == ink and stages.remaining[at].has(ink)
  }

  if original.paint_at(x, y) != tile.paper {
    own = ink_set.Ink(original.paint_at(x, y) - 1)
    prove plan.inks.has(own) and drawn > 0
  }
}
