// Why the search lists just the sets of inks that legal orders pass through.
part of covering

spec fn has_order(rules: Rules, inks: InkSet) -> Bool {
  any order: [Ink] { rules.allows(inks, order) }
}

// Whether `sets` has whatever can be left after one more ink of `remaining` is printed.
spec fn leads_into(rules: Rules, remaining: InkSet, sets: [InkSet]) -> Bool {
  every ink: Ink {
    if rules.may_go_next(remaining, ink) { sets.has(remaining.without(ink)) }
  }
}

proof fn goes_in_front(rules: Rules, inks: InkSet, ink: Ink, rest: [Ink]) {
  require rules.may_go_next(inks, ink), rules.allows(inks.without(ink), rest)
  claim rules.allows(inks, [ink] + rest) and ([ink] + rest)[1..] == rest
  claim rest.size <= 256  // So the longer order is still short enough to be a list.

  pigeonhole_in_range(rest, other => Int(other), 0, 256)
}

proof fn an_order_can_start_with(rules: Rules, inks: InkSet, ink: Ink) {
  require rules.may_go_next(inks, ink)
  claim has_order(rules, inks) == has_order(rules, inks.without(ink))

  prove every rest: [Ink] {
    if rules.allows(inks.without(ink), rest) { has_order(rules, inks) }
  } by {
    goes_in_front(rules, inks, ink, rest)
  }

  prove every order: [Ink] {
    if rules.allows(inks, order) { has_order(rules, inks.without(ink)) }
  } by {
    an_ink_can_be_left_out(rules, inks, order, ink)
  }
}

proof fn an_ink_can_be_left_out(rules: Rules, inks: InkSet, order: [Ink], ink: Ink) {
  require rules.allows(inks, order), inks.has(ink)
  claim has_order(rules, inks.without(ink))

  at = order.find(ink) else return
  prove rules.allows(inks.without(ink), order.without(at))
}

// Printing an ink that may go next never leads to a dead end.
proof fn a_choice_can_be_finished(rules: Rules, inks: InkSet, set: InkSet, ink: Ink) {
  require rules.can_leave(inks, set), rules.may_go_next(set, ink)
  claim rules.can_leave(inks, set.without(ink))

  prove every order: [Ink] {
    if rules.allows(inks, order) and passes_through(inks, order, set) {
      rules.can_leave(inks, set.without(ink))
    }
  } by {
    an_order_can_turn_off(rules, inks, order, set, ink)
  }
}

// It follows `order` as far as `set`, and then takes `ink`.
proof fn an_order_can_turn_off(rules: Rules, inks: InkSet, order: [Ink], set: InkSet, ink: Ink) {
  require rules.allows(inks, order), passes_through(inks, order, set), rules.may_go_next(set, ink)
  claim rules.can_leave(inks, set.without(ink))

  if inks == set {
    an_ink_can_be_left_out(rules, inks, order, ink)
    left_after(rules, inks, ink, set.without(ink))
  } else {
    an_order_can_turn_off(rules, inks.without(order[0]), order[1..], set, ink)
    left_after(rules, inks, order[0], set.without(ink))  // This puts the first ink back in front.
  }
}

proof fn left_after(rules: Rules, inks: InkSet, first: Ink, set: InkSet) {
  require rules.may_go_next(inks, first), rules.can_leave(inks.without(first), set)
  claim rules.can_leave(inks, set)

  prove every rest: [Ink] {
    if rules.allows(inks.without(first), rest) and passes_through(inks.without(first), rest, set) {
      rules.can_leave(inks, set)
    }
  } by {
    goes_in_front(rules, inks, first, rest)
  }
}

proof fn no_set_is_missed(rules: Rules, sets: [InkSet], limit: Int) {
  require sets.has(rules.inks()), sets.size <= limit
  require every set in sets { leads_into(rules, set, sets) }
  claim not rules.has_more_sets_than(limit)

  prove every set: InkSet {
    every order: [Ink] {
      if rules.allows(rules.inks(), order) and passes_through(rules.inks(), order, set) {
        sets.has(set)
      }
    }
  } by {
    an_order_stays_within(rules, sets, rules.inks(), order, set)
  }

  prove every others: [InkSet] {
    if others.all_distinct(set => set)
        and (every set in others { rules.can_leave(rules.inks(), set) }) {
      others.size <= sets.size
    }
  } by {
    pigeonhole(others, set => set, sets)
  }
}

proof fn an_order_stays_within(
  rules: Rules,
  sets: [InkSet],
  inks: InkSet,
  order: [Ink],
  set: InkSet,
) {
  require sets.has(inks), every other in sets { leads_into(rules, other, sets) }
  require rules.allows(inks, order), passes_through(inks, order, set)
  claim sets.has(set)

  if inks != set {
    one_ink_at_a_time(rules, inks, order)
    an_order_stays_within(rules, sets, inks.without(order[0]), order[1..], set)
  }
}
