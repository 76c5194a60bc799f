// Which inks can cover which, and the orders that this allows.
//
// The block only ever loses surface, so each ink lands on top of every ink that was printed before
// it, and has to be able to cover them all.
part proofs/covering

import ../picture/ink_set { Ink, InkSet }

// `covered_by[ink]` has the inks that can be printed over that ink.
pub data Rules { covered_by: List<InkSet> } where covered_by.size <= 256

// The inks can't be ordered. Each ink of `circle` can't cover the next, so has to be printed before
// it, and the last has to be printed before the first.
pub data NoOrder { circle: List<Ink> }

// The search's time and memory grow with the sets of inks that can be left to print. This is as
// many as 20 inks in any order give.
const max_sets = 1_048_576

// The inks can be ordered, but in too many ways to search.
pub data TooManySets {}

// The rule, as the artist would put it: `order` has each of `inks` once and nothing else, and each
// of them can cover all that come before it.
pub spec fn Rules.allows(self, inks: InkSet, order: [Ink]) -> Bool {
  (every ink: Ink { order.has(ink) == inks.has(ink) }) and every later in 0..order.size {
    every earlier in 0..later {
      order[later] != order[earlier] and @covers(order[later], order[earlier])
    }
  }
}

pub spec fn Rules.covers(self, top: Ink, bottom: Ink) -> Bool {
  bottom < @covered_by.size and @covered_by[bottom].has(top)
}

pub spec fn Rules.may_go_next(self, remaining: InkSet, ink: Ink) -> Bool {
  remaining.has(ink) and every other: Ink {
    if remaining.has(other) and other != ink { @covers(other, ink) }
  }
}

// Whether `set` is left to print at some stage of a legal order, from before its first ink to after
// its last.
pub spec fn Rules.can_leave(self, inks: InkSet, set: InkSet) -> Bool {
  any order: [Ink] { @allows(inks, order) and passes_through(inks, order, set) }
}

spec fn passes_through(remaining: InkSet, order: [Ink], set: InkSet) -> Bool {
  remaining == set
    or (order.size > 0 and passes_through(remaining.without(order[0]), order[1..], set))
}

// Whether more than `limit` different sets of inks can be left to print.
pub spec fn Rules.has_more_sets_than(self, limit: Int) -> Bool {
  any sets: [InkSet] {
    sets.size > limit
      and sets.all_distinct(set => set)
      and every set in sets { @can_leave(@inks(), set) }
  }
}

// An order is legal exactly when its first ink may go next, and the rest of it is legal.
pub proof fn one_ink_at_a_time(rules: Rules, inks: InkSet, order: [Ink]) {
  require order.size > 0
  claim rules.allows(inks, order)
    == (rules.may_go_next(inks, order[0]) and rules.allows(inks.without(order[0]), order[1..]))
}

pub fn Rules.inks(self) -> InkSet { InkSet.first(@covered_by.size) }

// Returns the inks that may be printed next, from lowest to highest.
pub fn Rules.choices(self, remaining: InkSet) -> List<Ink> {
  claim every ink: Ink { result.has(ink) == @may_go_next(remaining, ink) }

  remaining.list().filter(ink => @blocker(remaining, ink) is none)
}

// Returns every set of inks that can be left to print, from the largest down to the empty one.
// Only these need a score, so strict rules make for a short search. Rules that allow no order
// are reported as that, however many inks they have.
pub fn Rules.reachable_sets(self, limit: Size = max_sets) -> List<InkSet> {
  claim if fails NoOrder(_) {
    every order: [Ink] { not @allows(@inks(), order) }
  }

  claim (fails TooManySets(_)) == @has_more_sets_than(limit)

  @check_for_circle()

  var sets: List<InkSet> = [@inks()], seen = Set.of(sets), at = 0
  while at < sets.size {
    invariant at <= sets.size and sets.has(@inks()) and sets.all_distinct(set => set)
    invariant every set: InkSet { seen.has(set) == sets.has(set) }
    invariant every set in sets { @can_leave(@inks(), set) }
    invariant every set in sets[..at] { leads_into(self, set, sets) }
    invariant at < sets.size or sets.size <= limit

    if sets.size > limit { fail TooManySets {} }
    remaining = sets[at]
    spec before = sets
    choices = @choices(remaining)
    for done, ink in choices {
      invariant sets.size >= before.size and sets[..before.size] == before
      invariant sets.all_distinct(set => set)
      invariant every set: InkSet { seen.has(set) == sets.has(set) }
      invariant every set in sets { @can_leave(@inks(), set) }
      invariant every earlier in choices[..done] { sets.has(remaining.without(earlier)) }

      rest = remaining.without(ink)
      proof a_choice_can_be_finished(self, @inks(), remaining, ink)
      if seen.add(rest) { sets.push(rest) }
    }

    at += 1
  }

  proof no_set_is_missed(self, sets, limit)
  sets
}

// Returns one of the remaining inks that can't cover `ink`, and so has to be printed before it.
fn Rules.blocker(self, remaining: InkSet, ink: Ink) -> Ink? {
  claim if remaining.has(ink) { (result is none) == @may_go_next(remaining, ink) }

  remaining.without(ink).difference(@covered_by[ink]).lowest()
}

// Printing one ink never blocks another, so any run of choices finds an order if there is one.
fn Rules.check_for_circle(self) {
  claim if fails {
    every order: [Ink] { not @allows(@inks(), order) }
  }

  claim if succeeds { has_order(self, @inks()) }

  var remaining = @inks()
  while not remaining.is_empty() {
    invariant if has_order(self, remaining) { has_order(self, @inks()) }

    ink = @choices(remaining).first() else {
      prove every order: [Ink] { not @allows(@inks(), order) } by {
        some_ink_goes_first(self, @inks(), order, remaining)
      }

      fail NoOrder { circle: @circle_in(remaining) }
    }

    proof an_order_can_start_with(self, remaining, ink)
    remaining = remaining.without(ink)
  }

  prove @allows(remaining, [])
}

// If there's a legal order, then among any of its inks, the earliest may go next.
proof fn some_ink_goes_first(rules: Rules, inks: InkSet, order: [Ink], part: InkSet) {
  require not part.is_empty(),
    every ink: Ink {
      if part.has(ink) { inks.has(ink) }
    }

  claim if rules.allows(inks, order) {
    any ink: Ink { rules.may_go_next(part, ink) }
  }

  if rules.allows(inks, order) and order.size > 0 and not part.has(order[0]) {
    some_ink_goes_first(rules, inks.without(order[0]), order[1..], part)
  }
}

// Every ink of `stuck` has a blocker there, so following them leads around a circle.
fn Rules.circle_in(self, stuck: InkSet) -> List<Ink> {
  var path = List<Ink>(), ink = stuck.lowest() else panic("no ink is stuck")
  loop {
    if path.find(ink) is some(start) { return path[start..].reversed() }
    path.push(ink)
    ink = @blocker(stuck, ink) else panic("a stuck ink has no blocker")
  }
}
