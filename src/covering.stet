// Which inks can cover which, and the orders that this allows.
//
// The block only ever loses surface, so each ink lands on top of every ink that was printed before
// it, and has to be able to cover them all.
import ./ink_set { Ink, InkSet }

// `covered_by[ink]` has the inks that can be printed over that ink.
pub data Rules { covered_by: List<InkSet> }

// The inks can't be ordered. Each ink of `circle` can't cover the next, so has to be printed before
// it, and the last has to be printed before the first.
pub data NoOrder { circle: List<Ink> }

pub fn Rules.inks(self) -> InkSet { InkSet.first(@covered_by.size) }

pub fn Rules.can_cover(self, top: Ink, bottom: Ink) -> Bool { @covered_by[bottom].has(top) }

// Returns the inks that may be printed next, from lowest to highest.
pub fn Rules.choices(self, remaining: InkSet) -> List<Ink> {
  remaining.list().filter(ink => @blocker(remaining, ink) is none)
}

// Returns every set of inks that can be left to print, from the largest down to the empty one.
// Only these need a score, so strict rules make for a short search.
pub fn Rules.reachable_sets(self) -> List<InkSet> {
  @check_for_circle()

  var sets: List<InkSet> = [@inks()], seen = Set.of(sets), at = 0
  while at < sets.size {
    remaining = sets[at]
    for ink in @choices(remaining) {
      rest = remaining.without(ink)
      if seen.add(rest) { sets.push(rest) }
    }

    at += 1
  }

  sets
}

// Returns one of the remaining inks that can't cover `ink`, and so has to be printed before it.
fn Rules.blocker(self, remaining: InkSet, ink: Ink) -> Ink? {
  remaining.without(ink).difference(@covered_by[ink]).lowest()
}

// Printing one ink never blocks another, so any run of choices finds an order if there is one.
fn Rules.check_for_circle(self) {
  var remaining = @inks()
  while not remaining.is_empty() {
    ink = @choices(remaining).first() else fail NoOrder { circle: @circle_in(remaining) }
    remaining = remaining.without(ink)
  }
}

// Every ink of `stuck` has a blocker there, so following them leads around a circle.
fn Rules.circle_in(self, stuck: InkSet) -> List<Ink> {
  var path = List<Ink>(), ink = stuck.lowest() else panic("no ink is stuck")
  loop {
    if path.find(ink) is some(start) { return path[start..].reversed() }
    path.push(ink)
    ink = @blocker(stuck, ink) else panic("a stuck ink has no blocker")
  }
}
