// A slow and obvious model of the covering rules, which tries every order.
import ../picture/ink_set { Ink, InkSet }
import ./covering { Rules }

type InkCount = Int where 0 <= it <= 5
type SmallInk = u8 where it < 5

// Every ink covers every other, apart from these pairs of a top ink and a bottom one.
pub data Sample { ink_count: InkCount, forbidden: List<(SmallInk, SmallInk)> }

pub fn Sample.rules(self) -> Rules {
  inks = List.filled_by(@ink_count, ink => Ink(ink))
  Rules { covered_by: inks.map(bottom => InkSet.of(inks.filter(top => @allows(top, bottom)))) }
}

pub fn Sample.allows(self, top: Ink, bottom: Ink) -> Bool {
  not @forbidden.any(pair => pair.0 == top and pair.1 == bottom)
}

// Returns every order that obeys the rules, sorted.
pub fn Sample.legal_orders(self) -> List<List<Ink>> {
  permutations(List.filled_by(@ink_count, ink => Ink(ink))).filter(order => @is_legal(order))
}

fn Sample.is_legal(self, order: [Ink]) -> Bool {
  for at, top in order {
    if order[..at].any(bottom => not @allows(top, bottom)) { return false }
  }

  true
}

fn permutations(inks: [Ink]) -> List<List<Ink>> {
  if inks.is_empty() { return [[]] }

  var orders = List<List<Ink>>()
  for first in inks {
    for rest in permutations(inks.filter(ink => ink != first)) {
      orders.push(concat([[first], rest]))
    }
  }

  orders
}
