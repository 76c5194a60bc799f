// Sets of inks, at a bit for each.

// An ink's number. A picture's palette has at most 256 colors, so a byte is enough.
pub type Ink = u8

pub type InkSet { words: [u64; 4] }

pub fn InkSet.empty() -> InkSet { InkSet { words: [0; 4] } }

pub fn InkSet.of(inks: [Ink]) -> InkSet {
  var set = InkSet.empty()
  for ink in inks { set.words[ink >> 6] |= bit_of(ink) }
  set
}

// Returns the inks from 0 up to `count`.
pub fn InkSet.first(count: Int) -> InkSet { InkSet.of(List.filled_by(count, ink => Ink(ink))) }

pub fn InkSet.has(self, ink: Ink) -> Bool { @words[ink >> 6] & bit_of(ink) != 0 }

pub fn InkSet.is_empty(self) -> Bool { @words[0] | @words[1] | @words[2] | @words[3] == 0 }

pub fn InkSet.without(self, ink: Ink) -> InkSet {
  var words = @words
  words[ink >> 6] &= ~bit_of(ink)
  InkSet { words }
}

pub fn InkSet.difference(self, other: InkSet) -> InkSet {
  var words = @words
  for at in 0..4 { words[at] &= ~other.words[at] }
  InkSet { words }
}

pub fn InkSet.lowest(self) -> Ink? {
  for at, word in @words {
    if word != 0 { return Ink(64 * at + word.trailing_zeros()) }
  }

  none
}

// Returns the inks from lowest to highest.
pub fn InkSet.list(self) -> List<Ink> {
  var inks = List<Ink>()
  for at, word in @words {
    var rest = word
    while rest != 0 {
      inks.push(Ink(64 * at + rest.trailing_zeros()))
      rest &= rest - 1  // This clears the lowest bit that's set.
    }
  }

  inks
}

fn bit_of(ink: Ink) -> u64 { u64(1) << (ink & 63) }
