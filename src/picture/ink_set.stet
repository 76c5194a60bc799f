// Sets of inks, at a bit for each.

// An ink's number. A picture's palette has at most 256 colors, so a byte is enough.
pub type Ink = u8

pub type InkSet { words: [u64; 4] }

pub fn InkSet.empty() -> InkSet { InkSet { words: [0; 4] } }

pub fn InkSet.of(inks: [Ink]) -> InkSet {
  claim every ink: Ink { result.has(ink) == inks.has(ink) }

  var set = InkSet.empty()
  for added in inks { set = set.including(added) }

  set
}

// Returns the inks from 0 up to `count`.
pub fn InkSet.first(count: Int) -> InkSet {
  require 0 <= count <= 256
  claim every ink: Ink { result.has(ink) == (ink < count) }

  InkSet.of(List.filled_by(count, ink => Ink(ink)))
}

pub fn InkSet.has(self, ink: Ink) -> Bool { @words[ink >> 6] & bit_of(ink) != 0 }

// Returns a bit for each of the first 64 inks.
pub fn InkSet.low_bits(self) -> u64 {
  claim every ink: Ink { has_bit(result, ink) == (ink < 64 and @has(ink)) }

  @words[0]
}

pub fn InkSet.is_empty(self) -> Bool {
  claim result == every ink: Ink { not @has(ink) }

  @lowest() is none
}

pub fn InkSet.including(self, ink: Ink) -> InkSet {
  claim every other: Ink { result.has(other) == (@has(other) or other == ink) }

  var words = @words
  words[ink >> 6] |= bit_of(ink)
  InkSet { words }
}

pub fn InkSet.without(self, ink: Ink) -> InkSet {
  claim every other: Ink { result.has(other) == (@has(other) and other != ink) }

  var words = @words
  words[ink >> 6] &= ~bit_of(ink)
  InkSet { words }
}

pub fn InkSet.difference(self, other: InkSet) -> InkSet {
  claim every ink: Ink { result.has(ink) == (@has(ink) and not other.has(ink)) }

  var words = @words
  for at in 0..4 { words[at] &= ~other.words[at] }
  InkSet { words }
}

pub fn InkSet.intersection(self, other: InkSet) -> InkSet {
  claim every ink: Ink { result.has(ink) == (@has(ink) and other.has(ink)) }

  @difference(@difference(other))
}

pub fn InkSet.union(self, other: InkSet) -> InkSet {
  claim every ink: Ink { result.has(ink) == (@has(ink) or other.has(ink)) }

  var words = @words
  for at in 0..4 { words[at] |= other.words[at] }
  InkSet { words }
}

pub fn InkSet.lowest(self) -> Ink? {
  claim if result is some(found) {
    @has(found)
  } else {
    every ink: Ink { not @has(ink) }
  }

  for at, word in @words {
    if word != 0 { return Ink(64 * at + word.trailing_zeros()) }
  }

  none
}

// Returns the inks from lowest to highest.
pub fn InkSet.list(self) -> List<Ink> {
  claim every ink: Ink { result.has(ink) == @has(ink) }

  var inks = List<Ink>(), rest = self
  while rest.lowest() is some(next) {
    invariant every ink: Ink { @has(ink) == (inks.has(ink) or rest.has(ink)) }

    inks.push(next)
    rest = rest.without(next)
  }

  inks
}

pub proof fn the_same_inks_make_the_same_set(one: InkSet, other: InkSet) {
  claim if (every ink: Ink { one.has(ink) == other.has(ink) }) { one == other }

  prove every at in 0..4 {
    if one.words[at] != other.words[at] {
      any ink: Ink { one.has(ink) != other.has(ink) }
    }
  } by {
    first = Ink(64 * at + (one.words[at] ^ other.words[at]).trailing_zeros())
    prove one.has(first) != other.has(first)
  }
}

fn bit_of(ink: Ink) -> u64 { u64(1) << (ink & 63) }
