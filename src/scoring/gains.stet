// The two ways to lay out a list of gains.
//
// A subset of the inks *gains* the sturdy pixels that it adds by all being raised, beyond what its
// smaller subsets add. So a set's sturdy pixels are the sum of the gains of the subsets within it.
import ../picture/ink_set { Ink, InkSet }
import ./lattice as lattices { Lattice, total_within }
import ./near { picks }
import ./subsets { sum_within }

// Where each gain is kept, in a search of some sets.
pub trait Layout {
  sets(self) -> [InkSet]

  // The sum of the gains within a set.
  spec total(self, gains: [Int], set: InkSet) -> Int
    claim if gains.all(gain => gain == 0) { result == 0 }

  // Whether it's quicker to find the gains of this many inks than to look at each of the sets.
  suits(self, ink_count: Size) -> Bool

  // How many gains there are.
  size(self) -> Size

  add(self, edit gains: [Int], added: [Int])
    claim every set: InkSet {
      @total(gains, set) == @total(old gains, set) + @total(added, set)
    }

  // `added` has a gain for each subset of `inks`. `places` is scratch space.
  add_spread(self, edit gains: [Int], added: [Int], inks: [Ink], edit places: List<u64>)
    require inks.size < 56, added.size == 1 << inks.size
    claim every set in @sets() {
      every part: u64 {
        if picks(part, inks, set) {
          @total(gains, set) == @total(old gains, set) + sum_within(added, part)
        }
      }
    }

  // Adds each set's total to its count.
  add_totals(self, take gains: List<Int>, edit counts: [Int])
    require counts.size == @sets().size
    claim every at, set in @sets() { counts[at] == (old counts)[at] + @total(old gains, set) }
}

// A gain for every subset of the picture's inks, at the index that has a bit for each of them.
pub data EverySubset { searched: [InkSet], ink_count: Size }

// The subsets of this many inks are always cheap to list, since their gains take just 32 KB.
const few_inks = 12

// A plain list is so quick that it's worth going through, even if only one subset in this many is
// among the sets.
const subsets_per_set = 4

// With many inks and strict rules, there are too many subsets to list.
pub fn can_list_every_subset(ink_count: Size, set_count: Size) -> Bool {
  ink_count <= few_inks or has_subsets_within(ink_count, subsets_per_set * set_count)
}

// Whether this many inks have at most `limit` subsets.
inline fn has_subsets_within(ink_count: Size, limit: Int) -> Bool { ink_count < limit.bit_width() }

pub EverySubset is Layout {
  fn sets(self) -> [InkSet] { @searched }

  spec fn total(self, gains: [Int], set: InkSet) -> Int { sum_within(gains, set.low_bits()) }

  fn suits(self, ink_count: Size) -> Bool {
    has_subsets_within(ink_count, subsets_per_set * @searched.size)
  }

  fn size(self) -> Size { 1 << @ink_count }

  fn add(self, edit gains: [Int], added: [Int]) {
    claim every set: InkSet {
      @total(gains, set) == @total(old gains, set) + @total(added, set)
    } by {
      subsets.sums_add(old gains, added, gains, set.low_bits())
    }

    add_each(edit gains, added)
  }

  inline fn add_spread(self, edit gains: [Int], added: [Int], inks: [Ink], edit places: List<u64>) {
    subsets.add_spread(edit gains, added, inks, edit places)
  }

  fn add_totals(self, take gains: List<Int>, edit counts: [Int]) {
    subsets.add_up(edit gains)
    for at, set in @searched { counts[at] += gains[set.low_bits()] }
  }
}

// A gain for each of the sets that legal orders reach, at its place among them.
pub data ReachableSets { lattice: Lattice }

// Counting a subset costs about as much as looking at this many sets, and under strict rules, that
// look shows that most subsets needn't be counted.
const sets_per_subset = 16

pub ReachableSets is Layout {
  fn sets(self) -> [InkSet] { @lattice.sets }

  spec fn total(self, gains: [Int], set: InkSet) -> Int { total_within(gains, @lattice.sets, set) }

  fn suits(self, ink_count: Size) -> Bool {
    has_subsets_within(ink_count, @lattice.sets.size / sets_per_subset)
  }

  fn size(self) -> Size { @lattice.sets.size }

  fn add(self, edit gains: [Int], added: [Int]) {
    claim every set: InkSet {
      @total(gains, set) == @total(old gains, set) + @total(added, set)
    } by {
      lattices.totals_add(old gains, added, gains, @lattice.sets, set)
    }

    add_each(edit gains, added)
  }

  fn add_spread(self, edit gains: [Int], added: [Int], inks: [Ink], edit _places: List<u64>) {
    @lattice.add_spread(edit gains, added, inks)
  }

  fn add_totals(self, take gains: List<Int>, edit counts: [Int]) {
    @lattice.add_up(edit gains)
    add_each(edit counts, gains)
  }
}

pub fn add_each(edit sums: [Int], added: [Int]) {
  require sums.size == added.size
  claim every at, sum in sums { sum == (old sums)[at] + added[at] }

  for at, number in added { sums[at] += number }
}
