// Adler-32, the checksum of a zlib stream. Its parts can be summed apart, and then joined.
import cpu/simd

pub const modulus = 65_521

// `total` is the sum of the bytes. `weighted` counts the last byte once, the one before it twice,
// and so on. All three fields are remainders.
pub type Adler { size: Int, total: Int, weighted: Int }

pub fn Adler.new(size: Int = 0, total: Int = 0, weighted: Int = 0) -> Adler {
  Adler { size: size % modulus, total: total % modulus, weighted: weighted % modulus }
}

pub fn Adler.then(self, next: Adler) -> Adler {
  Adler(@size + next.size, @total + next.total, @weighted + @total * next.size + next.weighted)
}

pub fn Adler.checksum(self) -> u32 {
  u32((((@weighted + @size) % modulus) << 16) | ((@total + 1) % modulus))
}

pub fn Adler.of(bytes: [u8]) -> Adler {
  whole_groups = bytes.size / group_size * group_size
  var sum = Adler()
  for batch in bytes[..whole_groups].chunks(batch_size) { sum = sum.then(of_groups(batch)) }

  var total = 0, weighted = 0
  for byte in bytes[whole_groups..] {
    total += byte
    weighted += total
  }

  sum.then(Adler(bytes.size - whole_groups, total, weighted))
}

const group_size = 64

// A lane of `within` gains less than 1 << 16 from a group, so no sum wraps in a batch.
const batch_size = group_size << 14

// A byte is weighted by its place `within` its own 32, and by 32 for each later row of them, which
// `earlier` counts.
simd fn of_groups(bytes: [u8]) -> Adler {
  require bytes.size % group_size == 0, bytes.size <= batch_size

  var totals = [u64(0); 4], earlier = [u64(0); 4], within = [i32(0); 8], at: Size = 0
  var weights = [i8(0); 32]
  for k in 0..32 { weights[k] = i8(32 - k) }
  while at + group_size <= bytes.size {
    var pairs = [i16(0); 16]
    for half in 0..2 {
      var row = [u8(0); 32]
      for k in 0..32 { row[k] = bytes[at + 32 * half + k] }
      sums = simd.sum_abs_diff_u8x32(row, [0; 32])
      products = simd.mul_add_pairs_u8x32(row, weights)
      for k in 0..4 { earlier[k] = earlier[k] +% totals[k] }
      for k in 0..4 { totals[k] = totals[k] +% sums[k] }
      for k in 0..16 { pairs[k] = pairs[k] +% products[k] }
    }

    for k in 0..8 {
      within[k] = within[k] +% (i32(pairs[2 * k]) + i32(pairs[2 * k + 1]))
    }

    at += group_size
  }

  Adler(bytes.size, Int(totals.sum()), 32 * Int(earlier.sum()) + within.sum(lane => Int(lane)))
}
