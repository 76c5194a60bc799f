// The codes that a guide is compressed with. They're worked out as the program is built.
//
// A guide has two bits for each pixel, and each row is stored as its difference from the row above.
// That's zero except where an edge has moved, so it's long runs of zeros between single bytes.
import cursor/low_bits { Writer }
import ./zlib { max_match }

// The first `size` bits of `value`.
pub data Bits { value: u64, size: BitCount }

// A word has room for this many, after what's left of an unfinished byte.
const max_write = 56

type BitCount = u8 where it <= max_write

// The longest run of zeros whose bits fit in one write with a byte's.
pub const max_zeros = 1 + 4 * max_match

pub const for_byte: List<Bits> = List.filled_by(256, byte => symbol_bits(byte))

pub const for_zeros: List<Bits> = List.filled_by(max_zeros + 1, count => zero_bits(count))

pub const block_end: Bits = symbol_bits(zlib.end_of_block)

pub const block_start: Writer = describe_codes()

const sizes: List<u8> =
  code_sizes(byte_weights() + [1] + zlib.lengths.map(range => weight_of(range)))

const codes: List<u16> = zlib.codes_for(sizes) else panic("the codes are invalid")

// Estimates how often each byte comes up. Where an edge has moved, a few pixels in a row have all
// changed by the same step. Every run of zeros starts with a plain zero.
fn byte_weights() -> List<Int> {
  var weights = List.filled(256, 1)
  for step in [-3, -2, -1, 1, 2, 3] {
    for first in 0..4 {
      for count in 1..=4 - first {
        ones = (0b01010101 >> (8 - 2 * count)) << (2 * first)
        weights[(step * ones) & 255] += (if step.abs() == 3 { 20 } else { 100 }) / (count * count)
      }
    }
  }

  weights[0] = 2400
  weights
}

// Short runs are likelier than long ones, but the longest match also stands for all longer runs.
fn weight_of(lengths: zlib.Range) -> Int {
  if lengths.base == max_match { 700 } else { (700 << lengths.extra_bits) / (lengths.base + 8) }
}

// Huffman's method: each time the two lightest groups are joined, their codes get a bit longer.
fn code_sizes(weights: [Int]) -> List<u8> {
  var groups: List<(Int, List<Int>)> =
    List.filled_by(weights.size, symbol => (weights[symbol], [symbol]))
  var depths = List.filled(weights.size, u8(0))
  for _ in 1..weights.size {
    groups.sort_by(group => group.0)
    both = (groups[0].0 + groups[1].0, groups[0].1 + groups[1].1)
    for symbol in both.1 { depths[symbol] += 1 }
    groups.replace_range(0, 2, [both])
  }

  depths
}

// Returns the header of a block that isn't the last. It has two distance codes of one bit, since
// some readers refuse a lone one, and it gives each code's size in four bits.
fn describe_codes() -> Writer {
  var bits = Writer.new()
  bits.put(0b100, 3)
  bits.put(sizes.size - 257, 5)
  bits.put(2 - 1, 5)
  bits.put(zlib.size_symbols.size - 4, 4)
  for symbol in zlib.size_symbols {
    bits.put(if symbol < 16 { 4 } else { 0 }, 3)
  }

  for size in sizes + [1, 1] { bits.put(size.reverse_bits() >> 4, 4) }
  bits
}

// A run is one zero, and then matches at a distance of 1, whose code is a 0 bit.
fn zero_bits(count: Int) -> Bits {
  var bits = bits_of(0, 0), done = 0
  while done < count {
    length = min(count - done, max_match)
    if done == 0 or length < zlib.lengths[0].base {
      bits = joined(bits, symbol_bits(0))
      done += 1
      continue
    }

    at = zlib.lengths.partition_point(range => range.base <= length) - 1
    bits = joined(bits, symbol_bits(zlib.first_length_symbol + at))
    bits = joined(bits, bits_of(length - zlib.lengths[at].base, zlib.lengths[at].extra_bits + 1))
    done += length
  }

  bits
}

fn symbol_bits(symbol: Int) -> Bits { bits_of(codes[symbol], sizes[symbol]) }

fn bits_of(value: Int, size: Int) -> Bits { Bits { value: u64(value), size: u8(size) } }

pub inline fn joined(first: Bits, second: Bits) -> Bits {
  Bits { value: first.value | (second.value <<% first.size), size: first.size + second.size }
}
