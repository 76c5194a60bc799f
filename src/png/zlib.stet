// What the reader and the writer of zlib streams share (RFC 1950 and RFC 1951).

pub data Corrupt {}

pub const end_of_block = 256
pub const first_length_symbol = 257
pub const max_match = 258
pub const max_distance = 32_768

// A symbol stands for `base`, plus a number that follows it in `extra_bits` bits.
pub data Range { base: Int, extra_bits: Int }

// The last symbol breaks the pattern, to give the longest match a short code.
pub const lengths: List<Range> =
  ranges(28, first: 3, per_width: 4) + [Range { base: 258, extra_bits: 0 }]

pub const distances: List<Range> = ranges(30, first: 1, per_width: 2)

// The size in bits of each literal's and length's code, in a block that uses the fixed codes.
pub const fixed_code_sizes: List<u8> = List.filled_by(288, symbol => fixed_code_size(symbol))

pub const max_code_size = 15

// The order in which a block gives the sizes of the codes that its other code sizes are sent in.
pub const size_symbols = [16, 17, 18, 0, 8, 7, 9, 6, 10, 5, 11, 4, 12, 3, 13, 2, 14, 1, 15]

// Returns each symbol's Huffman code, with its first bit lowest, as it's sent. A size of 0 means
// that the symbol isn't used. Returns none if the sizes ask for more codes than there are.
pub fn codes_for(sizes: [u8]) -> List<u16>? {
  var codes = List.filled(sizes.size, u16(0)), next = 0
  for size in 1..=max_code_size {
    next *= 2
    for symbol, own_size in sizes {
      if own_size != size { continue }
      if next >= 1 << size { return none }
      codes[symbol] = u16(next).reverse_bits() >> (16 - size)
      next += 1
    }
  }

  codes
}

// Two groups of symbols have no extra bits, and each later group has one more than the last.
fn ranges(count: Int, first: Int, per_width: Int) -> List<Range> {
  var all = List<Range>(), base = first
  for symbol in 0..count {
    extra_bits = max(symbol / per_width - 1, 0)
    all.push(Range { base, extra_bits })
    base += 1 << extra_bits
  }

  all
}

table fixed_code_size(symbol: Int) -> u8 {
  144..=255 => 9
  256..=279 => 7
  else      => 8
}
