// Looks up the codes of a zlib stream.
import ./zlib { max_code_size }

// A code stands for `base`, plus a number in the extra bits that follow it. `size` counts those
// too.
pub data Code { size: BitCount, code_size: BitCount, base: u16 }

type BitCount = u8 where it < 32

// The number for bits that aren't a code, or are the code of a symbol that means nothing.
pub const invalid = 0xffff

// Returns what a symbol stands for, as a code that has no bits of its own yet.
pub fn meaning(base: Int, extra_bits: Int = 0) -> Code {
  Code { size: u8(extra_bits), code_size: 0, base: u16(base) }
}

// `bits` starts with this code.
pub inline fn Code.number(self, bits: u64) -> Int {
  Int(@base) + ((u32.wrap(bits) & ((u32(1) << @size) - 1)) >> @code_size)
}

const table_bits = 10

// `short` is indexed by the stream's next bits, and is invalid where their code is longer than
// that. `sorted` has every code in order, and `counts` the number of each size.
pub type Decoder {
  short: [Code; 1 << table_bits],
  sorted: List<Code>,
  counts: [Int; max_code_size + 1],
}

// A size of 0 means that the symbol isn't used. Returns none if the sizes ask for more codes than
// there are.
pub fn Decoder.of(sizes: [u8], meanings: [Code]) -> Decoder? {
  codes = try zlib.codes_for(sizes)
  var decoder = Decoder {
    short: [meaning(invalid); 1 << table_bits],
    sorted: [],
    counts: [0; max_code_size + 1],
  }

  for symbol, size in sizes {
    if size == 0 { continue }
    bare = meanings.get(symbol) else meaning(invalid)
    code = Code { size: bare.size + size, code_size: size, base: bare.base }
    decoder.sorted.push(code)
    decoder.counts[size] += 1
    if size > table_bits { continue }
    for at in Int(codes[symbol])..1 << table_bits by 1 << size { decoder.short[at] = code }
  }

  decoder.sorted.sort_by_int(code => code.code_size)
  decoder
}

// Returns the code in the lowest of `bits`.
pub inline fn Decoder.find(self, bits: u64) -> Code {
  code = @find_short(bits)
  if code.size != 0 { code } else { @find_long(bits) }
}

// The same, but it's invalid unless the code is short, as nearly all that are sent are.
pub inline fn Decoder.find_short(self, bits: u64) -> Code { @short[bits & ((1 << table_bits) - 1)] }

// The codes of each size are consecutive numbers, so it counts past the shorter ones.
fn Decoder.find_long(self, bits: u64) -> Code {
  var place = 0, shorter = 0
  for size in 1..=max_code_size {
    place = 2 * place + Int((bits >> (size - 1)) & 1)
    if place < @counts[size] { return @sorted[shorter + place] }
    place -= @counts[size]
    shorter += @counts[size]
  }

  meaning(invalid)
}
