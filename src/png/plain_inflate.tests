// A plain reader of zlib streams, which takes one code at a time and keeps all of its output.
import cursor/low_bits { Reader }
import ./zlib { Corrupt, Range }

// A table that's indexed by the stream's next bits. Its size is a power of two, and an entry is
// `symbol * 16 + code size`, or 0 where no code starts with those bits.
type Decoder { entries: List<u16> }

type Block { literals: Decoder, distances: Decoder }

// The order in which a block gives the sizes of the codes that its other code sizes are sent in.
const size_symbols = [16, 17, 18, 0, 8, 7, 9, 6, 10, 5, 11, 4, 12, 3, 13, 2, 14, 1, 15]

const fixed_block = Block {
  literals: Decoder.of(zlib.fixed_code_sizes) else panic("the fixed codes are invalid"),
  distances: Decoder.of([u8(5); 32]) else panic("the fixed codes are invalid"),
}

// Fails unless the stream holds exactly `size` bytes. Memory is only taken as they arrive.
pub fn inflate(stream: [u8], size: Int) -> List<u8> fails Corrupt {
  header = stream.be16(0) else fail Corrupt {}
  is_deflate = (header >> 8) & 0x8f == 8
  needs_dictionary = header & 0x20 != 0
  if not is_deflate or needs_dictionary or header % 31 != 0 { fail Corrupt {} }

  var bits = low_bits.reader(stream[2..]), out = List<u8>()
  read_blocks(edit bits, edit out, size) catch _ { fail Corrupt {} }
  checksum = stream.be32(2 + bits.bytes_read().size)
  if out.size != size or checksum != adler32(out) { fail Corrupt {} }
  out
}

fn read_blocks(edit bits: Reader, edit out: List<u8>, limit: Int) {
  loop {
    is_last = bits.unsigned(1) == 1
    match bits.unsigned(2) {
      0 => read_stored(edit bits, edit out, limit)
      1 => read_symbols(edit bits, fixed_block, edit out, limit)
      2 => {
        block = read_block_header(edit bits)
        read_symbols(edit bits, block, edit out, limit)
      }
      else => fail Corrupt {}
    }

    if is_last { return }
  }
}

fn read_stored(edit bits: Reader, edit out: List<u8>, limit: Int) {
  _ = bits.align()
  size = bits.unsigned(16)
  if bits.unsigned(16) != 0xffff - size or size > limit - out.size { fail Corrupt {} }
  bits.skip(8 * size)
  out.extend(bits.bytes_read().last_items(size))
}

fn read_block_header(edit bits: Reader) -> Block {
  literal_count = bits.unsigned(5) + 257
  total = literal_count + bits.unsigned(5) + 1
  size_count = bits.unsigned(4) + 4

  var size_sizes = [u8(0); 19]
  for symbol in size_symbols[..size_count] { size_sizes[symbol] = u8(bits.unsigned(3)) }
  size_decoder = Decoder.of(size_sizes) else fail Corrupt {}

  var sizes = List<u8>()
  while sizes.size < total {
    symbol = size_decoder.read(edit bits)
    match symbol {
      16 => sizes.grow_by(3 + bits.unsigned(2), sizes.last() else fail Corrupt {})
      17 => sizes.grow_by(3 + bits.unsigned(3), 0)
      18 => sizes.grow_by(11 + bits.unsigned(7), 0)
      else => sizes.push(u8(symbol))
    }
  }

  if sizes.size > total { fail Corrupt {} }
  Block {
    literals: Decoder.of(sizes[..literal_count]) else fail Corrupt {},
    distances: Decoder.of(sizes[literal_count..]) else fail Corrupt {},
  }
}

fn read_symbols(edit bits: Reader, block: Block, edit out: List<u8>, limit: Int) {
  loop {
    symbol = block.literals.read(edit bits)
    if symbol == zlib.end_of_block { return }
    if symbol < zlib.end_of_block {
      if out.size >= limit { fail Corrupt {} }
      out.push(u8(symbol))
      continue
    }

    length = read_number(edit bits, zlib.lengths, symbol - zlib.first_length_symbol)
    distance_symbol = block.distances.read(edit bits)
    distance = read_number(edit bits, zlib.distances, distance_symbol)
    if distance > out.size or length > limit - out.size { fail Corrupt {} }
    repeat_earlier(edit out, distance, length)
  }
}

inline fn read_number(edit bits: Reader, ranges: [Range], symbol: Int) -> Int {
  range = ranges.get(symbol) else fail Corrupt {}
  range.base + bits.unsigned(range.extra_bits)
}

// The copy may overlap its own output, in which case the bytes that can be copied at once double.
inline fn repeat_earlier(edit out: List<u8>, distance: Int, length: Int) {
  from = out.size - distance
  var to = out.size
  out.grow_by(length, 0)
  while to < out.size {
    count = min(to - from, out.size - to)
    out.copy_items(from, to, count)
    to += count
  }
}

fn Decoder.of(sizes: [u8]) -> Decoder? {
  codes = try zlib.codes_for(sizes)
  var entries = List.filled(1 << (sizes.max() else 0), u16(0))
  for symbol, size in sizes {
    if size == 0 { continue }
    for at in Int(codes[symbol])..entries.size by 1 << size {
      entries[at] = u16(16 * symbol + size)
    }
  }

  Decoder { entries }
}

inline fn Decoder.read(self, edit bits: Reader) -> Int {
  entry = Int(@entries[bits.peek() & u64(@entries.size - 1)])
  if entry == 0 { fail Corrupt {} }
  bits.skip(entry % 16)
  entry / 16
}

pub fn adler32(bytes: [u8]) -> u32 {
  modulus: u64 = 65_521
  var low: u64 = 1, high: u64 = 0
  for chunk in bytes.chunks(1 << 16) {
    for byte in chunk {
      low += byte
      high += low
    }

    low %= modulus
    high %= modulus
  }

  u32((high << 16) | low)
}
