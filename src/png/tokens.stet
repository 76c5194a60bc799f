// Reads a zlib stream as tokens, each of which is a literal byte or a match with earlier bytes.
import cursor/low_bits
import ./adler { Adler }
import ./huffman { Code, Decoder, meaning }
import ./zlib { Corrupt, max_match }

// The low half is how many bytes it stands for. If that's 1, the high half is the byte itself, and
// otherwise it's how far back they're copied from.
pub type Token = u32

pub inline fn length_of(token: Token) -> Int { Int(token & 0xffff) }

pub inline fn source_of(token: Token) -> Int { Int(token >> 16) }

inline fn token_of(length: u16, source: u16) -> Token { (u32(source) <<% 16) | u32(length) }

// A block's first kind of code gives a match's length, or this plus a literal or the block's end.
const literal = 1024

const symbol_meanings: List<Code> = List.filled_by(
  zlib.first_length_symbol,
  symbol => meaning(literal + symbol),
) + zlib.lengths.map(range => meaning(range.base, range.extra_bits))

const distance_meanings: List<Code> =
  zlib.distances.map(range => meaning(range.base, range.extra_bits))

const size_meanings: List<Code> = List.filled_by(19, symbol => meaning(symbol))

type Codes { symbols: Decoder, distances: Decoder }

const fixed_codes =
  Codes.of(zlib.fixed_code_sizes, [u8(5); 32]) else panic("the fixed codes are invalid")

// A stored block has this many bytes left.
type Block = ended | stored(Int) | coded(Box<Codes>)

// It counts bits.
type Position = Int where 0 <= it <= 1 << 60

type Input { stream: List<u8>, position: Position }

// The last `ahead` bytes of the tokens so far haven't been asked for yet. `last_count` is how many
// the last read gave, which is a good guess at the next.
pub type Scanner {
  input: Input,
  block: Block = :ended,
  is_last_block: Bool = false,
  ahead: Int = 0,
  last_count: Size = 0,
}

// Fails at once if the stream is too short to hold `size` bytes, so that a caller can then take
// memory by that size. A match takes at least two bits.
pub fn Scanner.new(take stream: List<u8>, size: Int) -> Scanner fails Corrupt {
  header = stream.be16(0) else fail Corrupt {}
  is_deflate = (header >> 8) & 0x8f == 8
  needs_dictionary = header & 0x20 != 0
  if not is_deflate or needs_dictionary or header % 31 != 0 { fail Corrupt {} }
  if size / (4 * max_match) > stream.size { fail Corrupt {} }
  Scanner { input: Input { stream, position: 16 } }
}

// Replaces `tokens` with those for the next `count` bytes. The last may run on past them.
pub fn Scanner.read(edit self, count: Int, edit tokens: List<Token>) fails Corrupt {
  tokens.clear()
  tokens.reserve(min(count, @last_count + @last_count / 4))
  var wanted = count - @ahead
  while wanted > 0 { @advance(edit tokens, edit wanted) }
  (@ahead, @last_count) = (-wanted, tokens.size)
}

// Fails unless the stream ends here, and `sum` is the right one for all that was read.
pub fn Scanner.finish(take self, sum: Adler) fails Corrupt {
  var extra = List<Token>(), wanted = 1
  while extra.is_empty() and not (@is_last_block and @block is :ended) {
    @advance(edit extra, edit wanted)
  }

  checksum = @input.stream.be32(@input.position.ceil_div(8))
  if @ahead > 0 or not extra.is_empty() or checksum != sum.checksum() { fail Corrupt {} }
}

// Starts a block, or reads on until it ends or no more bytes are wanted.
fn Scanner.advance(edit self, edit tokens: List<Token>, edit wanted: Int) {
  match @block {
    :ended => {
      if @is_last_block { fail Corrupt {} }
      @is_last_block = @input.unsigned(1) == 1
      @block = @input.block()
    }
    :stored(left) => {
      count = min(left, wanted)
      @input.skip(8 * count)
      for byte in @input.stream[..@input.position / 8].last_items(count) {
        tokens.push(token_of(1, byte))
      }

      wanted -= count
      @block = if count == left { :ended } else { :stored(left - count) }
    }
    :coded(codes) => if @input.read_coded(codes.value, edit tokens, edit wanted) { @block = :ended }
  }
}

fn Input.unsigned(edit self, size: Int) -> Int {
  bits = low_bits.peek_at(@stream, @position)
  @skip(size)
  Int(bits & ((u64(1) << size) - 1))
}

fn Input.number(edit self, decoder: Decoder) -> Int {
  bits = low_bits.peek_at(@stream, @position)
  code = decoder.find(bits)
  @skip(code.size)
  number = code.number(bits)
  if number == huffman.invalid { fail Corrupt {} }
  number
}

fn Input.skip(edit self, size: Int) {
  if size > 8 * @stream.size - @position { fail Corrupt {} }
  @position += size
}

fn Input.block(edit self) -> Block {
  match @unsigned(2) {
    0 => {
      @position = @position.round_up(8)
      size = @unsigned(16)
      if @unsigned(16) != 0xffff - size { fail Corrupt {} }
      :stored(size)
    }
    1 => :coded(Box.of(fixed_codes))
    2 => :coded(Box.of(@codes()))
    else => fail Corrupt {}
  }
}

fn Input.codes(edit self) -> Codes {
  symbol_count = @unsigned(5) + 257
  total = symbol_count + @unsigned(5) + 1
  size_count = @unsigned(4) + 4

  var size_sizes = [u8(0); 19]
  for symbol in zlib.size_symbols[..size_count] { size_sizes[symbol] = u8(@unsigned(3)) }
  size_decoder = Decoder.of(size_sizes, size_meanings) else fail Corrupt {}

  var sizes = List<u8>()
  while sizes.size < total {
    symbol = @number(size_decoder)
    match symbol {
      16 => sizes.grow_by(3 + @unsigned(2), sizes.last() else fail Corrupt {})
      17 => sizes.grow_by(3 + @unsigned(3), 0)
      18 => sizes.grow_by(11 + @unsigned(7), 0)
      else => sizes.push(u8(symbol))
    }
  }

  if sizes.size > total { fail Corrupt {} }
  Codes.of(sizes[..symbol_count], sizes[symbol_count..]) else fail Corrupt {}
}

fn Codes.of(symbol_sizes: [u8], distance_sizes: [u8]) -> Codes? {
  Codes {
    symbols: try Decoder.of(symbol_sizes, symbol_meanings),
    distances: try Decoder.of(distance_sizes, distance_meanings),
  }
}

// Returns whether it came to the end of the block.
fn Input.read_coded(edit self, codes: Codes, edit tokens: List<Token>, edit wanted: Int) -> Bool {
  loop {
    (@position, wanted) = read_usual_tokens(@stream, @position, codes, edit tokens, wanted)
    if wanted <= 0 { return false }

    number = @number(codes.symbols)
    if number == literal + zlib.end_of_block { return true }
    token = if number >= literal {
      token_of(1, u16(number - literal))
    } else {
      token_of(u16(number), u16(@number(codes.distances)))
    }

    tokens.push(token)
    wanted -= length_of(token)
  }
}

// Leaves to its caller a long code, a mistake, the end of the block and the stream's last bytes.
// Returns the position that it got to, and how many bytes are still wanted.
simd fn read_usual_tokens(
  stream: [u8],
  start: Position,
  codes: Codes,
  edit tokens: List<Token>,
  wanted: Int,
) -> (Position, Int) {
  var position = start, left = wanted
  var symbol = codes.symbols.find_short(low_bits.peek_at(stream, position))
  while left > 0 and (position >> 3) + 8 <= stream.size {
    var bits = stream.load_le64(position >> 3) >> (position & 7)
    number = symbol.number(bits)
    bits >>= symbol.size
    if number <= max_match {
      code = codes.distances.find_short(bits)
      distance = code.number(bits)
      if distance > zlib.max_distance { break }
      bits >>= code.size
      position = position + symbol.size + code.size
      tokens.push(token_of(u16(number), u16(distance)))
      left -= number
    } else if literal <= number < literal + zlib.end_of_block {
      position += symbol.size
      tokens.push(token_of(1, u16(number - literal)))
      left -= 1
    } else {
      break
    }

    // A token has taken at most 38 of the 57 bits, so the next code needn't wait for another load.
    symbol = codes.symbols.find_short(bits)
  }

  (position, left)
}
