// Turns a zlib stream's tokens into its bytes, a piece at a time.
import cpu/simd512
import ./tokens { Token, length_of, source_of }
import ./zlib { Corrupt }

// A match is copied in whole vectors, which may write this many bytes.
const max_copy = 320

// `recent` has the bytes that a match can still refer to. The last `ahead` of them are the end of a
// match that ran on past the last piece.
pub type Window { recent: List<u8>, ahead: Int }

pub fn Window.new() -> Window { Window { recent: [], ahead: 0 } }

// Puts the next `count` bytes in `buffer`, and returns where they start. The rest of it is scratch
// space, so it's quickest to pass one that has been used before.
pub fn Window.expand(edit self, tokens: [Token], count: Int, edit buffer: List<u8>) -> Int {
  start = @recent.size - @ahead
  end = start + count
  buffer.grow_to(zlib.max_distance + count + max_copy, 0)
  buffer[..@recent.size].copy_from(@recent)
  filled = write_tokens(tokens, edit buffer, @recent.size) else fail Corrupt {}

  @recent.clear()
  @recent.extend(buffer[max(end - zlib.max_distance, 0)..filled])
  @ahead = filled - end
  start
}

// Returns where their bytes end, or none if a match is from before the stream began.
simd fn write_tokens(tokens: [Token], edit out: [u8], start: Size) -> Int? {
  simd512.enable()
  var at = start
  for token in tokens {
    (length, source) = (length_of(token), source_of(token))
    if length == 1 {
      out[at] = u8(source)
    } else if source > at {
      return none
    } else {
      copy_match(edit out, at, source, length)
    }

    at += length
  }

  at
}

inline fn copy_match(edit out: [u8], at: Size, distance: Int, length: Int) {
  require 0 <= distance <= at, at + max_copy <= out.size

  if distance == 1 {
    row = [out[at - 1]; 64]
    each_vector(at, length, to => {
      for k in 0..64 { out[to + k] = row[k] }
    })
  } else if distance >= min(length, 64) {
    each_vector(at, length, to => {
      var row = [u8(0); 64]
      for k in 0..64 { row[k] = out[to - distance + k] }
      for k in 0..64 { out[to + k] = row[k] }
    })
  } else {
    repeat_pattern(edit out[at - distance..at + length], distance)
  }
}

// A flat picture's matches are long, and it's quicker to copy too much than to branch on how long.
inline fn each_vector(at: Size, length: Int, visit: fn(Size)) {
  visit(at)
  visit(at + 64)
  if length > 128 {
    visit(at + 128)
    visit(at + 192)
    visit(at + 256)
  }
}

// Fills `bytes` with copies of its first `period`. The bytes that can be copied at once double.
fn repeat_pattern(edit bytes: [u8], period: Int) {
  require period > 0

  var filled = period
  while filled < bytes.size {
    count = min(filled, bytes.size - filled)
    bytes.copy_items(0, filled, count)
    filled += count
  }
}
