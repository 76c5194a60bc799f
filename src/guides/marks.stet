// Turns a tile's marks into the bytes of a guide, which is where they're mirrored.
part proofs/marks

import ../picture/tile { Eight, Plane, tile_size }

// The high and low bits of a tile's marks, and of those in the row above it.
pub data Marks { high: Plane, low: Plane, high_above: u64, low_above: u64 }

pub const row_bytes = tile_size / 4
pub const tile_bytes = tile_size * row_bytes

// A vector has four of a tile's rows.
pub type FourRows = [u8; 64]

// The row above the tile is row -1.
pub spec fn Marks.at(self, x: Int, y: Int) -> Int {
  mark_at(@high.get(y) else @high_above, @low.get(y) else @low_above, x)
}

pub spec fn Marks.byte(self, y: Int, place: Int) -> u8 {
  mirrored_byte(@high.get(y) else @high_above, @low.get(y) else @low_above, place)
}

// One of the tile's bytes, in rows from the top, less the byte above it.
pub spec fn Marks.difference(self, at: Int) -> u8 {
  opaque
  @byte(at / row_bytes, at % row_bytes) -% @byte(at / row_bytes - 1, at % row_bytes)
}

// A plane's leftmost pixel is its lowest bit, and a PNG's is its highest. So writing a row out from
// its top bit down is what mirrors it.
pub spec fn mirrored_byte(high: u64, low: u64, place: Int) -> u8 {
  opaque
  x = tile_size - 1 - 4 * place
  byte_of(
    mark_at(high, low, x),
    mark_at(high, low, x - 1),
    mark_at(high, low, x - 2),
    mark_at(high, low, x - 3),
  )
}

pub spec fn mark_at(high: u64, low: u64, x: Int) -> Int {
  2 * Int(has_bit(high, x)) + Int(has_bit(low, x))
}

// The byte that has these four pixels of a PNG, from the left.
pub spec fn byte_of(a: Int, b: Int, c: Int, d: Int) -> u8 {
  u8.of(64 * a + 16 * b + 4 * c + d) else 0
}

pub inline fn Marks.has_deltas(self) -> Bool {
  claim result or every at in 0..tile_bytes { @difference(at) == 0 }

  var changed: u64 = 0
  for y in 0..tile_size {
    invariant changed != 0
      or every done in 0..y { @high[done] == @high_above and @low[done] == @low_above }

    changed |= (@high[y] ^ @high_above) | (@low[y] ^ @low_above)
  }

  changed != 0
}

// Returns four rows, of which the last is the one above the tile.
pub inline fn Marks.rows_above(self) -> FourRows {
  claim @ends_with(result, -1)

  var bytes = [u8(0); 64]
  bytes.store_be64(48, interleave(u32(@high_above >> 32), u32(@low_above >> 32)))
  bytes.store_be64(56, interleave(u32.wrap(@high_above), u32.wrap(@low_above)))
  prove every k in 48..64 { bytes[k] == mirrored_byte(@high_above, @low_above, k - 48) } by {
    halves_are_mirrored(@high_above, @low_above, k % 8)
  }

  bytes
}

pub spec fn Marks.ends_with(self, rows: FourRows, y: Int) -> Bool {
  every k in 48..64 { rows[k] == @byte(y, k - 48) }
}

pub spec fn Marks.has_rows(self, rows: FourRows, top: Int) -> Bool {
  every k in 0..64 { rows[k] == @byte(top + k / row_bytes, k % row_bytes) }
}

const spread_nibble: [u8; 16] = [0, 1, 4, 5, 16, 17, 20, 21, 64, 65, 68, 69, 80, 81, 84, 85]

pub inline fn Marks.eight_rows(self, eight: Eight) -> [FourRows; 2] {
  claim every half in 0..2 { @has_rows(result[half], 8 * eight + 4 * half) }

  (high, low) = (bytes_of(@high, eight), bytes_of(@low, eight))
  var first = [u8(0); 64], second = [u8(0); 64]
  for k in 0..64 { first[k] = join_nibbles(high[k] >> 4, low[k] >> 4) }
  for k in 0..64 { second[k] = join_nibbles(high[k] & 15, low[k] & 15) }
  prove every k in 0..64 {
    first[k] == @byte(8 * eight + k / 8, 2 * (k % 8))
      and second[k] == @byte(8 * eight + k / 8, 2 * (k % 8) + 1)
  } by {
    nibbles_are_mirrored(@high[8 * eight + k / 8], @low[8 * eight + k / 8], k % 8)
  }

  [alternate(first, second, 0), alternate(first, second, 32)]
}

// Returns each byte less the one above it, given the four rows before these.
pub inline fn differences_of(rows: FourRows, earlier: FourRows) -> FourRows {
  claim every k in 0..64 {
    result[k] == rows[k] -% if k < row_bytes { earlier[k + 48] } else { rows[k - row_bytes] }
  }

  var bytes = [u8(0); 64]
  for k in 0..64 {
    bytes[k] = rows[k] -% if k < row_bytes { earlier[(k + 48) % 64] } else { rows[(k + 48) % 64] }
  }

  bytes
}

inline fn bytes_of(plane: Plane, eight: Eight) -> [u8; 64] {
  claim every k in 0..64 { result[k] == byte_from_top(plane[8 * eight + k / 8], k % 8) }

  var bytes = [u8(0); 64]
  for y in 0..8 {
    proof bytes_go_from_the_top(plane[8 * eight + y])
    bytes.store_be64(8 * y, plane[8 * eight + y])
  }

  bytes
}

inline fn join_nibbles(high: u8, low: u8) -> u8 {
  require high < 16, low < 16

  (spread_nibble[high] <<% 1) | spread_nibble[low]
}

inline fn alternate(first: [u8; 64], second: [u8; 64], start: Size) -> FourRows {
  require start <= 32
  claim every k in 0..64 {
    result[k] == if k % 2 == 0 { first[start + k / 2] } else { second[start + k / 2] }
  }

  var bytes = [u8(0); 64]
  for k in 0..64 {
    bytes[k] = if k % 2 == 0 { first[start + k / 2] } else { second[start + k / 2] }
  }

  bytes
}

fn interleave(high: u32, low: u32) -> u64 { (spread(high) <<% 1) | spread(low) }

// Moves each bit k to bit 2k.
fn spread(bits: u32) -> u64 {
  claim every k in 0..32 {
    has_bit(result, 2 * k) == has_bit(bits, k) and not has_bit(result, 2 * k + 1)
  } by bits

  var word = u64(bits)
  word = (word | (word <<% 16)) & 0x0000_ffff_0000_ffff
  word = (word | (word <<% 8)) & 0x00ff_00ff_00ff_00ff
  word = (word | (word <<% 4)) & 0x0f0f_0f0f_0f0f_0f0f
  word = (word | (word <<% 2)) & 0x3333_3333_3333_3333
  (word | (word <<% 1)) & 0x5555_5555_5555_5555
}
