// Finds the bytes of a band's guides that differ from those above them, a tile at a time, and then
// writes them a row at a time.
import masks
import cpu/filters
import cpu/simd512
import ./png/sparse { Change, StripWriter, change_at }
import ./tile { Plane, tile_size }

// The high and low bits of a tile's marks, and of those in the row above it.
pub data Marks { high: Plane, low: Plane, high_above: u64, low_above: u64 }

const row_bytes = tile_size / 4
const tile_bytes = tile_size * row_bytes

// One tile's changes are from `start` up to `end`, and it begins at this place in a guide's row.
pub type Span { start: Size, end: Size, first_place: u32 }

// The three lists of bytes have each change's row and place in its tile, and its difference.
// Several guides often show a tile in the same way, and then `spans` has the same one for each.
pub type Changes {
  spans: List<List<Span>>,
  count: Size = 0,
  rows: List<u8> = [],
  places: List<u8> = [],
  differences: List<u8> = [],
  by_row: List<Change> = [],
  bytes: [u8; 64 + tile_bytes] = [0; 64 + tile_bytes],
}

pub fn Changes.new(guide_count: Size) -> Changes { Changes { spans: List.filled(guide_count, []) } }

// Adds the next tile to each guide from `first` up to `end`. It has `tiles_before` to its left in a
// guide, and those that haven't been added have no changes.
pub simd fn Changes.add(edit self, marks: Marks, tiles_before: Size, first: Size, end: Size) {
  simd512.enable()
  if @rows.size < @count + tile_bytes + 64 {
    @rows.grow_by(8 * tile_bytes, 0)
    @places.grow_by(8 * tile_bytes, 0)
    @differences.grow_by(8 * tile_bytes, 0)
  }

  @bytes.store_be64(48, interleave(u32(marks.high_above >> 32), u32(marks.low_above >> 32)))
  @bytes.store_be64(56, interleave(u32.wrap(marks.high_above), u32.wrap(marks.low_above)))
  mirror(marks, edit @bytes)

  edit rows = @rows[@count..@count + tile_bytes + 64]
  edit places = @places[@count..@count + tile_bytes + 64]
  edit differences = @differences[@count..@count + tile_bytes + 64]
  var row = [u8(0); 64], place = [u8(0); 64], found = 0
  for k in 0..64 { (row[k], place[k]) = (u8(k / row_bytes), u8(k % row_bytes)) }
  for at in 0..tile_bytes / 64 {
    var difference = [u8(0); 64]
    for k in 0..64 {
      difference[k] = @bytes[64 * at + 64 + k] -% @bytes[64 * at + 48 + k]
    }

    changed = masks.bitmask_x64(k => difference[k] != 0)
    _ = filters.append_selected_u8(row, changed, edit rows, found)
    _ = filters.append_selected_u8(place, changed, edit places, found)
    found = filters.append_selected_u8(difference, changed, edit differences, found)
    for k in 0..64 { row[k] = row[k] +% 4 }
  }

  if found == 0 { return }
  span = Span { start: @count, end: @count + found, first_place: u32(row_bytes * tiles_before) }
  for edit guide in @spans[first..end] { guide.push(span) }
  @count += found
}

const spread_nibble: [u8; 16] = [0, 1, 4, 5, 16, 17, 20, 21, 64, 65, 68, 69, 80, 81, 84, 85]

// A plane's leftmost pixel is its lowest bit, and a PNG's is its highest. So writing a row out from
// its top bit down is what mirrors it.
inline fn mirror(marks: Marks, edit bytes: [u8; 64 + tile_bytes]) {
  for eight in 0..8 {
    var high = [u8(0); 64], low = [u8(0); 64], first = [u8(0); 64], second = [u8(0); 64]
    for k in 0..8 { high.store_be64(8 * k, marks.high[8 * eight + k]) }
    for k in 0..8 { low.store_be64(8 * k, marks.low[8 * eight + k]) }
    for k in 0..64 {
      first[k] = (spread_nibble[high[k] >> 4] <<% 1) | spread_nibble[low[k] >> 4]
    }

    for k in 0..64 {
      second[k] = (spread_nibble[high[k] & 15] <<% 1) | spread_nibble[low[k] & 15]
    }

    for half in 0..2 {
      var row = [u8(0); 64]
      for k in 0..64 {
        row[k] = if k % 2 == 0 { first[32 * half + k / 2] } else { second[32 * half + k / 2] }
      }

      for k in 0..64 { bytes[64 + 128 * eight + 64 * half + k] = row[k] }
    }
  }
}

fn interleave(high: u32, low: u32) -> u64 { (spread(high) <<% 1) | spread(low) }

// Adds this many rows to each guide's writer, and starts a new band.
pub simd fn Changes.write(edit self, row_count: Int, edit writers: [StripWriter]) {
  for guide, edit writer in writers {
    // An odd number of cache lines keeps the rows from evicting each other.
    stride = row_bytes * @spans[guide].size + 8
    @by_row.grow_to(tile_size * stride, 0)
    var ends = [0; tile_size]
    for y in 0..tile_size { ends[y] = y * stride }

    edit by_row = @by_row[..]
    for span in @spans[guide] {
      (places, differences) = (@places[span.start..span.end], @differences[span.start..span.end])
      for at, y in @rows[span.start..span.end] {
        by_row[ends[y]] = change_at(Int(span.first_place) + places[at], differences[at])
        ends[y] += 1
      }
    }

    for y in 0..row_count { writer.add_row(by_row[y * stride..ends[y]]) }
    @spans[guide].clear()
  }

  @count = 0
}

// Moves each bit k to bit 2k.
fn spread(bits: u32) -> u64 {
  claim every k in 0..32 {
    has_bit(result, 2 * k) == has_bit(bits, k) and not has_bit(result, 2 * k + 1)
  } by bits

  var word = u64(bits)
  word = (word | (word <<% 16)) & 0x0000_ffff_0000_ffff
  word = (word | (word <<% 8)) & 0x00ff_00ff_00ff_00ff
  word = (word | (word <<% 4)) & 0x0f0f_0f0f_0f0f_0f0f
  word = (word | (word <<% 2)) & 0x3333_3333_3333_3333
  (word | (word <<% 1)) & 0x5555_5555_5555_5555
}
