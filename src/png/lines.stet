// A PNG stores each row as a line, which is a byte that names a filter and then the filtered
// pixels.
import masks
import ./chunks { Depth }
import ./zlib { Corrupt }

pub fn line_size(width: Int, depth: Depth) -> Int { 1 + (width * depth).ceil_div(8) }

// Undoes each line's filter. `above` is the row before the first, and is left as the last.
pub fn unfilter(edit lines: [u8], edit above: [u8]) fails Corrupt {
  size = above.size + 1
  unfilter_row(lines[0], above, edit lines[1..size])
  for start in size..lines.size by size {
    unfilter_row(
      lines[start],
      lines[start - above.size..start],
      edit lines[start + 1..start + size],
    )
  }

  above.copy_from(lines.last_items(above.size))
}

// Each byte is stored as its difference from a guess, which the filter makes from its neighbors.
simd fn unfilter_row(filter: u8, above: [u8], edit row: [u8]) {
  require above.size == row.size

  match filter {
    0 => {}
    1 => add_guesses(above, edit row, (left, _, _) => left)
    2 => for at in 0..row.size { row[at] = row[at] +% above[at] }
    3 => add_guesses(above, edit row, (left, up, _) => u8((Int(left) + up) / 2))
    4 => add_guesses(above, edit row, (left, up, corner) => paeth(left, up, corner))
    else => fail Corrupt {}
  }
}

inline fn add_guesses(above: [u8], edit row: [u8], guess: fn(u8, u8, u8) -> u8) {
  require above.size == row.size

  var left: u8 = 0, corner: u8 = 0, at: Size = 0
  while at < row.size {
    // Inside a flat shape, the same guess is right for many bytes in a row.
    if at + 16 <= row.size
        and masks.bitmask_x16(k => row[at + k] | (above[at + k] ^ corner) != 0) == 0
        and guess(left, corner, corner) == left {
      row[at..at + 16].fill(left)
      at += 16
      continue
    }

    end = min(at + 16, row.size)
    for x in at..end {
      (left, corner) = (row[x] +% guess(left, above[x], corner), above[x])
      row[x] = left
    }

    at = end
  }
}

// Returns the neighbor that's nearest to left + above - corner.
inline fn paeth(left: u8, above: u8, corner: u8) -> u8 {
  if above == corner { return left }

  estimate = Int(left) + above - corner
  from_left = (estimate - left).abs()
  from_above = (estimate - above).abs()
  from_corner = (estimate - corner).abs()
  if from_left <= min(from_above, from_corner) { return left }
  if from_above <= from_corner { above } else { corner }
}

// Gives each pixel a byte of its own. A packed byte's first pixel is in its top bits.
pub simd fn widen(packed: [u8], depth: Depth, edit pixels: List<u8>) {
  pixels.grow_to(packed.size * (8 / depth), 0)
  match depth {
    1 => split_bytes<8>(packed, edit pixels)
    2 => split_bytes<4>(packed, edit pixels)
    4 => split_bytes<2>(packed, edit pixels)
    else => split_bytes<1>(packed, edit pixels)
  }
}

inline fn split_bytes<n>(packed: [u8], edit pixels: [u8]) {
  require n * packed.size <= pixels.size

  for at in 0..packed.size {
    for k in 0..n {
      pixels[n * at + k] = (packed[at] <<% (8 / n * k)) >> (8 - 8 / n)
    }
  }
}
