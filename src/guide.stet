// Draws a stage as the carver sees it on the block, which is the mirror image of the print.
import ./picture { Plane, Shape }
import ./png/encode { encode }
import ./stages { Stage }

// A mark's position is its index in the palette. Its high bit says that the pixel stays raised, and
// its low bit that it needs attention. The colors differ in lightness too, for a gray copy.
pub table Mark | rgb: u32 | color: Str | meaning: Str {
  gone         | 0xffffff | "white"    | "already carved away"
  carve        | 0xffa542 | "orange"   | "carve this away now"
  keep         | 0x26262b | "black"    | "leave raised"
  fragile      | 0x1f7cff | "blue"     | "leave raised, and take care: it's thinner than will hold"
}

// Returns a PNG file.
pub fn draw(shape: Shape, stage: Stage, fragile: Plane, resolution: [u8]?) -> List<u8> {
  row_words = shape.row_words()
  var rows = List<u8>()
  for y in 0..shape.height {
    (start, end) = (y * row_words, (y + 1) * row_words)
    add_row(
      edit rows,
      shape.width,
      stage.raised[start..end],
      stage.carve[start..end],
      fragile[start..end],
    )
  }

  encode(shape, 2, Mark.all.map(mark => mark.rgb), resolution, rows)
}

// A plane's leftmost pixel is its lowest bit, and a PNG's is its highest. So writing a row out from
// its top bit down is what mirrors it.
fn add_row(edit rows: List<u8>, width: Int, raised: [u64], carve: [u64], fragile: [u64]) {
  row_end = rows.size + width.ceil_div(4)
  for done in 0..width by 32 {
    end = width - done
    high = bits_before(raised, end)
    low = bits_before(carve, end) | bits_before(fragile, end)
    rows.put_be64((spread(high) << 1) | spread(low))
  }

  rows.truncate(row_end)
}

// Returns the 32 bits of `row` that come before bit `end`. Those from before its start are 0.
fn bits_before(row: [u64], end: Int) -> u32 {
  bits = end % 64
  near = if bits == 0 { 0 } else { row[end / 64] <<% (64 - bits) }
  far = if end < 64 { 0 } else { row[end / 64 - 1] >> bits }
  u32((near | far) >> 32)
}

// Moves each bit k to bit 2k.
fn spread(bits: u32) -> u64 {
  claim every k in 0..32 {
    has_bit(result, 2 * k) == has_bit(bits, k) and not has_bit(result, 2 * k + 1)
  } by bits

  var word = u64(bits)
  word = (word | (word <<% 16)) & 0x0000_ffff_0000_ffff
  word = (word | (word <<% 8)) & 0x00ff_00ff_00ff_00ff
  word = (word | (word <<% 4)) & 0x0f0f_0f0f_0f0f_0f0f
  word = (word | (word <<% 2)) & 0x3333_3333_3333_3333
  (word | (word <<% 1)) & 0x5555_5555_5555_5555
}
