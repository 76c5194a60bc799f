// Looks for a picture's orientation in its Exif data.
//
// That's laid out as a TIFF file: a header points to the picture's directory, which is a list of
// tagged entries. A thumbnail has a directory of its own, which is never read here.
import cursor { ByteOrder }

const orientation_tag = 0x0112
const entry_size = 12

// Every offset counts from the start of `bytes`.
data Tiff { bytes: [u8], order: ByteOrder }

// Whether a viewer that obeys the data would flip or turn the picture. Some viewers read whatever
// they can, so damage only hides an orientation that it reaches.
pub fn flips_or_turns(exif: [u8]) -> Bool {
  tiff = Tiff.open(exif) else return false
  directory = tiff.number(4, 4) else return false
  count = tiff.number(directory, 2) else return false
  for index in 0..count {
    entry = directory + 2 + entry_size * index
    tag = tiff.number(entry, 2) else break
    if tag == orientation_tag and tiff.first_value(entry) is some(2..=8) { return true }
  }

  false
}

fn Tiff.open(exif: [u8]) -> Tiff? {
  // Some programs leave in the label that the data has in a JPEG.
  bytes = exif.strip_prefix("Exif\0\0") else exif
  if bytes.starts_with("MM\0*") { return Tiff { bytes, order: :big } }
  if bytes.starts_with("II*\0") { return Tiff { bytes, order: :little } }
  none
}

// An entry has a tag, a type and a count, and then its values if they fit in four bytes, or else
// their offset.
fn Tiff.first_value(self, entry: Int) -> Int? {
  size = try integer_size(try @number(entry + 2, 2))
  count = try @number(entry + 4, 4)
  if count == 0 { return none }
  @number(if size * count <= 4 { entry + 8 } else { try @number(entry + 8, 4) }, size)
}

// An orientation should have type 3, but some viewers obey any integer, signed or not.
table integer_size(type_code: Int) -> Int? {
  1 or 6 => 1
  3 or 8 => 2
  4 or 9 => 4
  else   => none
}

fn Tiff.number(self, at: Int, size: Int) -> Int? {
  digits = try @bytes.slice(at, at + size)
  var value = 0
  for place in 0..size {
    value = 256 * value + digits[if @order == :big { place } else { size - 1 - place }]
  }

  value
}
