// Writes Exif data, laid out in the many ways that it can be.

// TIFF's types for whole numbers, and one for text.
pub table Format | code: Int | size: Int {
  byte           | 1         | 1
  text           | 2         | 1
  short          | 3         | 2
  long           | 4         | 4
  signed_byte    | 6         | 1
  signed_short   | 8         | 2
  signed_long    | 9         | 4
}

type Few = Int where 0 <= it <= 3
pub type Value = Int where 0 <= it <= 10

// It has `count` copies of its value. If it's `too_large`, the top bit of each is set.
pub data Field { format: Format = :short, count: Few = 1, value: Value, too_large: Bool = false }

// The picture's directory has some other fields, then its orientations, and then others again. The
// thumbnail's directory follows, and last come the values that don't fit in their entries.
pub data Exif {
  is_big_endian: Bool,
  has_jpeg_prefix: Bool,
  gap: Few,
  before: Field?,
  orientation: Field?,
  repeated: Field?,
  after: Field?,
  thumbnail: Field?,
}

// `turns_from` is how many of the bytes it takes to read that the picture is flipped or turned.
pub data Written { bytes: List<u8>, turns_from: Int? }

const orientation_tag = 0x0112

// Data that has just an orientation, as a camera would write it.
pub fn with_orientation(value: Value, is_big_endian: Bool = true) -> List<u8> {
  exif = Exif {
    is_big_endian,
    has_jpeg_prefix: false,
    gap: 0,
    before: none,
    orientation: Field { value },
    repeated: none,
    after: none,
    thumbnail: none,
  }

  exif.write().bytes
}

pub fn Exif.write(self) -> Written {
  own = present([
    (0x0111, @before),
    (orientation_tag, @orientation),
    (orientation_tag, @repeated),
    (0x1201, @after),
  ])
  thumbnail = present([(orientation_tag, @thumbnail)])
  thumbnail_start = 8 + @gap + 6 + 12 * own.size
  spill_start = thumbnail_start + 6 + 12 * thumbnail.size

  var bytes = copy (if @is_big_endian { "MM" } else { "II" }).bytes
  var spilled = List<u8>(), ends = List<Int>()
  bytes += @number(42, 2) + @number(8 + @gap, 4) + List.filled(@gap, u8(0))
  for (fields, next) in [(own, thumbnail_start), (thumbnail, 0)] {
    bytes += @number(fields.size, 2)
    for (tag, field) in fields {
      size = field.format.size
      one = @number(field.value + (Int(field.too_large) << (8 * size - 1)), size)
      var values = List.filled(field.count, one).join([])
      bytes += @number(tag, 2) + @number(field.format.code, 2) + @number(field.count, 4)
      start = if values.size > 4 { spill_start + spilled.size } else { bytes.size }
      if values.size > 4 { spilled += replace(edit values, @number(start, 4)) }
      values.grow_to(4, 0)
      bytes += values
      if next != 0 and tag == orientation_tag and field.turns() { ends.push(start + size) }
    }

    bytes += @number(next, 4)
  }

  prefix = if @has_jpeg_prefix { "Exif\0\0" } else { "" }
  Written {
    bytes: concat([prefix, bytes, spilled]),
    turns_from: ends.min().map(end => prefix.size + end),
  }
}

fn Field.turns(self) -> Bool {
  @format != :text and @count > 0 and not @too_large and @value is 2..=8
}

fn present(fields: [(Int, Field?)]) -> List<(Int, Field)> {
  fields.filter_map(((tag, field)) => field.map(found => (tag, found)))
}

fn Exif.number(self, value: Int, size: Int) -> List<u8> {
  bytes = List.filled_by(size, at => u8.wrap(value >> (8 * at)))
  if @is_big_endian { bytes.reversed() } else { bytes }
}
