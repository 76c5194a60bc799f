// A picture as bit planes, with one plane for each ink.
import masks
import parallel
import ./ink_set { Ink }

// A PNG's width and height are in this range.
pub type Side = Int where 1 <= it < 1 << 31

pub data Shape { width: Side, height: Side }

// A plane has a bit for each pixel, in rows from the top. Column x is bit x % 64 of its row's word
// x / 64. Each row ends with at least one spare bit, which is always 0. So a whole plane can be
// shifted as one long number, and no ridge runs on from one row into the next.
pub type Plane = List<u64>

pub fn Shape.row_words(self) -> Size { @width / 64 + 1 }

pub fn Shape.words(self) -> Size { @row_words() * @height }

// Returns a plane that has every pixel.
pub fn Shape.whole(self) -> Plane {
  var plane = List.filled(@words(), u64.max_value())
  for row in 1..=@height {
    plane[row * @row_words() - 1] = (u64(1) << (@width % 64)) - 1
  }

  plane
}

// `planes[ink]` has the pixels that should end up in that ink. The rest are bare paper.
pub type Picture { pub readonly shape: Shape, pub readonly planes: List<Plane> }

// `pixels` has a byte for each pixel, in rows from the top. It's the pixel's ink, or any higher
// number for paper.
pub fn Picture.pack(shape: Shape, pixels: [u8], ink_count: Int) -> Picture {
  require pixels.size == shape.width * shape.height, 0 <= ink_count <= 256

  Picture { shape, planes: parallel.filled_by(ink_count, ink => plane_of(shape, pixels, Ink(ink))) }
}

// Returns the pixels that have any of these inks.
pub fn Picture.pixels_of(self, inks: [Ink]) -> Plane {
  var union = List.filled(@shape.words(), u64(0))
  for ink in inks { add_plane(edit union, @planes[ink]) }
  union
}

pub fn difference(plane: [u64], removed: [u64]) -> Plane {
  require plane.size == removed.size

  List.filled_by(plane.size, at => plane[at] & ~removed[at])
}

pub simd fn count_pixels(words: [u64]) -> Int {
  var count = 0
  for word in words { count += word.count_ones() }
  count
}

simd fn add_plane(edit union: [u64], plane: [u64]) {
  require plane.size == union.size

  for at in 0..union.size { union[at] |= plane[at] }
}

simd fn plane_of(shape: Shape, pixels: [u8], ink: Ink) -> Plane {
  var plane = Plane()
  plane.reserve(shape.words())
  for row in pixels.chunks(shape.width) {
    for at in 0..row.size / 64 {
      group = row[64 * at..64 * at + 64]
      plane.push(masks.bitmask_x64(x => group[x] == ink))
    }

    rest = row[row.size / 64 * 64..]
    plane.push(masks.bitmask_x64(x => x < rest.size and rest[x] == ink))
  }

  plane
}
