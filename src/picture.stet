// A picture as bit planes, with one plane for each ink.
import masks
import parallel
import ./ink_set { Ink }

// A PNG's width and height are in this range.
pub type Side = Int where 1 <= it < 1 << 31

pub data Shape { width: Side, height: Side }

// A plane has a bit for each pixel, in rows from the top. Column x is bit x % 64 of its row's word
// x / 64. Each row ends with at least one spare bit, which is always 0. So a whole plane can be
// shifted as one long number, and no ridge runs on from one row into the next.
pub type Plane = List<u64>

pub fn Shape.row_words(self) -> Size { @width / 64 + 1 }

pub fn Shape.words(self) -> Size { @row_words() * @height }

// Returns a plane that has every pixel.
pub fn Shape.whole(self) -> Plane {
  claim result.size == @words()
  claim every bit: Int { is_set(result, bit) == @has(bit) }

  List.filled_by(@words(), at => @whole_word(at))
}

fn Shape.whole_word(self, at: Size) -> u64 {
  claim every k in 0..64 { has_bit(result, k) == (@left_of(at) + k < @width) }

  pixels_left = @width - 64 * (at % @row_words())
  if pixels_left >= 64 { u64.max_value() } else { (u64(1) << pixels_left) - 1 }
}

// `planes[ink]` has the pixels that should end up in that ink. The rest are bare paper.
pub type Picture { pub readonly shape: Shape, pub readonly planes: List<Plane> }
  // Every inked pixel is on the block, and has just one ink.
  claim every plane in @planes {
    every bit: Int {
      if is_set(plane, bit) { @shape.has(bit) }
    }
  }
  claim every a in 0..@planes.size {
    every b in 0..@planes.size {
      every bit: Int {
        if is_set(@planes[a], bit) and is_set(@planes[b], bit) { a == b }
      }
    }
  }

// `pixels` has a byte for each pixel, in rows from the top. It's the pixel's ink, or any higher
// number for paper.
pub fn Picture.pack(shape: Shape, pixels: [u8], ink_count: Int) -> Picture {
  require pixels.size == shape.width * shape.height, 0 <= ink_count <= 256
  claim result.shape == shape and result.planes.size == ink_count
  claim every ink in 0..ink_count {
    every bit: Int {
      is_set(result.planes[ink], bit) == shape.shows(pixels, bit, ink)
    }
  }

  Picture { shape, planes: parallel.filled_by(ink_count, ink => plane_of(shape, pixels, Ink(ink))) }
}

// Returns the pixels that have any of these inks.
pub fn Picture.pixels_of(self, inks: [Ink]) -> Plane {
  claim every bit: Int {
    is_set(result, bit) == any ink in inks { @has(ink, bit) }
  }

  var union = List.filled(@shape.words(), u64(0))
  for added in inks { add_plane(edit union, @planes[added]) }

  union
}

pub fn difference(plane: [u64], removed: [u64]) -> Plane {
  require plane.size == removed.size
  claim every bit: Int {
    is_set(result, bit) == (is_set(plane, bit) and not is_set(removed, bit))
  }

  List.filled_by(plane.size, at => plane[at] & ~removed[at])
}

pub simd fn count_pixels(words: [u64]) -> Int {
  var count = 0
  for word in words { count += word.count_ones() }
  count
}

simd fn add_plane(edit union: [u64], plane: [u64]) {
  require plane.size == union.size
  claim every bit: Int {
    is_set(union, bit) == (is_set(old union, bit) or is_set(plane, bit))
  }

  for at in 0..union.size { union[at] |= plane[at] }
}

simd fn plane_of(shape: Shape, pixels: [u8], ink: Ink) -> Plane {
  require pixels.size == shape.width * shape.height
  claim result.size == shape.words()
  claim every bit: Int { is_set(result, bit) == shape.shows(pixels, bit, ink) }

  List.filled_by(shape.words(), at => word_of(shape, pixels, ink, at))
}

inline fn word_of(shape: Shape, pixels: [u8], ink: Ink, at: Int) -> u64 {
  claim every k in 0..64 {
    has_bit(result, k)
      == (shape.left_of(at) + k < shape.width and pixels.get(shape.offset_of(at) + k) == ink)
  }

  left = 64 * (at % shape.row_words())
  start = at / shape.row_words() * shape.width + left
  if left + 64 > shape.width {
    return masks.bitmask_x64(x => left + x < shape.width and pixels[start + x] == ink)
  }

  group = pixels[start..start + 64]
  masks.bitmask_x64(x => group[x] == ink)
}

// Claims name a pixel by its bit in a plane.
pub spec fn is_set(plane: [u64], bit: Int) -> Bool {
  0 <= bit < 64 * plane.size and has_bit(plane[bit / 64], bit % 64)
}

pub spec fn Picture.has(self, ink: Ink, bit: Int) -> Bool {
  ink < @planes.size and is_set(@planes[ink], bit)
}

// The bit is a pixel's, and not a spare one.
pub spec fn Shape.has(self, bit: Int) -> Bool {
  0 <= bit < 64 * @words() and @left_of(bit / 64) + bit % 64 < @width
}

spec fn Shape.shows(self, pixels: [u8], bit: Int, ink: Int) -> Bool {
  @has(bit) and pixels.get(@offset_of(bit / 64) + bit % 64) is some(pixel) and pixel == ink
}

// The column of a word's first pixel, and that pixel's place in a list with a byte for each.
spec fn Shape.left_of(self, word: Int) -> Int { 64 * (word % @row_words()) }
spec fn Shape.offset_of(self, word: Int) -> Int { word / @row_words() * @width + @left_of(word) }
