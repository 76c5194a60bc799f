// Pictures for tests, and slow and obvious models that look at one pixel at a time.
import random
import ./band { Band }
import ./ink_set { Ink }
import ./picture { Picture }
import ./shape { Shape }
import ./tile

pub const paper: u8 = 255

// Three words' worth, so that shapes cross from one word into the next.
type Width = Int where 1 <= it <= 135
type Height = Int where 1 <= it <= 14
type InkCount = Int where 1 <= it <= 4

// A few rectangles, painted at random.
pub data Patches { width: Width, height: Height, ink_count: InkCount, seed: u32 }

pub data Sketch { shape: Shape, ink_count: Int, pixels: List<u8> }

pub fn Patches.sketch(self) -> Sketch {
  random_sketch(Shape { width: @width, height: @height }, @ink_count, @seed)
}

// The later rectangles are smaller, so that there are ridges of every thickness.
pub fn random_sketch(shape: Shape, ink_count: Int, seed: u32) -> Sketch {
  var rng = random.new(seed), pixels = List.filled(shape.width * shape.height, u8(0))
  for patch in 1..=12 {
    color = rng.below(ink_count + 1)
    width = 1 + rng.below(shape.width.ceil_div(patch))
    height = 1 + rng.below(shape.height.ceil_div(patch))
    left = rng.below(shape.width - width + 1)
    top = rng.below(shape.height - height + 1)
    for y in top..top + height {
      start = y * shape.width + left
      pixels[start..start + width].fill(if color == ink_count { paper } else { u8(color) })
    }
  }

  Sketch { shape, ink_count, pixels }
}

// Reads rows in which a digit is an ink and a period is paper.
pub fn drawn(rows: [Str]) -> Sketch {
  pixels = rows.join("").bytes.map(symbol => if symbol == '.' { paper } else { symbol - '0' })
  ink_count = pixels.filter(pixel => pixel != paper).map(ink => Int(ink) + 1).max() else 0
  Sketch { shape: Shape { width: rows[0].size, height: rows.size }, ink_count, pixels }
}

pub fn Sketch.picture(self) -> Picture {
  var packed = Picture.pack(@shape, @pixels)
  paints =
    List.filled_by(256, ink => if ink < @ink_count { tile.paint_of(Ink(ink)) } else { tile.paper })
  packed.repaint(paints, @ink_count)
  packed
}

pub fn opened(picture: Picture, at: Size) -> Band {
  var tiles = Band()
  picture.bands[at].open(edit tiles)
  tiles
}

// Returns a Bool for each pixel, given a plane for each band and column, and checks that the planes
// have nothing that's off the block.
pub fn untile(shape: Shape, plane_at: fn(Size, Size) -> tile.Plane) -> List<Bool> {
  var pixels = List.filled(shape.width * shape.height, false)
  columns = shape.width.ceil_div(64)
  for band in 0..shape.height.ceil_div(64) {
    for column in 0..columns {
      for row, word in plane_at(band, column) {
        for bit in 0..word.bit_width() {
          if (word >> bit) & 1 == 0 { continue }
          (x, y) = (shape.width - 64 * (columns - column) + bit, 64 * band + row)
          if x < 0 or y >= shape.height { panic("a pixel is off the block") }
          pixels[y * shape.width + x] = true
        }
      }
    }
  }

  pixels
}

pub fn Sketch.inks(self) -> List<Ink> { List.filled_by(@ink_count, ink => Ink(ink)) }

pub fn Sketch.has_any(self, inks: [Ink]) -> List<Bool> { @pixels.map(pixel => inks.has(pixel)) }

// Tries a square at every place on the block. A raised pixel that none of them covers is fragile.
pub fn plain_fragile(shape: Shape, raised: [Bool], ridge: Int) -> List<Bool> {
  var fragile = copy raised
  for top in 0..=shape.height - ridge {
    for left in 0..=shape.width - ridge {
      starts = List.filled_by(ridge, row => (top + row) * shape.width + left)
      if starts.all(start => not raised[start..start + ridge].has(false)) {
        for start in starts { fragile[start..start + ridge].fill(false) }
      }
    }
  }

  fragile
}

pub fn Sketch.plain_score(self, inks: [Ink], ridge: Int) -> Int {
  plain_fragile(@shape, @has_any(inks), ridge).count(is_fragile => is_fragile)
}
