// Finds the sturdy pixels of any set of inks, for a ridge that's no wider than a tile.
//
// A raised pixel is sturdy if it's part of a raised square whose side is the thinnest ridge that
// holds, and otherwise it's fragile. A paint that's carved away blocks every square that contains
// it. Those squares are found once for each paint, and then shared by all the sets.
import cpu/simd512
import ./band { Band, column_count }
import ./layers { Layers, Quad, Reach, each_quad }
import ./picture { Picture }
import ./squares { Covered, Square, SquareSize }
import ./tile { Paint, Plane, difference, union }

// It moves down a picture, a band at a time. `blocked` has the squares that each paint blocks in
// the current band, and `next_pixels` has the band below.
pub type Gauge {
  square: Square,
  pixels_reach: Reach,
  blocked_reach: Reach,
  next_band: Size,
  tiles: Band = Band(),
  pixels: Layers,
  next_pixels: Layers,
  blocked_above: Layers,
  blocked: Layers,
}

// The first call of `advance` moves it to `band`.
pub fn Gauge.above(picture: Picture, band: Size, ridge: SquareSize) -> Gauge {
  bare = Layers(column_count(picture.shape), picture.ink_count())
  var gauge = Gauge {
    square: Square(ridge),
    pixels_reach: Reach.of_touching(ridge),
    blocked_reach: Reach.of_covered(ridge),
    next_band: max(band - 1, 0),
    pixels: bare,
    next_pixels: bare,
    blocked_above: bare,
    blocked: bare,
  }

  gauge.read_next(picture)
  if band > 0 { gauge.advance(picture) }
  gauge
}

pub fn Gauge.advance(edit self, picture: Picture) {
  swap(edit @pixels, edit @next_pixels)
  swap(edit @blocked_above, edit @blocked)
  @next_band += 1
  @read_next(picture)
  @blocked.set_to_touching(@pixels, @next_pixels, edit @square, @blocked_reach)
}

fn Gauge.read_next(edit self, picture: Picture) {
  packed = picture.bands.get(@next_band) else return @next_pixels.fill_with_paper()
  packed.open(edit @tiles)
  unpack(@tiles, @pixels_reach, edit @next_pixels)
}

// Visits each paint that's within a ridge of a tile, with the squares that it blocks.
pub inline fn Gauge.each_paint_near(self, column: Size, visit: fn(Paint, Quad)) {
  each_quad(@blocked_above, @blocked, column - 1, visit)
}

pub inline fn Gauge.is_in_tile(self, column: Size, paint: Paint) -> Bool {
  @pixels.has(column, paint)
}

// Returns a tile's sturdy pixels, once these of the paints near it have been carved away.
pub inline fn Gauge.sturdy(edit self, carved: [Quad]) -> Covered {
  layers.covered(carved, @blocked_above, @blocked, edit @square)
}

simd fn unpack(band: Band, reach: Reach, edit pixels: Layers) {
  simd512.enable()
  pixels.clear()
  for column in 0..pixels.columns {
    packed = band.tile(column)
    if packed.planes.is_empty() {
      pixels.fill(column, packed.ground)
      continue
    }

    var uncovered = tile.full_plane
    for at, plane in packed.planes {
      add_pixels(edit pixels, column, packed.paints[at], plane, reach)
      uncovered = difference(uncovered, plane)
    }

    add_pixels(edit pixels, column, packed.ground, uncovered, reach)
  }
}

// A paint has two planes in a tile if it has two places in the picture's palette.
inline fn add_pixels(edit pixels: Layers, column: Size, paint: Paint, plane: Plane, reach: Reach) {
  pixels.put(column, paint, union(pixels.plane(column, paint), plane), reach)
}
