// Finds the sturdy pixels of any set of inks, for a ridge that's no wider than a tile.
//
// A raised pixel is sturdy if it's part of a raised square whose side is the thinnest ridge that
// holds, and otherwise it's fragile. A paint that's carved away blocks every square that contains
// it. Those squares are found once for each paint, and then shared by all the sets.
import cpu/simd512
import ./band { Band, column_count }
import ./layers { Layers, Quad, Reach, find_quads }
import ./picture { Picture }
import ./squares { Covered, Square, SquareSize }
import ./tile { Paint, Plane, difference, union }

// It moves down a picture, a band at a time. `blocked` has the squares that each paint blocks in
// the current band, and `next_pixels` has the band below.
pub type Gauge {
  square: Square,
  next_band: Size,
  tiles: Band = Band(),
  pixels: Layers,
  next_pixels: Layers,
  blocked_above: Layers,
  blocked: Layers,
}

// The first call of `advance` moves it to `band`.
pub fn Gauge.above(picture: Picture, band: Size, ridge: SquareSize) -> Gauge {
  pixels = Layers(column_count(picture.shape), picture.ink_count(), Reach.of_touching(ridge))
  blocked = Layers(column_count(picture.shape), picture.ink_count(), Reach.of_covered(ridge))
  var gauge = Gauge {
    square: Square(ridge),
    next_band: max(band - 1, 0),
    pixels,
    next_pixels: pixels,
    blocked_above: blocked,
    blocked,
  }

  gauge.read_next(picture)
  if band > 0 { gauge.advance(picture) }
  gauge
}

pub fn Gauge.advance(edit self, picture: Picture) {
  swap(edit @pixels, edit @next_pixels)
  swap(edit @blocked_above, edit @blocked)
  @next_band += 1
  @read_next(picture)
  @blocked.set_to_touching(@pixels, @next_pixels, edit @square)
}

fn Gauge.read_next(edit self, picture: Picture) {
  packed = picture.bands.get(@next_band) else return @next_pixels.fill_with_paper()
  packed.open(edit @tiles)
  unpack(@tiles, edit @next_pixels)
}

// Lists each paint that's within a ridge of a tile, with the squares that it blocks.
pub inline fn Gauge.find_near(self, column: Size, edit quads: List<Quad>) {
  find_quads(@blocked_above, @blocked, column - 1, edit quads)
}

pub inline fn Gauge.is_in_tile(self, column: Size, paint: Paint) -> Bool {
  @pixels.has(column, paint)
}

// Returns a tile's sturdy pixels, once these of the paints near it have been carved away.
pub inline fn Gauge.sturdy(edit self, carved: [Quad]) -> Covered {
  layers.covered(carved, @blocked_above, @blocked, edit @square)
}

simd fn unpack(band: Band, edit pixels: Layers) {
  simd512.enable()
  pixels.clear()
  for column in 0..pixels.columns {
    packed = band.tile(column)
    if packed.planes.is_empty() {
      pixels.fill(column, packed.ground)
      continue
    }

    var uncovered = tile.full_plane
    for at, plane in packed.planes {
      add_pixels(edit pixels, column, packed.paints[at], plane)
      uncovered = difference(uncovered, plane)
    }

    add_pixels(edit pixels, column, packed.ground, uncovered)
  }
}

// A paint has two planes in a tile if it has two places in the picture's palette.
inline fn add_pixels(edit pixels: Layers, column: Size, paint: Paint, plane: Plane) {
  pixels.put(column, paint, union(pixels.plane(column, paint), plane))
}
