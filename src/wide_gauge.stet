// Finds the sturdy pixels of one set of inks, for a ridge of any width.
//
// A square of a + b - 1 is a square of b at each pixel of a square of a. So a ridge that's wider
// than a tile takes several passes over the block, each with a square that isn't.
import cpu/simd512
import ./band { Band, column_count }
import ./ink_set { InkSet }
import ./layers { Layers, Quad, Reach, find_quads }
import ./picture { Picture }
import ./shape { Side }
import ./squares { Covered, Square, SquareSize }
import ./tile { Plane, count_pixels, difference, full_plane, paper, tile_size }

// In its bands, paper stands for every pixel that isn't sturdy.
pub type Sturdy { bands: List<Layers> }

pub fn Sturdy.of(picture: Picture, inks: InkSet, ridge: Side) -> Sturdy {
  bare = Layers(column_count(picture.shape), 0, Reach.whole())
  var bands = List.filled(picture.bands.size, bare), spare = copy bare
  if ridge > min(picture.shape.width, picture.shape.height) { return Sturdy { bands } }

  carve(picture, inks, edit bands)
  each_square(ridge, (size) => {
    for at in 0..bands.size {
      spare.set_to_touching(bands[at], if at + 1 < bands.size { bands[at + 1] } else { bare }, size)
      swap(edit bands[at], edit spare)
    }
  })

  each_square(ridge, (size) => {
    for at in reverse 0..bands.size {
      cover_pixels(if at > 0 { bands[at - 1] } else { bare }, bands[at], size, edit spare)
      swap(edit bands[at], edit spare)
    }
  })

  Sturdy { bands }
}

pub fn Sturdy.in_tile(self, band: Size, column: Size) -> Covered {
  row_above = if band == 0 { 0 } else { ~@bands[band - 1].plane(column, paper)[tile_size - 1] }
  Covered { plane: @plane(band, column), row_above }
}

inline fn Sturdy.plane(self, band: Size, column: Size) -> Plane {
  difference(full_plane, @bands[band].plane(column, paper))
}

pub simd fn Sturdy.count(self) -> Int {
  simd512.enable()
  var count = 0
  for band, tiles in @bands {
    for column in 0..tiles.columns { count += count_pixels(@plane(band, column)) }
  }

  count
}

inline fn each_square(ridge: Side, visit: fn(SquareSize)) {
  for done in 1..ridge by tile_size - 1 { visit(min(ridge - done + 1, tile_size)) }
}

simd fn carve(picture: Picture, inks: InkSet, edit bands: [Layers]) {
  simd512.enable()
  var tiles = Band()
  for at, edit band in bands {
    picture.bands[at].open(edit tiles)
    band.clear()
    for column in 0..band.columns {
      put_paper(edit band, column, difference(full_plane, tiles.tile(column).pixels_of(inks)))
    }
  }
}

simd fn cover_pixels(above: Layers, band: Layers, size: SquareSize, edit out: Layers) {
  simd512.enable()
  out.clear()
  var quads = List<Quad>()
  for column in 0..band.columns {
    find_quads(above, band, column - 1, edit quads)
    quad = quads.first() else continue
    if quad.is_full() {
      out.fill(column, paper)
    } else {
      covered = layers.covered([quad], above, band, size)
      put_paper(edit out, column, difference(full_plane, covered.plane))
    }
  }
}

// Most tiles end up full or empty, and later passes skip those.
inline fn put_paper(edit band: Layers, column: Size, plane: Plane) {
  count = count_pixels(plane)
  if count == tile_size * tile_size {
    band.fill(column, paper)
  } else if count > 0 {
    band.put(column, paper, plane)
  }
}
