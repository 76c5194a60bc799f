// Finds the sturdy pixels of any set of inks, for a ridge that's no wider than a tile.
//
// A raised pixel is sturdy if it's part of a raised square whose side is the thinnest ridge that
// holds, and otherwise it's fragile. A paint that's carved away blocks every square that contains
// it. Those squares are found once for each paint, and then shared by all the sets.
part proofs/gauge

import cpu/simd512
import ../picture/band { Band, column_count }
import ../picture/ink_set { InkSet }
import ../picture/picture as pictures { Picture }
import ../picture/tile {
  Offset, Paint, Pixel, Plane, Tile, difference, empty_plane, is_among, is_set, paper, tile_size,
  union,
}
import ./block { Block }
import ./layers { Layers, Quad, Reach, all_spare, any_has, find_quads, quad_at }
import ./squares { Covered, Square, SquareSize }

// It moves down a picture, a band at a time. `blocked` has the squares that each paint blocks in
// the current band, and `next_pixels` has the band below.
pub type Gauge {
  pub readonly picture: ProofOnly<Picture>,
  pub readonly ridge: SquareSize,
  pub readonly band: Int,
  tiles: Band,
  pixels: Layers,
  next_pixels: Layers,
  blocked_above: Layers,
  blocked: Layers,
}
  claim @band >= -1
    and suits(@pixels, @picture)
    and suits(@blocked, @picture)
    and @pixels.stride == @blocked.stride
  claim @pixels.is_like(@next_pixels) and @pixels.reach.is_for_touching(@ridge)
  claim @blocked.is_like(@blocked_above) and @blocked.reach.is_for_covered(@ridge)
  claim has_pixels(@pixels, @picture, @band) and has_pixels(@next_pixels, @picture, @band + 1)
  claim has_blocked(@blocked, @picture, @band, @ridge)

// The first call of `advance` moves it to `band`.
pub fn Gauge.above(picture: Picture, band: Size, ridge: SquareSize) -> Gauge {
  claim identical(result.picture, picture) and result.ridge == ridge and result.band == band - 1

  (columns, ink_count) = (column_count(picture.shape), picture.ink_count())
  var pixels = Layers(columns, ink_count, Frozen.of(Reach.of_touching(ridge)))
  var next_pixels = copy pixels
  var blocked = Layers(columns, ink_count, Frozen.of(Reach.of_covered(ridge))), tiles = Band()
  read_band(picture, band - 1, edit tiles, edit pixels)
  read_band(picture, band, edit tiles, edit next_pixels)
  if band > 0 {
    blocked.set_to_touching(pixels, next_pixels, ridge)
    proof touching_is_blocking(blocked, pixels, next_pixels, picture, band - 1, ridge)
  } else {
    proof paper_blocks_above_the_top(blocked, picture, ridge)
  }

  Gauge {
    picture: proof_only(picture),
    ridge,
    band: band - 1,
    tiles,
    pixels,
    next_pixels,
    blocked_above: blocked,
    blocked,
  }
}

pub fn Gauge.advance(edit self, picture: Picture) {
  proved require identical(@picture, picture)
  claim @band == old @band + 1 and @has_advanced()

  swap(edit @pixels, edit @next_pixels)
  swap(edit @blocked_above, edit @blocked)
  @band += 1
  read_band(picture, @band + 1, edit @tiles, edit @next_pixels)
  @blocked.set_to_touching(@pixels, @next_pixels, @ridge)
  proof touching_is_blocking(@blocked, @pixels, @next_pixels, picture, @band, @ridge)
}

pub spec fn Gauge.has_advanced(self) -> Bool {
  opaque
  @band >= 0 and has_blocked(@blocked_above, @picture, @band - 1, @ridge)
}

pub spec fn Gauge.has_tile(self, column: Size) -> Bool {
  @has_advanced() and column < column_count(@picture.shape)
}

// Whether a paint may be within a ridge of a tile.
pub spec fn Gauge.is_near(self, column: Size, paint: Paint) -> Bool {
  opaque
  quad_at(@blocked_above, @blocked, column - 1, paint).matters()
}

// Whether a quad has the squares that its paint blocks around a tile.
pub spec fn Gauge.has_quad(self, column: Size, quad: Quad) -> Bool {
  opaque
  quad == quad_at(@blocked_above, @blocked, column - 1, quad.paint)
}

pub spec fn Gauge.are_near(self, column: Size, quads: [Quad]) -> Bool {
  (every quad in quads { @has_quad(column, quad) }) and every paint: Paint {
    if @is_near(column, paint) {
      any quad in quads { quad.paint == paint }
    }
  }
}

// Lists each paint that's near a tile, lowest first, with the squares that it blocks.
pub inline fn Gauge.find_near(self, column: Size, edit quads: List<Quad>) {
  claim @are_near(column, quads)
  claim every later in 0..quads.size {
    every at in 0..later { quads[at].paint < quads[later].paint }
  }

  find_quads(@blocked_above, @blocked, column - 1, edit quads)
}

// It may be true of a paint that has no pixels there.
pub inline fn Gauge.is_in_tile(self, column: Size, paint: Paint) -> Bool {
  proved require @has_tile(column)
  claim every pixel: Pixel {
    result or @picture.paint_at(tile_size * column + pixel.x, tile_size * @band + pixel.y) != paint
  }

  @pixels.has(column, paint)
}

// Whether `carved` has just those of the paints near a tile that aren't among `inks`.
pub spec fn Gauge.leaves(self, column: Size, carved: [Quad], inks: InkSet) -> Bool {
  (every quad in carved { @has_quad(column, quad) and not is_among(quad.paint, inks) })
    and every paint: Paint {
      if @is_near(column, paint) and not is_among(paint, inks) {
        any quad in carved { quad.paint == paint }
      }
    }
}

// Returns a tile's sturdy pixels, once these of the paints near it have been carved away.
pub inline fn Gauge.sturdy(self, carved: [Quad]) -> Covered {
  claim every column: Size {
    every inks: InkSet {
      if @has_tile(column) and @leaves(column, carved, inks) {
        Block { picture: @picture, inks }.has_sturdy(@ridge, @band, column, result)
      }
    }
  } by {
    sparing_is_sturdy(self, column, carved, inks, result)
  }

  layers.covered(carved, @blocked_above, @blocked, @ridge)
}

// A band that's above or below the block is all paper.
fn read_band(picture: Picture, band: Int, edit tiles: Band, edit pixels: Layers) {
  proved require suits(pixels, picture)
  claim pixels.is_like(old pixels) and has_pixels(pixels, picture, band)

  if 0 <= band < picture.bands.size {
    picture.open(band, edit tiles)
    unpack(tiles, edit pixels)
    proof unpacked_tiles_have_the_pixels(pixels, tiles.tiles(), picture, band)
  } else {
    pixels.fill_with_paper()
  }
}

simd fn unpack(band: Band, edit pixels: Layers) {
  spec tiles = band.tiles()
  proved require tiles.size == pixels.columns,
    every packed in tiles { packed.has_only(pixels.stride - 1) }
  claim pixels.is_like(old pixels)
  claim every column, packed in tiles {
    every paint: Paint { is_plane_of(pixels.plane_at(column, paint), packed, paint) }
  }

  simd512.enable()
  pixels.clear()
  for column in 0..pixels.columns {
    invariant every at, packed in tiles {
      every paint: Paint {
        if at < column {
          is_plane_of(pixels.plane_at(at, paint), packed, paint)
        } else {
          pixels.plane_at(at, paint) == empty_plane
        }
      }
    }

    unpack_tile(band.tile(column), column, edit pixels)
  }
}

inline fn unpack_tile(packed: Tile, column: Size, edit pixels: Layers) {
  proved require column < pixels.columns, packed.has_only(pixels.stride - 1)
  proved require every paint: Paint { pixels.plane_at(column, paint) == empty_plane }
  claim differ_only_in(column, pixels, old pixels)
  claim every paint: Paint { is_plane_of(pixels.plane_at(column, paint), packed, paint) }

  if packed.planes.is_empty() { return pixels.fill(column, packed.ground) }

  var uncovered = tile.full_plane
  for at, plane in reverse packed.planes {
    invariant every pixel: Pixel {
      if is_set(uncovered, pixel) { packed.paint_at(pixel) == packed.paint_after(at, pixel) }
    }

    invariant every paint: Paint {
      every pixel: Pixel {
        is_set(pixels.plane_at(column, paint), pixel)
          == (not is_set(uncovered, pixel) and packed.paint_at(pixel) == paint)
      }
    }

    rest = difference(uncovered, plane)
    add_pixels(edit pixels, column, packed.paints[at], difference(uncovered, rest))
    uncovered = rest
  }

  add_pixels(edit pixels, column, packed.ground, uncovered)
}

// A paint has two planes in a tile if it has two places in the picture's palette.
inline fn add_pixels(edit pixels: Layers, column: Size, paint: Paint, plane: Plane) {
  proved require column < pixels.columns, paint < pixels.stride
  claim differ_only_in(column, pixels, old pixels)
  claim every other: Paint {
    every pixel: Pixel {
      is_set(pixels.plane_at(column, other), pixel)
        == (is_set((old pixels).plane_at(column, other), pixel)
          or (other == paint and is_set(plane, pixel)))
    }
  }

  pixels.put(column, paint, union(pixels.plane(column, paint), plane))
}
