// What it means for a pixel to be fragile. The claims about scores and guides are in these terms.
part proofs/block

import ../picture/band { column_count }
import ../picture/ink_set { InkSet }
import ../picture/picture as pictures { Picture }
import ../picture/tile { Pixel, Plane, all_pixels, is_among, is_set, tile_size }
import ./squares { Covered }

// The block while `inks` are left to print. Nothing beyond its edges is raised.
pub spec data Block { picture: Picture, inks: InkSet }

pub spec fn Block.is_raised(self, x: Int, y: Int) -> Bool {
  is_among(@picture.paint_at(x, y), @inks)
}

// Whether the square with this top left pixel is all raised.
pub spec fn Block.has_square(self, size: Int, left: Int, top: Int) -> Bool {
  opaque
  every y in top..top + size {
    every x in left..left + size { @is_raised(x, y) }
  }
}

// Whether a pixel is part of a raised square whose side is the thinnest ridge that holds.
pub spec fn Block.is_sturdy(self, ridge: Int, x: Int, y: Int) -> Bool {
  opaque
  any top in y + 1 - ridge..y + 1 {
    any left in x + 1 - ridge..x + 1 { @has_square(ridge, left, top) }
  }
}

pub spec fn Block.is_fragile(self, ridge: Int, x: Int, y: Int) -> Bool {
  @is_raised(x, y) and not @is_sturdy(ridge, x, y)
}

// The number of fragile pixels on the whole block, which its tiles cover once.
pub spec fn Block.fragile_count(self, ridge: Int) -> Int {
  opaque
  range_list(0, @picture.bands.size).sum(band => @fragile_in_band(ridge, band))
}

spec fn Block.fragile_in_band(self, ridge: Int, band: Int) -> Int {
  range_list(0, column_count(@picture.shape)).sum(column => @fragile_in_tile(ridge, band, column))
}

spec fn Block.fragile_in_tile(self, ridge: Int, band: Int, column: Int) -> Int {
  opaque
  all_pixels()
    .count(pixel => @is_fragile(ridge, tile_size * column + pixel.x, tile_size * band + pixel.y))
}

// Whether `covered` has just the sturdy pixels of a tile, and of the row above it.
pub spec fn Block.has_sturdy(self, ridge: Int, band: Int, column: Int, covered: Covered) -> Bool {
  opaque
  every y in -1..tile_size {
    every x in 0..tile_size {
      covered.has(x, y) == @is_sturdy(ridge, tile_size * column + x, tile_size * band + y)
    }
  }
}

pub spec fn Block.sturdy_in_tile(self, ridge: Int, band: Int, column: Int) -> Int {
  opaque
  all_pixels()
    .count(pixel => @is_sturdy(ridge, tile_size * column + pixel.x, tile_size * band + pixel.y))
}

// This counts them in a band's tiles, up to the column `end`.
pub spec fn Block.sturdy_in_tiles(self, ridge: Int, band: Int, end: Int) -> Int {
  if end <= 0 {
    0
  } else {
    @sturdy_in_tiles(ridge, band, end - 1) + @sturdy_in_tile(ridge, band, end - 1)
  }
}

pub spec fn Block.sturdy_in_bands(self, ridge: Int, start: Int, end: Int) -> Int {
  decreases end - start

  if end <= start { return 0 }
  @sturdy_in_bands(ridge, start, end - 1)
    + @sturdy_in_tiles(ridge, end - 1, column_count(@picture.shape))
}
