// Facts about sturdy pixels and their counts.
part of block

pub proof fn counting_a_sturdy_plane(
  block: Block,
  ridge: Int,
  band: Int,
  column: Int,
  plane: Plane,
) {
  require every pixel: Pixel {
    is_set(plane, pixel)
      == block.is_sturdy(ridge, tile_size * column + pixel.x, tile_size * band + pixel.y)
  }

  claim all_pixels().count(pixel => is_set(plane, pixel))
    == block.sturdy_in_tile(ridge, band, column)
}

pub proof fn sturdy_pixels_are_raised(block: Block, ridge: Int, x: Int, y: Int) {
  claim if block.is_sturdy(ridge, x, y) { block.is_raised(x, y) }
}

pub proof fn counting_what_is_covered(
  block: Block,
  ridge: Int,
  band: Int,
  column: Int,
  covered: Covered,
) {
  require block.has_sturdy(ridge, band, column, covered)
  claim all_pixels().count(pixel => is_set(covered.plane, pixel))
    == block.sturdy_in_tile(ridge, band, column)

  counting_a_sturdy_plane(block, ridge, band, column, covered.plane)
}

pub proof fn more_inks_are_sturdier(
  picture: Picture,
  inks: InkSet,
  more: InkSet,
  ridge: Int,
  band: Int,
  column: Int,
) {
  spec (block, fuller) = (Block { picture, inks }, Block { picture, inks: more })

  require every ink: ink_set.Ink {
    if inks.has(ink) { more.has(ink) }
  }

  claim 0 <= block.sturdy_in_tile(ridge, band, column) <= fuller.sturdy_in_tile(ridge, band, column)

  tile.counts_compare(
    all_pixels(),
    pixel => block.is_sturdy(ridge, tile_size * column + pixel.x, tile_size * band + pixel.y),
    pixel => fuller.is_sturdy(ridge, tile_size * column + pixel.x, tile_size * band + pixel.y),
  )
}

proof fn the_rest_of_a_tile_is_fragile(
  block: Block,
  ridge: Int,
  band: Int,
  column: Int,
  packed: tile.Tile,
) {
  require block.picture.has_tile(band, column, packed)
  claim block.fragile_in_tile(ridge, band, column)
    == packed.area_of(block.inks) - block.sturdy_in_tile(ridge, band, column)

  prove every pixel: Pixel {
    if block.is_sturdy(ridge, tile_size * column + pixel.x, tile_size * band + pixel.y) {
      is_among(packed.paint_at(pixel), block.inks)
    }
  }

  unfold block.fragile_in_tile(ridge, band, column)
  unfold block.sturdy_in_tile(ridge, band, column)
}

proof fn the_rest_of_a_band_is_fragile(
  block: Block,
  ridge: Int,
  band: Int,
  tiles: [tile.Tile],
  end: Int,
) {
  require block.picture.has_tiles(band, tiles), 0 <= end <= tiles.size
  decreases end
  claim range_list(0, end).sum(column => block.fragile_in_tile(ridge, band, column))
    == tiles[..end].sum(packed => packed.area_of(block.inks))
      - block.sturdy_in_tiles(ridge, band, end)

  if end > 0 {
    the_rest_of_a_band_is_fragile(block, ridge, band, tiles, end - 1)
    the_rest_of_a_tile_is_fragile(block, ridge, band, end - 1, tiles[end - 1])
  }
}

pub proof fn the_rest_is_fragile(block: Block, ridge: Int) {
  spec bands = block.picture.bands
  claim block.fragile_count(ridge)
    == bands.sum(packed => packed.area_of(block.inks)) - block.sturdy_in_bands(ridge, 0, bands.size)

  columns = column_count(block.picture.shape)
  prove every band, packed in bands {
    block.fragile_in_band(ridge, band)
      == packed.area_of(block.inks) - block.sturdy_in_tiles(ridge, band, columns)
  } by {
    the_rest_of_a_band_is_fragile(block, ridge, band, packed.tiles(), columns)
  }
}

pub proof fn a_ridge_of_one_always_holds(block: Block) {
  claim block.fragile_count(1) == 0

  prove every band in 0..block.picture.bands.size {
    every column in 0..column_count(block.picture.shape) {
      block.fragile_in_tile(1, band, column) == 0
    }
  } by {
    prove every pixel: Pixel {
      not block.is_fragile(1, tile_size * column + pixel.x, tile_size * band + pixel.y)
    } by {
      unfold block.has_square(1, tile_size * column + pixel.x, tile_size * band + pixel.y)
      unfold block.is_sturdy(1, tile_size * column + pixel.x, tile_size * band + pixel.y)
    }

    unfold block.fragile_in_tile(1, band, column)
  }

  prove every band in 0..block.picture.bands.size { block.fragile_in_band(1, band) == 0 }

  unfold block.fragile_count(1)
}

pub proof fn bands_add_up(block: Block, ridge: Int, middle: Int, end: Int) {
  require 0 <= middle <= end
  decreases end
  claim block.sturdy_in_bands(ridge, 0, middle) + block.sturdy_in_bands(ridge, middle, end)
    == block.sturdy_in_bands(ridge, 0, end)

  if end > middle { bands_add_up(block, ridge, middle, end - 1) }
}

pub proof fn no_count_is_negative(block: Block, ridge: Int) {
  claim block.fragile_count(ridge) >= 0

  prove every band in 0..block.picture.bands.size { block.fragile_in_band(ridge, band) >= 0 }
}
