// Why several passes with small squares find the pixels of a large one.
part of wide_gauge

// What's left after a pass: the top left `spread` by `spread` pixels of each raised square of
// `size`.
spec data Pass { block: Block, size: Int, spread: Int }

spec fn Pass.has(self, x: Int, y: Int) -> Bool {
  opaque
  any top in y + 1 - @spread..y + 1 {
    any left in x + 1 - @spread..x + 1 { @block.has_square(@size, left, top) }
  }
}

spec fn Pass.is_in(self, band: Layers, at: Int) -> Bool {
  opaque
  band.shows(paper, at, (x, y) => not @has(x, y))
}

spec fn Pass.is_in_all(self, bands: [Layers]) -> Bool {
  bands.size == @block.picture.bands.size and every at, band in bands {
    band.columns == column_count(@block.picture.shape) and @is_in(band, at)
  }
}

spec fn are_like(bands: [Layers], bare: Layers) -> Bool {
  every band in bands { band.is_like(bare) }
}

spec fn is_carved(plane: Plane, packed: tile.Tile, inks: InkSet) -> Bool {
  opaque
  every pixel: Pixel {
    is_set(plane, pixel) != tile.is_among(packed.paint_at(pixel), inks)
  }
}

spec fn is_uncovered(plane: Plane, above: Layers, band: Layers, column: Int, size: Int) -> Bool {
  opaque
  quad = quad_at(above, band, column - 1, paper)
  every pixel: Pixel {
    is_set(plane, pixel)
      != all_spare([quad], above, band, size, tile_size + pixel.x, tile_size + pixel.y)
  }
}

proof fn corners_stand_for_squares(pass: Pass, x: Int, y: Int) {
  require pass.spread == 1
  claim pass.has(x, y) == pass.block.has_square(pass.size, x, y)
}

proof fn squares_are_on_the_block(block: Block, size: Int, left: Int, top: Int) {
  require size >= 1
  claim if block.has_square(size, left, top) {
    block.picture.is_on_block(left, top)
      and block.picture.is_on_block(left + size - 1, top + size - 1)
  }

  pictures.inks_are_on_the_block(block.picture, left, top)
  pictures.inks_are_on_the_block(block.picture, left + size - 1, top + size - 1)
}

proof fn passes_are_on_the_block(pass: Pass, x: Int, y: Int) {
  spec (picture, size) = (pass.block.picture, pass.size)

  require 1 <= pass.spread <= size

  claim if pass.has(x, y) {
    picture.is_on_block(x, y) and size <= min(picture.shape.width, picture.shape.height)
  }

  prove every top in y + 1 - pass.spread..y + 1 {
    every left in x + 1 - pass.spread..x + 1 {
      if pass.block.has_square(size, left, top) {
        picture.is_on_block(left, top) and picture.is_on_block(left + size - 1, top + size - 1)
      }
    }
  } by {
    squares_are_on_the_block(pass.block, size, left, top)
  }
}

proof fn other_bands_are_bare(pass: Pass, bare: Layers, at: Int) {
  require 1 <= pass.spread <= pass.size, bare.is_bare(), not 0 <= at < pass.block.picture.bands.size
  claim pass.is_in(bare, at)

  prove every column in -1..bare.columns + 1 {
    every pixel: Pixel {
      not pass.has(tile_size * column + pixel.x, tile_size * at + pixel.y)
    }
  } by {
    passes_are_on_the_block(pass, tile_size * column + pixel.x, tile_size * at + pixel.y)
  }
}

proof fn no_square_fits(block: Block, ridge: Side, bare: Layers, at: Int) {
  spec pass = Pass { block, size: ridge, spread: ridge }

  require bare.is_bare(), ridge > min(block.picture.shape.width, block.picture.shape.height)

  claim pass.is_in(bare, at)

  prove every column in -1..bare.columns + 1 {
    every pixel: Pixel {
      not pass.has(tile_size * column + pixel.x, tile_size * at + pixel.y)
    }
  } by {
    passes_are_on_the_block(pass, tile_size * column + pixel.x, tile_size * at + pixel.y)
  }
}

proof fn carving_is_the_first_pass(block: Block, tiles: [tile.Tile], band: Layers, at: Int) {
  spec pass = Pass { block, size: 1, spread: 1 }

  require block.picture.has_tiles(at, tiles), band.columns == tiles.size
  require every column, packed in tiles {
    is_carved(band.plane_at(column, paper), packed, block.inks)
  }

  claim pass.is_in(band, at)

  prove every column in -1..band.columns + 1 {
    every pixel: Pixel {
      is_set(band.plane_at(column, paper), pixel)
        != pass.has(tile_size * column + pixel.x, tile_size * at + pixel.y)
    }
  } by {
    (x, y) = (tile_size * column + pixel.x, tile_size * at + pixel.y)
    passes_are_on_the_block(pass, x, y)
    corners_stand_for_squares(pass, x, y)
    if 0 <= column < tiles.size {
      unfold is_carved(band.plane_at(column, paper), tiles[column], block.inks)
    }
  }
}

// A square of a + b - 1 is a square of a at each pixel of a square of b.
proof fn small_squares_make_a_large_one(block: Block, size: Int, step: Int, left: Int, top: Int) {
  spec has_each = every y in top..top + step {
    every x in left..left + step { block.has_square(size, x, y) }
  }

  require size >= 1, step >= 1

  claim block.has_square(size + step - 1, left, top) == has_each
}

proof fn touching_grows_the_squares(
  pass: Pass,
  out: Layers,
  band: Layers,
  below: Layers,
  at: Int,
  step: SquareSize,
) {
  spec next = Pass { block: pass.block, size: pass.size + step - 1, spread: 1 }

  require pass.size >= 1, pass.spread == 1, pass.is_in(band, at), pass.is_in(below, at + 1)
  require out.is_like(band),
    out.is_like(below),
    out.columns == column_count(pass.block.picture.shape)
  require every column in 0..out.columns {
    layers.is_touching(out.plane_at(column, paper), band, below, column, paper, step)
  }

  claim next.is_in(out, at)

  prove every column in -1..out.columns + 1 {
    every pixel: Pixel {
      is_set(out.plane_at(column, paper), pixel)
        != next.has(tile_size * column + pixel.x, tile_size * at + pixel.y)
    }
  } by {
    (left, top) = (tile_size * column + pixel.x, tile_size * at + pixel.y)
    passes_are_on_the_block(next, left, top)
    if 0 <= column < out.columns {
      layers.touching_shows(
        out.plane_at(column, paper),
        band,
        below,
        at,
        column,
        paper,
        step,
        pixel,
        (x, y) => not pass.has(x, y),
      )
      corners_stand_for_squares(next, left, top)
      small_squares_make_a_large_one(pass.block, pass.size, step, left, top)
      prove every y in top..top + step {
        every x in left..left + step { pass.has(x, y) == pass.block.has_square(pass.size, x, y) }
      }
    }
  }
}

proof fn spreads_add_up(pass: Pass, step: Int, right: Int, bottom: Int) {
  spec next = Pass { block: pass.block, size: pass.size, spread: pass.spread + step - 1 }
  spec is_reached = any y in bottom + 1 - step..bottom + 1 {
    any x in right + 1 - step..right + 1 { pass.has(x, y) }
  }

  require pass.spread >= 1, step >= 1

  claim next.has(right, bottom) == is_reached

  unfold next.has(right, bottom)
  prove every y in bottom + 1 - step..bottom + 1 {
    every x in right + 1 - step..right + 1 {
      if pass.has(x, y) { next.has(right, bottom) }
    }
  } by {
    unfold pass.has(x, y)
  }

  prove every top in bottom + 1 - next.spread..bottom + 1 {
    every left in right + 1 - next.spread..right + 1 {
      if pass.block.has_square(pass.size, left, top) { is_reached }
    }
  } by {
    unfold pass.has(max(left, right + 1 - step), max(top, bottom + 1 - step))
    prove pass.has(max(left, right + 1 - step), max(top, bottom + 1 - step))
  }
}

proof fn covering_spreads_the_corners(
  pass: Pass,
  out: Layers,
  above: Layers,
  band: Layers,
  at: Int,
  step: SquareSize,
) {
  spec next = Pass { block: pass.block, size: pass.size, spread: pass.spread + step - 1 }

  require pass.spread >= 1,
    next.spread <= pass.size,
    pass.is_in(above, at - 1),
    pass.is_in(band, at)
  require out.is_like(band),
    out.is_like(above),
    out.columns == column_count(pass.block.picture.shape)
  require every column in 0..out.columns {
    is_uncovered(out.plane_at(column, paper), above, band, column, step)
  }

  claim next.is_in(out, at)

  prove every column in -1..out.columns + 1 {
    every pixel: Pixel {
      is_set(out.plane_at(column, paper), pixel)
        != next.has(tile_size * column + pixel.x, tile_size * at + pixel.y)
    }
  } by {
    (right, bottom) = (tile_size * column + pixel.x, tile_size * at + pixel.y)
    passes_are_on_the_block(next, right, bottom)
    if 0 <= column < out.columns {
      unfold is_uncovered(out.plane_at(column, paper), above, band, column, step)
      a_spared_pixel_is_reached(pass, above, band, at, column, step, pixel)
    }
  }
}

proof fn a_spared_pixel_is_reached(
  pass: Pass,
  above: Layers,
  band: Layers,
  at: Int,
  column: Size,
  step: SquareSize,
  pixel: Pixel,
) {
  spec next = Pass { block: pass.block, size: pass.size, spread: pass.spread + step - 1 }
  spec quad = quad_at(above, band, column - 1, paper)

  require pass.spread >= 1,
    pass.is_in(above, at - 1),
    pass.is_in(band, at),
    above.columns == band.columns,
    column < band.columns

  claim all_spare([quad], above, band, step, tile_size + pixel.x, tile_size + pixel.y)
    == next.has(tile_size * column + pixel.x, tile_size * at + pixel.y)

  layers.four_tiles_show(above, band, at - 1, column - 1, paper, (x, y) => not pass.has(x, y))
  prove every y in 0..2 * tile_size {
    every x in 0..2 * tile_size {
      any_has([quad], above, band, x, y)
        != pass.has(tile_size * (column - 1) + x, tile_size * (at - 1) + y)
    }
  }

  spreads_add_up(pass, step, tile_size * column + pixel.x, tile_size * at + pixel.y)
}

proof fn plain_tiles_stay_as_they_are(above: Layers, band: Layers, column: Size, size: SquareSize) {
  spec quad = quad_at(above, band, column - 1, paper)

  require above.is_like(band), above.reach.is_for_covered(size)

  claim if quad.is_full() { is_uncovered(full_plane, above, band, column, size) } by {
    prove every pixel: Pixel {
      not all_spare([quad], above, band, size, tile_size + pixel.x, tile_size + pixel.y)
    } by {
      layers.a_full_quad_spares_nothing(quad, above, band, size, pixel)
    }
  }

  claim if not quad.matters() { is_uncovered(empty_plane, above, band, column, size) } by {
    prove every pixel: Pixel {
      all_spare([quad], above, band, size, tile_size + pixel.x, tile_size + pixel.y)
    } by {
      layers.a_quad_that_doesnt_matter_spares_all(above, band, column - 1, size, pixel)
    }
  }
}

proof fn both_parts_are_sturdy(block: Block, ridge: Int, band: Int, column: Int, covered: Covered) {
  spec (left, top) = (tile_size * column, tile_size * band)

  require every pixel: Pixel {
    is_set(covered.plane, pixel) == block.is_sturdy(ridge, left + pixel.x, top + pixel.y)
  }

  require every x in 0..tile_size {
    has_bit(covered.row_above, x) == block.is_sturdy(ridge, left + x, top - 1)
  }

  claim block.has_sturdy(ridge, band, column, covered)

  prove every y in 0..tile_size {
    every x in 0..tile_size {
      is_set(covered.plane, Pixel { x, y }) == block.is_sturdy(ridge, left + x, top + y)
    }
  }
}

proof fn the_last_row_is_above(
  block: Block,
  ridge: Int,
  band: Int,
  column: Int,
  plane: Plane,
  last: Pixel,
) {
  require last.y == tile_size - 1
  require every pixel: Pixel {
    is_set(plane, pixel)
      == block.is_sturdy(ridge, tile_size * column + pixel.x, tile_size * band + pixel.y)
  }

  claim is_set(plane, last)
    == block.is_sturdy(ridge, tile_size * column + last.x, tile_size * (band + 1) - 1)
}
