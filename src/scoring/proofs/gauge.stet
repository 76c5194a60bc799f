// Why the squares that the paints near a tile block decide which of its pixels are sturdy.
part of gauge

spec fn suits(band: Layers, picture: Picture) -> Bool {
  band.columns == column_count(picture.shape) and band.stride > picture.ink_count()
}

spec fn is_plane_of(plane: Plane, packed: Tile, paint: Paint) -> Bool {
  opaque
  every pixel: Pixel { is_set(plane, pixel) == (packed.paint_at(pixel) == paint) }
}

spec fn differ_only_in(column: Int, a: Layers, b: Layers) -> Bool {
  a.is_like(b) and every at in 0..a.columns {
    every paint: Paint {
      at == column or a.plane_at(at, paint) == b.plane_at(at, paint)
    }
  }
}

spec fn has_pixels(pixels: Layers, picture: Picture, band: Int) -> Bool {
  opaque
  every paint: Paint {
    pixels.shows(paint, band, (x, y) => picture.paint_at(x, y) == paint)
  }
}

// Paper blocks every square that starts outside the tiles, so no ink has to.
spec fn blocks(picture: Picture, paint: Paint, size: Int, left: Int, top: Int) -> Bool {
  opaque
  if top < 0 or not 0 <= left < tile_size * column_count(picture.shape) { return paint == paper }
  any y in top..top + size {
    any x in left..left + size { picture.paint_at(x, y) == paint }
  }
}

spec fn has_blocked(blocked: Layers, picture: Picture, band: Int, size: Int) -> Bool {
  opaque
  every paint: Paint {
    blocked.shows(paint, band, (x, y) => blocks(picture, paint, size, x, y))
  }
}

proof fn unpacked_tiles_have_the_pixels(
  pixels: Layers,
  tiles: [Tile],
  picture: Picture,
  band: Int,
) {
  require suits(pixels, picture), picture.has_tiles(band, tiles)
  require every column, packed in tiles {
    every paint: Paint { is_plane_of(pixels.plane_at(column, paint), packed, paint) }
  }

  claim has_pixels(pixels, picture, band)

  layers.the_ends_are_bare(pixels)
  prove every paint: Paint {
    every column in -1..pixels.columns + 1 {
      every pixel: Pixel {
        is_set(pixels.plane_at(column, paint), pixel)
          == (picture.paint_at(tile_size * column + pixel.x, tile_size * band + pixel.y) == paint)
      }
    }
  } by {
    if 0 <= column < pixels.columns {
      unfold is_plane_of(pixels.plane_at(column, paint), tiles[column], paint)
    }
  }
}

proof fn paper_blocks_above_the_top(blocked: Layers, picture: Picture, size: SquareSize) {
  require blocked.is_bare()
  claim has_blocked(blocked, picture, -1, size)
}

proof fn touching_is_blocking(
  blocked: Layers,
  pixels: Layers,
  below: Layers,
  picture: Picture,
  band: Int,
  size: SquareSize,
) {
  require band >= 0, suits(blocked, picture), suits(pixels, picture), suits(below, picture)
  require has_pixels(pixels, picture, band), has_pixels(below, picture, band + 1)
  require every column in 0..blocked.columns {
    every paint: Paint {
      layers.is_touching(blocked.plane_at(column, paint), pixels, below, column, paint, size)
    }
  }

  claim has_blocked(blocked, picture, band, size)

  layers.the_ends_are_bare(blocked)
  prove every paint: Paint {
    every column in -1..blocked.columns + 1 {
      every pixel: Pixel {
        is_set(blocked.plane_at(column, paint), pixel)
          == blocks(picture, paint, size, tile_size * column + pixel.x, tile_size * band + pixel.y)
      }
    }
  } by {
    unfold blocks(picture, paint, size, tile_size * column + pixel.x, tile_size * band + pixel.y)
    if 0 <= column < blocked.columns {
      layers.touching_shows(
        blocked.plane_at(column, paint),
        pixels,
        below,
        band,
        column,
        paint,
        size,
        pixel,
        (x, y) => picture.paint_at(x, y) == paint,
      )
    }
  }
}

proof fn only_carved_paints_block(block: Block, size: SquareSize, left: Int, top: Int) {
  claim block.has_square(size, left, top) == every paint: Paint {
    if blocks(block.picture, paint, size, left, top) { is_among(paint, block.inks) }
  }

  if top < 0 or not 0 <= left < tile_size * column_count(block.picture.shape) {
    unfold block.picture.paint_at(left, top)
    return
  }
}

// Here x and y are counted from the top left of the four tiles that end with this one.
proof fn a_quad_has_what_its_paint_blocks(
  gauge: Gauge,
  column: Size,
  paint: Paint,
  x: Int,
  y: Int,
) {
  spec (top, bottom) = (gauge.blocked_above, gauge.blocked)
  spec is_blocked = blocks(
    gauge.picture,
    paint,
    gauge.ridge,
    tile_size * (column - 1) + x,
    tile_size * (gauge.band - 1) + y,
  )

  require gauge.has_tile(column),
    tile_size - gauge.ridge < x < 2 * tile_size,
    tile_size - gauge.ridge <= y < 2 * tile_size

  claim quad_at(top, bottom, column - 1, paint).four(top, bottom).has(x, y) == is_blocked
  claim if is_blocked { gauge.is_near(column, paint) }

  layers.four_tiles_show(
    top,
    bottom,
    gauge.band - 1,
    column - 1,
    paint,
    (left, upper) => blocks(gauge.picture, paint, gauge.ridge, left, upper),
  )
  layers.nothing_else_is_in_reach(top, bottom, column - 1, paint, x, y)
}

pub proof fn a_tiles_own_paints_are_near(gauge: Gauge, column: Size, x: Offset, y: Int) {
  spec (left, top) = (tile_size * column + x, tile_size * gauge.band + y)

  require gauge.has_tile(column), -1 <= y < tile_size

  claim gauge.is_near(column, gauge.picture.paint_at(left, top))

  paint = gauge.picture.paint_at(left, top)
  a_quad_has_what_its_paint_blocks(gauge, column, paint, tile_size + x, tile_size + y)
}

proof fn carved_quads_block(
  gauge: Gauge,
  column: Size,
  carved: [Quad],
  inks: InkSet,
  x: Int,
  y: Int,
) {
  spec (left, top) = (tile_size * (column - 1) + x, tile_size * (gauge.band - 1) + y)
  spec block = Block { picture: gauge.picture, inks }

  require gauge.has_tile(column), gauge.leaves(column, carved, inks)
  require tile_size - gauge.ridge < x < 2 * tile_size, tile_size - gauge.ridge <= y < 2 * tile_size

  claim any_has(carved, gauge.blocked_above, gauge.blocked, x, y)
    != block.has_square(gauge.ridge, left, top)

  prove every quad in carved {
    quad.four(gauge.blocked_above, gauge.blocked).has(x, y)
      == blocks(gauge.picture, quad.paint, gauge.ridge, left, top)
  } by {
    a_quad_has_what_its_paint_blocks(gauge, column, quad.paint, x, y)
  }

  prove every paint: Paint {
    if blocks(gauge.picture, paint, gauge.ridge, left, top) { gauge.is_near(column, paint) }
  } by {
    a_quad_has_what_its_paint_blocks(gauge, column, paint, x, y)
  }

  only_carved_paints_block(block, gauge.ridge, left, top)
}

proof fn a_spared_pixel_is_sturdy(
  gauge: Gauge,
  column: Size,
  carved: [Quad],
  inks: InkSet,
  x: Offset,
  y: Int,
) {
  spec (top, bottom, size) = (gauge.blocked_above, gauge.blocked, gauge.ridge)
  spec block = Block { picture: gauge.picture, inks }

  require gauge.has_tile(column), gauge.leaves(column, carved, inks), -1 <= y < tile_size

  claim all_spare(carved, top, bottom, size, tile_size + x, tile_size + y)
    == block.is_sturdy(size, tile_size * column + x, tile_size * gauge.band + y)

  prove every row in tile_size - size..2 * tile_size {
    every at in tile_size + 1 - size..2 * tile_size {
      any_has(carved, top, bottom, at, row)
        != block.has_square(size, tile_size * (column - 1) + at, tile_size * (gauge.band - 1) + row)
    }
  } by {
    carved_quads_block(gauge, column, carved, inks, at, row)
  }
}

proof fn sparing_is_sturdy(
  gauge: Gauge,
  column: Size,
  carved: [Quad],
  inks: InkSet,
  covered: Covered,
) {
  require gauge.has_tile(column), gauge.leaves(column, carved, inks)
  require every y in -1..tile_size {
    every x in 0..tile_size {
      covered.has(x, y) == all_spare(
        carved,
        gauge.blocked_above,
        gauge.blocked,
        gauge.ridge,
        tile_size + x,
        tile_size + y,
      )
    }
  }

  claim Block { picture: gauge.picture, inks }.has_sturdy(gauge.ridge, gauge.band, column, covered)

  block = Block { picture: gauge.picture, inks }
  prove every y in -1..tile_size {
    every x in 0..tile_size {
      covered.has(x, y)
        == block.is_sturdy(gauge.ridge, tile_size * column + x, tile_size * gauge.band + y)
    }
  } by {
    a_spared_pixel_is_sturdy(gauge, column, carved, inks, x, y)
  }
}

pub proof fn uncarved_tiles_are_sturdy(
  gauge: Gauge,
  column: Size,
  inks: InkSet,
  x: Offset,
  y: Int,
) {
  require gauge.has_tile(column), gauge.leaves(column, [], inks), -1 <= y < tile_size
  claim Block { picture: gauge.picture, inks }.is_sturdy(
    gauge.ridge,
    tile_size * column + x,
    tile_size * gauge.band + y,
  )

  a_spared_pixel_is_sturdy(gauge, column, [], inks, x, y)
  unfold any_has([], gauge.blocked_above, gauge.blocked, tile_size + x, tile_size + y)
}
