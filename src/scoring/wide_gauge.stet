// Finds the sturdy pixels of one set of inks, for a ridge of any width.
//
// A square of a + b - 1 is a square of b at each pixel of a square of a. So a ridge that's wider
// than a tile takes several passes over the block, each with a square that isn't.
part proofs/wide_gauge

import cpu/simd512
import ../picture/band { Band, column_count }
import ../picture/ink_set { InkSet }
import ../picture/picture as pictures { Picture }
import ../picture/shape { Side }
import ../picture/tile {
  Pixel, Plane, all_pixels, count_pixels, difference, empty_plane, full_plane, is_set, paper,
  tile_size,
}
import ./block as blocks { Block }
import ./layers { Layers, Quad, Reach, all_spare, any_has, quad_at }
import ./squares { Covered, Square, SquareSize }

// In its bands, paper stands for every pixel that isn't sturdy.
pub type Sturdy {
  pub readonly block: ProofOnly<Block>,
  pub readonly ridge: Side,
  bands: List<Layers>,
}
  claim Pass { block: @block, size: @ridge, spread: @ridge }.is_in_all(@bands)

pub fn Sturdy.of(picture: Picture, inks: InkSet, ridge: Side) -> Sturdy {
  spec block = Block { picture, inks }
  claim identical(result.block, block) and result.ridge == ridge

  bare = Layers(column_count(picture.shape), 0, Frozen.of(Reach.whole()))
  var bands = List.filled(picture.bands.size, bare)
  if ridge > min(picture.shape.width, picture.shape.height) {
    prove every at in 0..bands.size {
      Pass { block, size: ridge, spread: ridge }.is_in(bare, at)
    } by {
      no_square_fits(block, ridge, bare, at)
    }

    return Sturdy { block: proof_only(block), ridge, bands }
  }

  carve(picture, inks, edit bands)
  var size = 1, spread = 1, spare = copy bare
  while size < ridge {
    invariant 1 <= size <= ridge
      and are_like(bands, bare)
      and Pass { block, size, spread: 1 }.is_in_all(bands)

    step = min(ridge - size + 1, tile_size)
    grow_squares(edit bands, edit spare, bare, step, proof_only(Pass { block, size, spread: 1 }))
    size += step - 1
  }

  while spread < ridge {
    invariant spare.is_like(bare)
    invariant 1 <= spread <= ridge
      and are_like(bands, bare)
      and Pass { block, size: ridge, spread }.is_in_all(bands)

    step = min(ridge - spread + 1, tile_size)
    spread_corners(
      edit bands,
      edit spare,
      bare,
      step,
      proof_only(Pass { block, size: ridge, spread }),
    )
    spread += step - 1
  }

  Sturdy { block: proof_only(block), ridge, bands }
}

pub fn Sturdy.in_tile(self, band: Size, column: Size) -> Covered {
  claim if column < column_count(@block.picture.shape) {
    @block.has_sturdy(@ridge, band, column, result)
  }

  covered = Covered { plane: @plane(band, column), row_above: @row_above(band, column) }
  prove if column < column_count(@block.picture.shape) {
    @block.has_sturdy(@ridge, band, column, covered)
  } by {
    both_parts_are_sturdy(@block, @ridge, band, column, covered)
  }

  covered
}

inline fn Sturdy.row_above(self, band: Size, column: Size) -> u64 {
  claim if column < column_count(@block.picture.shape) {
    every x in 0..tile_size {
      has_bit(result, x) == @block.is_sturdy(@ridge, tile_size * column + x, tile_size * band - 1)
    }
  }

  if band == 0 {
    prove every x in 0..tile_size { not @block.is_sturdy(@ridge, tile_size * column + x, -1) } by {
      blocks.sturdy_pixels_are_raised(@block, @ridge, tile_size * column + x, -1)
      pictures.inks_are_on_the_block(@block.picture, tile_size * column + x, -1)
    }

    return 0
  }

  above = @plane(band - 1, column)
  prove every x in 0..tile_size {
    if column < column_count(@block.picture.shape) {
      has_bit(above[tile_size - 1], x)
        == @block.is_sturdy(@ridge, tile_size * column + x, tile_size * band - 1)
    }
  } by {
    the_last_row_is_above(@block, @ridge, band - 1, column, above, Pixel { x, y: tile_size - 1 })
  }

  above[tile_size - 1]
}

inline fn Sturdy.plane(self, band: Size, column: Size) -> Plane {
  claim every pixel: Pixel {
    if column < column_count(@block.picture.shape) {
      is_set(result, pixel)
        == @block.is_sturdy(@ridge, tile_size * column + pixel.x, tile_size * band + pixel.y)
    }
  }

  difference(full_plane, @bands[band].plane(column, paper))
}

pub simd fn Sturdy.count(self) -> Int {
  claim result == @block.sturdy_in_bands(@ridge, 0, @block.picture.bands.size)

  simd512.enable()
  var count = 0
  for band, tiles in @bands {
    spec above = count
    for column in 0..tiles.columns {
      invariant count == above + @block.sturdy_in_tiles(@ridge, band, column)

      plane = @plane(band, column)
      proof blocks.counting_a_sturdy_plane(@block, @ridge, band, column, plane)
      count += count_pixels(plane)
    }
  }

  count
}

simd fn carve(picture: Picture, inks: InkSet, edit bands: [Layers]) {
  spec pass = Pass { block: Block { picture, inks }, size: 1, spread: 1 }
  proved require bands.size == picture.bands.size,
    every band in bands { band.columns == column_count(picture.shape) }
  claim pass.is_in_all(bands) and every at, band in bands { band.is_like((old bands)[at]) }

  simd512.enable()
  var tiles = Band()
  for at, edit band in bands {
    picture.open(at, edit tiles)
    carve_band(tiles, inks, edit band)
    proof carving_is_the_first_pass(pass.block, tiles.tiles(), band, at)
  }
}

inline fn carve_band(tiles: Band, inks: InkSet, edit band: Layers) {
  proved require band.columns == tiles.tiles().size
  claim band.is_like(old band)
  claim every column, packed in tiles.tiles() {
    is_carved(band.plane_at(column, paper), packed, inks)
  }

  band.clear()
  for column in 0..band.columns {
    invariant every at, packed in tiles.tiles() {
      if at < column {
        is_carved(band.plane_at(at, paper), packed, inks)
      } else {
        band.plane_at(at, paper) == empty_plane
      }
    }

    carved = difference(full_plane, tiles.tile(column).pixels_of(inks))

    put_paper(edit band, column, carved)
  }
}

// Keeps the top left pixels of just the squares that are `step - 1` larger.
fn grow_squares(
  edit bands: [Layers],
  edit spare: Layers,
  bare: Layers,
  step: SquareSize,
  pass: ProofOnly<Pass>,
) {
  spec next = Pass { block: pass.block, size: pass.size + step - 1, spread: 1 }
  proved require pass.size >= 1, pass.spread == 1, pass.is_in_all(bands), are_like(bands, bare)
  proved require spare.is_like(bare), bare.is_bare(), bare.reach.is_for_touching(step)
  claim next.is_in_all(bands) and spare.is_like(bare) and are_like(bands, bare)

  proof other_bands_are_bare(pass, bare, bands.size)
  for at in 0..bands.size {
    invariant spare.is_like(bare) and are_like(bands, bare)

    // It goes down, so the band below is still as the last pass left it.
    invariant every other, band in bands {
      if other < at { next.is_in(band, other) } else { pass.is_in(band, other) }
    }

    below = if at + 1 < bands.size { bands[at + 1] } else { bare }
    spare.set_to_touching(bands[at], below, step)
    proof touching_grows_the_squares(pass, spare, bands[at], below, at, step)
    swap(edit bands[at], edit spare)
  }
}

// Spreads each of those pixels `step - 1` further over its square.
fn spread_corners(
  edit bands: [Layers],
  edit spare: Layers,
  bare: Layers,
  step: SquareSize,
  pass: ProofOnly<Pass>,
) {
  spec next = Pass { block: pass.block, size: pass.size, spread: pass.spread + step - 1 }
  proved require pass.spread >= 1,
    next.spread <= pass.size,
    pass.is_in_all(bands),
    are_like(bands, bare)
  proved require spare.is_like(bare), bare.is_bare(), bare.reach.is_for_covered(step)
  claim next.is_in_all(bands) and spare.is_like(bare) and are_like(bands, bare)

  proof other_bands_are_bare(pass, bare, -1)
  for at in reverse 0..bands.size {
    // It goes up, so the band above is still as the last pass left it.
    invariant every other, band in bands {
      if other >= at { next.is_in(band, other) } else { pass.is_in(band, other) }
    }

    above = if at > 0 { bands[at - 1] } else { bare }
    cover_pixels(above, bands[at], step, edit spare)
    proof covering_spreads_the_corners(pass, spare, above, bands[at], at, step)
    swap(edit bands[at], edit spare)
  }
}

simd fn cover_pixels(above: Layers, band: Layers, size: SquareSize, edit out: Layers) {
  proved require above.is_like(band), above.reach.is_for_covered(size)
  claim out.is_like(old out)
  claim every column in 0..out.columns {
    is_uncovered(out.plane_at(column, paper), above, band, column, size)
  }

  simd512.enable()
  out.clear()
  var square = Square(size)
  for column in 0..out.columns {
    invariant every at in 0..out.columns {
      if at < column {
        is_uncovered(out.plane_at(at, paper), above, band, at, size)
      } else {
        out.plane_at(at, paper) == empty_plane
      }
    }

    quad = Quad.of_paper(above, band, column - 1)
    proof plain_tiles_stay_as_they_are(above, band, column, size)
    if quad.is_full() {
      out.fill(column, paper)
    } else if quad.matters() {
      covered = quad.covered(above, band, edit square)
      uncovered = difference(full_plane, covered.plane)
      prove every pixel: Pixel { is_set(uncovered, pixel) != covered.has(pixel.x, pixel.y) }
      prove is_uncovered(uncovered, above, band, column, size) by {
        unfold is_uncovered(uncovered, above, band, column, size)
      }

      put_paper(edit out, column, uncovered)
    }
  }
}

// Most tiles end up full or empty, and later passes skip those.
inline fn put_paper(edit band: Layers, column: Size, plane: Plane) {
  proved require column < band.columns, band.plane_at(column, paper) == empty_plane
  claim band.has_changed(old band, column, paper, plane)

  count = count_pixels(plane)
  proof tile.is_empty_or_full_by_its_count(plane)
  if count == tile_size * tile_size {
    band.fill(column, paper)
  } else if count > 0 {
    band.put(column, paper, plane)
  }
}
