// Marks the tiles of one band, in any of the guides.
part proofs/canvas

import cpu/simd512
import ../picture/band as bands { Band, column_count, on_block }
import ../picture/picture as pictures { Picture }
import ../picture/shape { Shape, Side }
import ../picture/tile { Offset, Pixel, Plane, difference, is_set, tile_size, union }
import ../planning/stages as staging { Stages }
import ../scoring/block as blocks
import ../scoring/squares { Covered }
import ./band_deltas { BandDeltas, Lines }
import ./drawing as drawings { Drawing }
import ./marks as marking { Marks }
import ./tile_deltas

pub type Canvas {
  pub readonly picture: ProofOnly<Picture>,
  pub readonly shape: Shape,
  pub readonly stages: Stages,
  pub readonly ridge: Side,
  pub readonly band: Int,
  tiles: Band,
  tiles_above: Band,
}
  claim @shape == @picture.shape and @band >= -1
  claim @band < 0 or @picture.has_tiles(@band, @tiles.tiles())

// The first call of `advance` moves it to `band`.
pub fn Canvas.above(picture: Picture, band: Size, stages: Stages, ridge: Side) -> Canvas {
  claim result.is_for(picture, stages, ridge) and result.band == band - 1

  var tiles = Band()
  if band > 0 { picture.open(band - 1, edit tiles) }
  Canvas {
    picture: proof_only(picture),
    shape: picture.shape,
    stages,
    ridge,
    band: band - 1,
    tiles,
    tiles_above: Band(),
  }
}

pub fn Canvas.advance(edit self, picture: Picture) {
  proved require identical(@picture, picture)
  claim @band == old @band + 1 and @has_advanced()

  swap(edit @tiles_above, edit @tiles)
  @band += 1
  picture.open(@band, edit @tiles)
}

pub spec fn Canvas.is_for(self, picture: Picture, stages: Stages, ridge: Side) -> Bool {
  identical(@picture, picture) and identical(@stages, stages) and @ridge == ridge
}

pub spec fn Canvas.has_advanced(self) -> Bool {
  0 <= @band < @picture.bands.size
    and (@band == 0 or @picture.has_tiles(@band - 1, @tiles_above.tiles()))
}

pub spec fn Canvas.has_tile(self, column: Size) -> Bool {
  @has_advanced() and column < column_count(@shape)
}

pub fn Canvas.guide_count(self) -> Size { @stages.order.size }

pub spec fn Canvas.drawing(self, at: Int) -> Drawing {
  require 0 <= at < @guide_count()

  Drawing { picture: @picture, stages: @stages, ridge: @ridge, at: Size(at) }
}

// A guide is mirrored, so its first tile is the picture's last.
fn Canvas.tiles_before(self, column: Size) -> u32 {
  require column < column_count(@shape)

  u32(column_count(@shape) - 1 - column)
}

// Whether every guide has the tiles to the right of `column`, and those before `end` have it too.
pub spec fn Canvas.has_drawn(self, deltas: BandDeltas, column: Int, end: Int) -> Bool {
  deltas.line_size == drawings.line_size(@shape)
    and deltas.wanted.size == @guide_count()
    and every at in 0..@guide_count() {
      deltas.wanted[at] == @drawing(at).band(@band)
        and Size.of(column_count(@shape) - 1 - column + Int(at < end)) is some(tiles)
        and deltas.has_reached(at, tiles)
    }
}

// Whether two guides have the same marks in a tile, and in the row above it.
pub spec fn Canvas.look_alike(self, column: Size, at: Size, other: Size) -> Bool {
  opaque
  max(at, other) < @guide_count() and every y in -1..tile_size {
    every x in 0..tile_size {
      (left, top) = (tile_size * column + x, tile_size * @band + y)
      @drawing(at).mark(left, top) == @drawing(other).mark(left, top)
    }
  }
}

// Adds a tile to the guides from stage `at` up to `end`.
pub simd fn Canvas.add_tile(
  self,
  column: Size,
  at: Size,
  end: Size,
  sturdy: Covered,
  edit deltas: BandDeltas,
) {
  proved require @has_tile(column), at < end <= @guide_count(), @has_drawn(deltas, column, at)
  proved require @drawing(at).block().has_sturdy(@ridge, @band, column, sturdy)
  proved require every other in at + 1..end { @look_alike(column, at, Size(other)) }
  claim @has_drawn(deltas, column, end)

  simd512.enable()
  stage = @stages.at(at, @tiles.tile(column), on_block(@shape, @band, column))
  (high_above, low_above) = @row_above(column, at, sturdy)
  marks = Marks {
    high: stage.raised,
    low: union(stage.carve, difference(stage.raised, sturdy.plane)),
    high_above,
    low_above,
  }

  prove every pixel: Pixel { @has_mark(column, at, marks, pixel) } by {
    a_stage_gives_the_marks(self, column, at, sturdy, marks, pixel)
  }

  proof all_the_marks_are_right(self, column, at, marks)
  prove every other in at..end {
    deltas.wanted[other].has_tile(@tiles_before(column), tile_deltas.differences_in(marks))
  } by {
    guides_share_their_marks(self, column, at, Size(other), marks)
    drawings.marks_make_a_tile_of_the_lines(
      @drawing(other),
      @band,
      column,
      @tiles_before(column),
      marks,
    )
  }

  deltas.add(marks, @tiles_before(column), at, end)
}

// Returns the high and low bits of the marks in the row above a tile.
inline fn Canvas.row_above(self, column: Size, at: Size, sturdy: Covered) -> (u64, u64) {
  proved require @has_tile(column),
    at < @guide_count(),
    @drawing(at).block().has_sturdy(@ridge, @band, column, sturdy)
  claim every x: Offset {
    marking.mark_at(result.0, result.1, x)
      == Int(@drawing(at).mark(tile_size * column + x, tile_size * @band - 1))
  } by {
    the_mark_above(self, column, at, sturdy, result.0, result.1, x)
  }

  if @band == 0 { return (0, 0) }

  above = @tiles_above.tile(column)
  before = if at == 0 {
    on_block(@shape, @band - 1, column)[63]
  } else {
    above.last_row_of(@stages.remaining[at - 1])
  }

  raised = above.last_row_of(@stages.remaining[at])
  prove every x: Offset {
    has_bit(before, x) == @drawing(at).was_raised(tile_size * column + x, tile_size * @band - 1)
  }

  prove every x: Offset {
    has_bit(raised, x)
      == @drawing(at).block().is_raised(tile_size * column + x, tile_size * @band - 1)
  }

  (raised, before & ~sturdy.row_above)  // Those are either carved or fragile.
}
