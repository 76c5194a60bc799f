// Why a stage and its sturdy pixels give a tile's marks.
part of canvas

spec fn Canvas.has_mark(self, column: Size, at: Size, marks: Marks, pixel: Pixel) -> Bool {
  opaque
  at < @guide_count()
    and marks.at(pixel.x, pixel.y)
      == Int(@drawing(at).mark(tile_size * column + pixel.x, tile_size * @band + pixel.y))
}

proof fn a_stage_gives_the_marks(
  canvas: Canvas,
  column: Size,
  at: Size,
  sturdy: Covered,
  marks: Marks,
  pixel: Pixel,
) {
  spec (x, y) = (tile_size * column + pixel.x, tile_size * canvas.band + pixel.y)
  spec (order, paint) = (canvas.stages.order, canvas.picture.paint_at(x, y))
  spec was_raised = if at == 0 {
    bands.is_on_block(canvas.shape, canvas.band, column, pixel)
  } else {
    staging.is_raised(order, at - 1, paint)
  }

  require canvas.has_tile(column),
    at < canvas.guide_count(),
    canvas.drawing(at).block().has_sturdy(canvas.ridge, canvas.band, column, sturdy)
  require is_set(marks.high, pixel) == staging.is_raised(order, at, paint)
  require is_set(marks.low, pixel)
    == if is_set(marks.high, pixel) { not is_set(sturdy.plane, pixel) } else { was_raised }

  claim canvas.has_mark(column, at, marks, pixel)

  drawing = canvas.drawing(at)
  unfold drawing.block().has_sturdy(canvas.ridge, canvas.band, column, sturdy)
  drawings.the_marks_show_the_stage(drawing, x, y)
}

proof fn the_mark_above(
  canvas: Canvas,
  column: Size,
  at: Size,
  sturdy: Covered,
  high: u64,
  low: u64,
  x: Offset,
) {
  spec (left, top) = (tile_size * column + x, tile_size * canvas.band - 1)
  spec drawing = canvas.drawing(at)

  require at < canvas.guide_count(),
    drawing.block().has_sturdy(canvas.ridge, canvas.band, column, sturdy)
  require if canvas.band == 0 {
    high == 0 and low == 0
  } else {
    has_bit(high, x) == drawing.block().is_raised(left, top)
      and has_bit(low, x) == (drawing.was_raised(left, top) and not has_bit(sturdy.row_above, x))
  }

  claim marking.mark_at(high, low, x) == Int(drawing.mark(left, top))

  blocks.sturdy_pixels_are_raised(drawing.block(), canvas.ridge, left, top)
  pictures.inks_are_on_the_block(canvas.picture, left, top)
  prove if drawing.block().is_raised(left, top) { drawing.was_raised(left, top) }
}

proof fn all_the_marks_are_right(canvas: Canvas, column: Size, at: Size, marks: Marks) {
  require at < canvas.guide_count(),
    every pixel: Pixel { canvas.has_mark(column, at, marks, pixel) }
  require every x: Offset {
    marks.at(x, -1)
      == Int(canvas.drawing(at).mark(tile_size * column + x, tile_size * canvas.band - 1))
  }

  claim canvas.drawing(at).has_marks(canvas.band, column, marks)

  prove every y in 0..tile_size {
    every x in 0..tile_size {
      marks.at(x, y)
        == Int(canvas.drawing(at).mark(tile_size * column + x, tile_size * canvas.band + y))
    }
  } by {
    unfold canvas.has_mark(column, at, marks, Pixel { x, y })
  }
}

proof fn guides_share_their_marks(
  canvas: Canvas,
  column: Size,
  at: Size,
  other: Size,
  marks: Marks,
) {
  require max(at, other) < canvas.guide_count(), at == other or canvas.look_alike(column, at, other)
  require canvas.drawing(at).has_marks(canvas.band, column, marks)
  claim canvas.drawing(other).has_marks(canvas.band, column, marks)
}

pub proof fn flat_tiles_are_skipped(
  canvas: Canvas,
  deltas: BandDeltas,
  column: Size,
  first: Size,
  end: Size,
) {
  require canvas.has_tile(column),
    first <= end <= canvas.guide_count(),
    canvas.has_drawn(deltas, column, first)
  require every at in first..end { canvas.drawing(at).is_flat(canvas.band, column) }
  claim canvas.has_drawn(deltas, column, end)

  tiles = canvas.tiles_before(column)
  prove every at in first..end { deltas.has_reached(at, Size(tiles + 1)) } by {
    drawings.a_flat_tile_has_no_deltas(canvas.drawing(at), canvas.band, column, tiles)
    band_deltas.a_flat_tile_can_be_skipped(deltas, at, tiles)
  }
}
