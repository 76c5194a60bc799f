// How a guide's lines follow from the marks of its tiles.
part of drawing

// Whether these are the marks of a tile, and of the row above it.
pub spec fn Drawing.has_marks(self, band: Int, column: Int, marks: Marks) -> Bool {
  opaque
  every y in -1..tile_size {
    every x in 0..tile_size {
      marks.at(x, y) == Int(@mark(tile_size * column + x, tile_size * band + y))
    }
  }
}

// Whether each row of a tile has the marks of the row above it.
pub spec fn Drawing.is_flat(self, band: Int, column: Int) -> Bool {
  opaque
  every y in tile_size * band..tile_size * band + tile_size {
    every x in tile_size * column..tile_size * column + tile_size { @mark(x, y) == @mark(x, y - 1) }
  }
}

proof fn each_line_is_in_its_place(drawing: Drawing, top: Int, bottom: Int, y: Int, place: Int) {
  spec size = line_size(drawing.picture.shape)

  require top <= bottom
  decreases bottom - top

  claim drawing.lines(top, bottom).size == (bottom - top) * size
  claim if 0 <= y < bottom - top and 0 <= place < size {
    drawing.lines(top, bottom).get(y * size + place) == drawing.line_byte(top + y, place)
  }

  unfold drawing.lines(top, bottom)
  if top < bottom {
    each_line_is_in_its_place(drawing, top, bottom - 1, y, place)
  }
}

pub proof fn lines_join(drawing: Drawing, top: Int, middle: Int, bottom: Int) {
  require top <= middle <= bottom
  decreases bottom - top
  claim drawing.lines(top, middle) + drawing.lines(middle, bottom) == drawing.lines(top, bottom)

  if middle < bottom { lines_join(drawing, top, middle, bottom - 1) }
}

proof fn nothing_is_shown_past_the_edge(drawing: Drawing, y: Int, place: Int) {
  spec shape = drawing.picture.shape

  require place >= line_size(shape) - 1

  claim drawing.byte(y, place) == 0

  prove every x in 4 * place..4 * place + 4 { drawing.shown(x, y) is :gone } by {
    unfold drawing.mark(margin(shape) + shape.width - 1 - x, y)
  }
}

proof fn a_bands_bytes(drawing: Drawing, band: Int, y: tile.Offset, place: Int) {
  require place >= 0
  claim drawing.band(band).byte(y, place) == drawing.line_byte(tile_size * band + y, place)

  each_line_is_in_its_place(drawing, tile_size * band, tile_size * band + tile_size, y, place)
  if place >= line_size(drawing.picture.shape) {
    nothing_is_shown_past_the_edge(drawing, tile_size * band + y, place - 1)
  }
}

pub proof fn a_band_has_its_lines(drawing: Drawing, band: Int, rows: Int) {
  spec top = tile_size * band

  require 0 <= rows <= tile_size

  claim drawing.band(band).are_whole()
    and drawing.band(band).first(rows) == drawing.lines(top, top + rows)

  prove every y in 0..tile_size { drawing.band(band).byte(y, 0) == up_filter } by {
    a_bands_bytes(drawing, band, y, 0)
  }

  each_line_is_in_its_place(drawing, top, top + tile_size, 0, 0)
  each_line_is_in_its_place(drawing, top, top + rows, 0, 0)
  lines_join(drawing, top, top + rows, top + tile_size)
}

proof fn a_tiles_bytes(
  drawing: Drawing,
  band: Int,
  column: Int,
  tiles_before: u32,
  marks: Marks,
  y: Int,
  place: Int,
) {
  require drawing.has_marks(band, column, marks),
    column + tiles_before + 1 == column_count(drawing.picture.shape)
  require -1 <= y < tile_size, 0 <= place < row_bytes
  claim marks.byte(y, place) == drawing.byte(tile_size * band + y, row_bytes * tiles_before + place)

  unfold drawing.has_marks(band, column, marks)
}

pub proof fn marks_make_a_tile_of_the_lines(
  drawing: Drawing,
  band: Int,
  column: Int,
  tiles_before: u32,
  marks: Marks,
) {
  require drawing.has_marks(band, column, marks),
    column + tiles_before + 1 == column_count(drawing.picture.shape)
  claim drawing.band(band).has_tile(tiles_before, differences_in(marks))

  first = band_deltas.first_place(tiles_before)
  prove every at in 0..tile_bytes {
    marks.difference(at) == drawing.band(band).byte(at / row_bytes, first + at % row_bytes)
  } by {
    a_bands_bytes(drawing, band, at / row_bytes, first + at % row_bytes)
    a_tiles_bytes(drawing, band, column, tiles_before, marks, at / row_bytes, at % row_bytes)
    a_tiles_bytes(drawing, band, column, tiles_before, marks, at / row_bytes - 1, at % row_bytes)
  }
}

pub proof fn a_flat_tile_has_no_deltas(
  drawing: Drawing,
  band: Int,
  column: Int,
  tiles_before: u32,
) {
  require drawing.is_flat(band, column),
    column + tiles_before + 1 == column_count(drawing.picture.shape)
  claim drawing.band(band).are_flat(tiles_before, Size(tiles_before + 1))

  first = band_deltas.first_place(tiles_before)
  prove every y in 0..tile_size {
    every place in first..first + row_bytes { drawing.band(band).byte(y, place) == 0 }
  } by {
    a_bands_bytes(drawing, band, y, place)
  }
}
