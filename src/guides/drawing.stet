// What a stage's guide should show, a pixel at a time. The claims about guides are in these terms.
part proofs/drawing

import ../picture/band { column_count, margin }
import ../picture/picture as pictures { Picture }
import ../picture/shape { Shape, Side }
import ../picture/tile { paint_of, tile_size }
import ../planning/stages as staging { Stages }
import ../png/sparse { up_filter }
import ../scoring/block as blocks { Block }
import ./band_deltas { LineSize, Lines }
import ./marks as marking { Marks, byte_of, row_bytes, tile_bytes }
import ./tile_deltas { differences_in }

// A mark's position is its index in the palette. Its high bit says that the pixel stays raised, and
// its low bit that it needs attention. The colors differ in lightness too, for a gray copy.
pub table Mark | rgb: u32 | color: Str | meaning: Str {
  gone         | 0xffffff | "white"    | "already carved away"
  carve        | 0xffa542 | "orange"   | "carve this away now"
  keep         | 0x26262b | "black"    | "leave raised"
  fragile      | 0x1f7cff | "blue"     | "leave raised, and take care: it's thinner than will hold"
}

pub spec data Drawing { picture: Picture, stages: Stages, ridge: Side, at: Size }
  where at < stages.remaining.size

pub spec fn Drawing.block(self) -> Block {
  Block { picture: @picture, inks: @stages.remaining[@at] }
}

// The first stage starts from the uncut block.
pub spec fn Drawing.was_raised(self, x: Int, y: Int) -> Bool {
  if @at == 0 { return @picture.is_on_block(x, y) }
  Block { picture: @picture, inks: @stages.remaining[@at - 1] }.is_raised(x, y)
}

// The mark for a pixel of the print.
pub spec fn Drawing.mark(self, x: Int, y: Int) -> Mark {
  opaque
  if @block().is_fragile(@ridge, x, y) { return :fragile }
  if @block().is_raised(x, y) { :keep } else if @was_raised(x, y) { :carve } else { :gone }
}

// What the artist gets by following the marks.
pub proof fn the_marks_show_the_stage(drawing: Drawing, x: Int, y: Int) {
  spec (order, at) = (drawing.stages.order, drawing.at)
  spec (mark, paint) = (drawing.mark(x, y), drawing.picture.paint_at(x, y))

  // Nothing that's to be carved, or is shown as gone, is needed by this ink or a later one.
  claim if mark is :carve | :gone {
    every ink in order[at..] { paint != paint_of(ink) }
  }

  // What's to be left is just what `stages.prints` has this stage print.
  claim (mark is :keep | :fragile) == staging.is_raised(order, at, paint)

  // What's shown as gone is just what the last stage didn't print.
  claim (mark is :gone)
    != if at == 0 {
      drawing.picture.is_on_block(x, y)
    } else {
      staging.is_raised(order, at - 1, paint)
    }

  unfold drawing.mark(x, y)
  pictures.inks_are_on_the_block(drawing.picture, x, y)
}

// What the guide has, x pixels from its left edge. It's the mirror image of the print.
pub spec fn Drawing.shown(self, x: Int, y: Int) -> Mark {
  @mark(margin(@picture.shape) + @picture.shape.width - 1 - x, y)
}

pub spec fn Drawing.byte(self, y: Int, place: Int) -> u8 {
  opaque
  x = 4 * place
  byte_of(Int(@shown(x, y)), Int(@shown(x + 1, y)), Int(@shown(x + 2, y)), Int(@shown(x + 3, y)))
}

// A PNG's line is its filter, and then each byte of the row less the one above it.
pub spec fn Drawing.line_byte(self, y: Int, place: Int) -> u8 {
  if place == 0 { up_filter } else { @byte(y, place - 1) -% @byte(y - 1, place - 1) }
}

pub fn line_size(shape: Shape) -> LineSize { 1 + shape.width.ceil_div(4) }

pub spec fn Drawing.lines(self, top: Int, bottom: Int) -> List<u8> {
  opaque

  decreases bottom - top
  claim if bottom <= top { result.is_empty() }

  if bottom <= top { return [] }
  @lines(top, bottom - 1)
    + range_list(0, line_size(@picture.shape)).map(place => @line_byte(bottom - 1, place))
}

pub spec fn Drawing.band(self, band: Int) -> Lines {
  Lines {
    bytes: @lines(tile_size * band, tile_size * band + tile_size),
    size: line_size(@picture.shape),
  }
}
