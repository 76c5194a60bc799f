// Draws each stage as the carver sees it on the block, which is the mirror image of the print.
//
// A tile only looks different when a paint near it is carved, and at the stage after that. So all
// the guides are drawn together, and each look of a tile is worked out once.
import parallel
import cpu/simd512
import ./band { Band, column_count, on_block, rows_in }
import ./changes { Changes }
import ./drawing { Drawing, Mark, line_size }
import ./gauge { Gauge }
import ./layers { Quad }
import ./marks { Marks }
import ./picture { Part, Picture }
import ./png/sparse { Strip, StripWriter }
import ./shape { Shape, Side }
import ./squares { Covered, SquareSize }
import ./stages { Stages }
import ./tile { Plane, difference, empty_plane, paint_of, tile_size, union }
import ./wide_gauge { Sturdy }

// A guide's strips, from the top.
pub type Guide { strips: List<Strip> }

// Passes `add` the parts of its PNG file.
pub fn Guide.write<E>(self, shape: Shape, resolution: [u8]?, add: fn([u8]) fails E) {
  sparse.assemble(shape, Mark.all.map(mark => mark.rgb), resolution, @strips, add)
}

pub fn draw_all(picture: Picture, stages: Stages, ridge: Side) -> List<Guide> {
  parts = if SquareSize.of(ridge) is some(size) {
    parallel.map(picture.parts(), part => draw_part(picture, stages, size, part))
  } else {
    sturdy = parallel.map(stages.remaining, inks => Sturdy.of(picture, inks, ridge))
    parallel.map(picture.parts(), part => draw_wide_part(picture, stages, ridge, sturdy, part))
  }

  var guides = List.filled(stages.order.size, Guide { strips: [] })
  for strips in take parts {
    for at, strip in take strips { guides[at].strips.push(strip) }
  }

  guides
}

// A guide is mirrored, so its tiles are added from the right.
simd fn draw_part(picture: Picture, stages: Stages, ridge: SquareSize, part: Part) -> List<Strip> {
  simd512.enable()
  stage_count = stages.order.size

  // Paper is carved at the first stage, and each ink at the one after its own.
  var carved_at = [Size(0); 257]
  for at, ink in stages.order { carved_at[paint_of(ink)] = at + 1 }

  // The paints near a tile, in the order that they're carved.
  var carvings = List<Size>(), quads = List<Quad>(), near = List<Quad>()
  var gauge = Gauge.above(picture, part.start, ridge)
  draw_bands(picture, stages, proof_only(ridge), part, (edit canvas) => {
    gauge.advance(picture)
    for column in reverse 0..column_count(picture.shape) {
      carvings.clear()
      quads.clear()
      gauge.find_near(column, edit near)
      for quad in near {
        earlier = carvings.count(at => at < carved_at[quad.paint])
        carvings.insert(earlier, carved_at[quad.paint])
        quads.insert(earlier, quad)
      }

      // The row above counts as near. So no row differs from it if there's just one paint, or
      // before the first is carved, or after the last.
      if carvings.size == 1 and canvas.band > 0 { continue }
      for done, at in carvings {
        if at == stage_count { break }
        next = carvings.get(done + 1) else {
          canvas.add_tile(column, at, at + 1, nothing_covered)
          break
        }

        sturdy = gauge.sturdy(quads[..done + 1])
        canvas.add_tile(column, at, at + 1, sturdy)
        if at + 1 < next { canvas.add_tile(column, at + 1, next, sturdy) }
      }
    }
  })
}

fn draw_wide_part(
  picture: Picture,
  stages: Stages,
  ridge: Side,
  sturdy: [Sturdy],
  part: Part,
) -> List<Strip> {
  draw_bands(picture, stages, proof_only(ridge), part, (edit canvas) => {
    for column in reverse 0..column_count(picture.shape) {
      for at, pixels in sturdy {
        canvas.add_tile(column, at, at + 1, pixels.in_tile(canvas.band, column))
      }
    }
  })
}

// Returns a strip for each stage.
inline fn draw_bands(
  picture: Picture,
  stages: Stages,
  ridge: ProofOnly<Side>,
  part: Part,
  add_tiles: fn(edit Canvas),
) -> List<Strip> {
  var writers = List.filled(stages.order.size, StripWriter())
  var canvas = Canvas { shape: picture.shape, stages, found: Changes(line_size(picture.shape)) }

  if part.start > 0 { picture.bands[part.start - 1].open(edit canvas.tiles) }
  for band in part.start..part.end {
    canvas.band = band
    swap(edit canvas.tiles_above, edit canvas.tiles)
    picture.bands[band].open(edit canvas.tiles)
    canvas.found.start_band(
      stages.order.size,
      proof_only(
        range_list(0, stages.order.size)
          .map(at => Drawing { picture, stages, ridge, at: Size(at) }.band(band))
      ),
    )
    add_tiles(edit canvas)
    canvas.found.write(
      rows_in(picture.shape, band),
      proof_only(column_count(picture.shape)),
      edit writers,
    )
  }

  var strips = List<Strip>()
  for writer in take writers { strips.push(writer.finish()) }
  strips
}

// One band of every guide.
type Canvas {
  shape: Shape,
  stages: Stages,
  found: Changes,
  band: Size = 0,
  tiles: Band = Band(),
  tiles_above: Band = Band(),
}

const nothing_covered = Covered { plane: empty_plane, row_above: 0 }

// Adds a tile to the guides from stage `at` up to `end`, which all show it in the same way.
simd fn Canvas.add_tile(edit self, column: Size, at: Size, end: Size, sturdy: Covered) {
  simd512.enable()
  stage = @stages.at(at, @tiles.tile(column), on_block(@shape, @band, column))
  var marks = Marks {
    high: stage.raised,
    low: union(stage.carve, difference(stage.raised, sturdy.plane)),
    high_above: 0,
    low_above: 0,
  }

  if @band > 0 {
    above = @tiles_above.tile(column)
    before = if at == 0 {
      on_block(@shape, @band, column)[0]
    } else {
      above.last_row_of(@stages.remaining[at - 1])
    }

    marks.high_above = above.last_row_of(@stages.remaining[at])
    marks.low_above = before & ~sturdy.row_above  // Those are either carved or fragile.
  }

  @found.add(marks, u32(column_count(@shape) - 1 - column), at, end)
}
