// Draws each stage as the carver sees it on the block, which is the mirror image of the print.
//
// A tile only looks different when a paint near it is carved, and at the stage after that. So all
// the guides are drawn together, and each look of a tile is worked out once.
import parallel
import cpu/simd512
import ./changes { Changes, Marks }
import ./gauge { Gauge }
import ./layers { Quad }
import ./picture { Picture, Part, column_count, on_block, rows_in }
import ./shape { Shape, Side }
import ./png/sparse { Strip, StripWriter }
import ./squares { Covered, SquareSize }
import ./stages { Stages }
import ./tile { Plane, difference, empty_plane, paint_of, tile_size, union }
import ./wide_gauge { Sturdy }

// A mark's position is its index in the palette. Its high bit says that the pixel stays raised, and
// its low bit that it needs attention. The colors differ in lightness too, for a gray copy.
pub table Mark | rgb: u32 | color: Str | meaning: Str {
  gone         | 0xffffff | "white"    | "already carved away"
  carve        | 0xffa542 | "orange"   | "carve this away now"
  keep         | 0x26262b | "black"    | "leave raised"
  fragile      | 0x1f7cff | "blue"     | "leave raised, and take care: it's thinner than will hold"
}

// A guide's strips, from the top.
pub type Guide { strips: List<Strip> }

// Replaces `file` with the guide as a PNG.
pub fn Guide.write(self, shape: Shape, resolution: [u8]?, edit file: List<u8>) {
  sparse.assemble(shape, Mark.all.map(mark => mark.rgb), resolution, @strips, edit file)
}

pub fn draw_all(picture: Picture, stages: Stages, ridge: Side) -> List<Guide> {
  parts = if SquareSize.of(ridge) is some(size) {
    parallel.map(picture.parts(), part => draw_part(picture, stages, size, part))
  } else {
    sturdy = parallel.map(stages.remaining, inks => Sturdy.of(picture, inks, ridge))
    parallel.map(picture.parts(), part => draw_wide_part(picture, stages, sturdy, part))
  }

  var guides = List.filled(stages.order.size, Guide { strips: [] })
  for strips in take parts {
    for at, strip in take strips { guides[at].strips.push(strip) }
  }

  guides
}

simd fn draw_part(picture: Picture, stages: Stages, ridge: SquareSize, part: Part) -> List<Strip> {
  simd512.enable()
  stage_count = stages.order.size

  // Paper is carved at the first stage, and each ink at the one after its own.
  var carved_at = [Size(0); 257]
  for at, ink in stages.order { carved_at[paint_of(ink)] = at + 1 }

  // The paints near a tile, in the order that they're carved.
  var carvings = List<Size>(), quads = List<Quad>()
  var gauge = Gauge.above(picture, part.start, ridge)
  draw_bands(picture, stages, part, (band, edit found) => {
    gauge.advance(picture)
    for column in reverse 0..column_count(picture.shape) {
      carvings.clear()
      quads.clear()
      gauge.each_paint_near(column, (paint, quad) => {
        earlier = carvings.count(at => at < carved_at[paint])
        carvings.insert(earlier, carved_at[paint])
        quads.insert(earlier, quad)
      })

      // The row above counts as near. So no row differs from it if there's just one paint, or
      // before the first is carved, or after the last.
      if carvings.size == 1 and band > 0 { continue }
      place = Place { band, column }
      for done, at in carvings {
        if at == stage_count { break }
        next = carvings.get(done + 1) else {
          add_tile(picture, stages, place, at, at + 1, nothing_covered, edit found)
          break
        }

        sturdy = gauge.sturdy(quads[..done + 1])
        add_tile(picture, stages, place, at, at + 1, sturdy, edit found)
        if at + 1 < next {
          add_tile(picture, stages, place, at + 1, next, sturdy, edit found)
        }
      }
    }
  })
}

fn draw_wide_part(picture: Picture, stages: Stages, sturdy: [Sturdy], part: Part) -> List<Strip> {
  draw_bands(picture, stages, part, (band, edit found) => {
    for column in reverse 0..column_count(picture.shape) {
      for at, pixels in sturdy {
        add_tile(
          picture,
          stages,
          Place { band, column },
          at,
          at + 1,
          pixels.in_tile(band, column),
          edit found,
        )
      }
    }
  })
}

// Returns a strip for each stage.
inline fn draw_bands(
  picture: Picture,
  stages: Stages,
  part: Part,
  add_tiles: fn(Size, edit Changes),
) -> List<Strip> {
  var writers = List.filled(stages.order.size, StripWriter())
  var found = Changes(picture.shape, stages.order.size)
  for band in part.start..part.end {
    add_tiles(band, edit found)
    found.write(rows_in(picture.shape, band), edit writers)
  }

  var strips = List<Strip>()
  for writer in take writers { strips.push(writer.finish()) }
  strips
}

data Place { band: Size, column: Size }

const nothing_covered = Covered { plane: empty_plane, row_above: 0 }

// Adds a tile to the guides from stage `at` up to `end`, which all show it in the same way.
simd fn add_tile(
  picture: Picture,
  stages: Stages,
  place: Place,
  at: Size,
  end: Size,
  sturdy: Covered,
  edit found: Changes,
) {
  simd512.enable()
  Place { band, column } = place
  own = stages.at(at, picture.bands[band].tile(column), on_block(picture.shape, band, column))
  var marks = Marks {
    high: own.raised,
    low: union(own.carve, difference(own.raised, sturdy.plane)),
    high_above: 0,
    low_above: 0,
  }

  if band > 0 {
    above =
      stages.at(at, picture.bands[band - 1].tile(column), on_block(picture.shape, band - 1, column))
    marks.high_above = above.raised[tile_size - 1]
    marks.low_above = above.carve[tile_size - 1] | (marks.high_above & ~sturdy.row_above)
  }

  found.add(marks, column_count(picture.shape) - 1 - column, at, end)
}
