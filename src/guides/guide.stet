// Draws each stage as the carver sees it on the block, which is the mirror image of the print.
//
// A tile only looks different when a paint near it is carved, and at the stage after that. So all
// the guides are drawn together, and each look of a tile is worked out once.
part proofs/guide

import parallel
import cpu/simd512
import ../picture/band as bands { column_count, rows_in }
import ../picture/picture as pictures { Part, Picture }
import ../picture/shape { Shape, Side }
import ../picture/tile { Offset, empty_plane, tile_size }
import ../planning/stages as staging { Carvings, Stages }
import ../png/decode { Color }
import ../png/sparse { Strip, StripWriter }
import ../scoring/block as blocks { Block }
import ../scoring/gauge as gauges { Gauge }
import ../scoring/layers { Quad }
import ../scoring/squares { Covered, SquareSize }
import ../scoring/wide_gauge { Sturdy }
import ./band_deltas { BandDeltas }
import ./canvas as canvases { Canvas }
import ./drawing as drawings { Drawing, Mark, line_size }

// A guide's strips, from the top.
pub type Guide { strips: List<Strip> }

// What its PNG's lines are, before they're compressed.
pub spec fn Guide.lines(self) -> List<u8> { @strips.flat_map(strip => strip.lines) }

// Passes `add` the parts of its PNG file.
pub fn Guide.write<E>(self, shape: Shape, resolution: [u8]?, add: fn([u8]) fails E) {
  sparse.assemble(shape, 2, Mark.all.map(mark => Color { rgb: mark.rgb }), resolution, @strips, add)
}

pub fn draw_all(picture: Picture, stages: Stages, ridge: Side) -> List<Guide> {
  // Each guide shows its own stage, mirrored, from the top row to the bottom.
  claim result.size == stages.order.size and every at, guide in result {
    guide.lines() == Drawing { picture, stages, ridge, at }.lines(0, picture.shape.height)
  }

  parts = picture.parts()
  drawn = draw_parts(picture, stages, ridge, parts)
  var guides = List.filled(stages.order.size, Guide { strips: [] })
  for done, strips in take drawn {
    spec end = if done == 0 { 0 } else { parts[done - 1].end }

    invariant every at, guide in guides {
      guide.lines() == lines_of(Drawing { picture, stages, ridge, at }, 0, end)
    }

    spec part = parts[done]
    add_strips(edit guides, strips)
    prove every at, guide in guides {
      guide.lines() == lines_of(Drawing { picture, stages, ridge, at }, 0, part.end)
    } by {
      bands_join(Drawing { picture, stages, ridge, at }, 0, part.start, part.end)
    }
  }

  guides
}

fn add_strips(edit guides: [Guide], take strips: List<Strip>) {
  require strips.size == guides.size
  claim every at, guide in guides {
    guide.lines() == (old guides)[at].lines() + (old strips)[at].lines
  }

  for next, strip in take strips { guides[next].strips.push(strip) }
}

// The lines of the bands from `start` up to `end`.
spec fn lines_of(drawing: Drawing, start: Int, end: Int) -> List<u8> {
  height = drawing.picture.shape.height
  drawing.lines(min(tile_size * start, height), min(tile_size * end, height))
}

spec fn are_drawn(
  strips: [Strip],
  picture: Picture,
  stages: Stages,
  ridge: Side,
  part: Part,
) -> Bool {
  strips.size == stages.order.size and every at, strip in strips {
    strip.lines == lines_of(Drawing { picture, stages, ridge, at }, part.start, part.end)
  }
}

fn draw_parts(picture: Picture, stages: Stages, ridge: Side, parts: [Part]) -> List<List<Strip>> {
  claim result.size == parts.size
    and every at, part in parts { are_drawn(result[at], picture, stages, ridge, part) }

  if SquareSize.of(ridge) is some(size) {
    return parallel.map(parts, part => draw_part(picture, stages, size, part))
  }

  sturdy = parallel.map(stages.remaining, inks => Sturdy.of(picture, inks, ridge))
  wide = Wide { picture, stages, ridge, sturdy }
  parallel.map(parts, part => wide.draw_part(part))
}

simd fn draw_part(picture: Picture, stages: Stages, ridge: SquareSize, part: Part) -> List<Strip> {
  claim are_drawn(result, picture, stages, ridge, part)

  simd512.enable()
  carvings = stages.carvings()
  var canvas = Canvas.above(picture, part.start, stages, ridge), writers = Writers(canvas)
  var gauge = Gauge.above(picture, part.start, ridge), near = List<Quad>(), carved = List<Quad>()
  for band in part.start..part.end {
    invariant canvas.is_for(picture, stages, ridge)
      and canvas.band == band - 1
      and are_in_step(gauge, canvas)
    invariant writers.have_written(canvas, part.start, band)

    canvas.advance(picture)
    gauge.advance(picture)
    writers.start_band(canvas)
    for column in reverse 0..column_count(picture.shape) {
      gauge.find_near(column, edit near)
      draw_tile(canvas, gauge, column, near, carvings, edit carved, edit writers.deltas)
    }

    writers.end_band(canvas, proof_only(part.start))
  }

  writers.finish()
}

// The row above counts as near. So no row differs from it if a whole tile has just one paint near
// it, or before the first is carved, or after the last. `carved` is scratch space.
inline fn draw_tile(
  canvas: Canvas,
  gauge: Gauge,
  column: Size,
  near: [Quad],
  carvings: Carvings,
  edit carved: List<Quad>,
  edit deltas: BandDeltas,
) {
  spec scene = Scene { canvas, gauge, column, near, carvings }
  proved require scene.is_set(), canvas.has_drawn(deltas, column, 0)
  claim canvas.has_drawn(deltas, column, canvas.guide_count())

  if near.size == 1 and canvas.band > 0 and rows_in(canvas.shape, canvas.band) == tile_size {
    proof one_paint_is_flat(scene, deltas)
    return
  }

  var at = next_carving(near, carvings, 0) else panic("no paint is near a tile")
  proof uncarved_tiles_are_flat(scene, deltas, at)
  while at < canvas.guide_count() {
    // The guides before this stage already have the tile.
    invariant at <= canvas.guide_count() and canvas.has_drawn(deltas, column, at)

    next = next_carving(near, carvings, at + 1) else {
      proof nothing_is_left_to_be_sturdy(scene, at)
      canvas.add_tile(column, at, at + 1, nothing_covered, edit deltas)
      proof bare_tiles_are_flat(scene, deltas, Size(at + 1))
      return
    }

    list_carved(near, carvings, at, edit carved)
    sturdy = gauge.sturdy(carved)
    proof stages_share_their_carving(scene, carved, at, at, next)
    canvas.add_tile(column, at, at + 1, sturdy, edit deltas)
    if at + 1 < next {
      prove every other in at + 1..next {
        canvas.drawing(other).block().has_sturdy(canvas.ridge, canvas.band, column, sturdy)
      } by {
        stages_share_their_carving(scene, carved, at, Size(other), next)
      }

      prove every other in at + 2..next {
        canvas.look_alike(column, Size(at + 1), Size(other))
      } by {
        stages_share_their_look(scene, sturdy, Size(at + 1), Size(other), next)
      }

      canvas.add_tile(column, at + 1, next, sturdy, edit deltas)
    }

    at = next
  }
}

const nothing_covered = Covered { plane: empty_plane, row_above: 0 }

// Returns the first stage from `start` on at which one of these paints is carved.
inline fn next_carving(near: [Quad], carvings: Carvings, start: Size) -> Size? {
  claim every quad in near {
    carvings[quad.paint] < start or (result is some(at) and at <= carvings[quad.paint])
  }

  claim if result is some(at) {
    start <= at and any quad in near { carvings[quad.paint] == at }
  }

  var first: Size? = none
  for quad in near {
    carving = carvings[quad.paint]
    if carving >= start { first = min(first else carving, carving) }
  }

  first
}

spec fn are_carved(carved: [Quad], near: [Quad], carvings: Carvings, at: Size) -> Bool {
  (every quad in carved { near.has(quad) and carvings[quad.paint] <= at })
    and every quad in near { carvings[quad.paint] > at or carved.has(quad) }
}

inline fn list_carved(near: [Quad], carvings: Carvings, at: Size, edit carved: List<Quad>) {
  claim are_carved(carved, near, carvings, at)

  carved.clear()
  for quad in near {
    if carvings[quad.paint] <= at { carved.push(quad) }
  }
}

// For a ridge that's wider than a tile, each stage's sturdy pixels are all found first.
type Wide { picture: read Picture, stages: Stages, ridge: Side, sturdy: List<Sturdy> }
  claim @sturdy.size == @stages.order.size and every at, pixels in @sturdy {
    pixels.ridge == @ridge
      and identical(pixels.block, Block { picture: @picture, inks: @stages.remaining[at] })
  }

fn Wide.draw_part(self, part: Part) -> List<Strip> {
  claim are_drawn(result, @picture, @stages, @ridge, part)

  Wide { picture, stages, ridge, sturdy } = self
  var canvas = Canvas.above(picture, part.start, stages, ridge), writers = Writers(canvas)
  for band in part.start..part.end {
    invariant canvas.is_for(picture, stages, ridge) and canvas.band == band - 1
    invariant writers.have_written(canvas, part.start, band)

    canvas.advance(picture)
    writers.start_band(canvas)
    for column in reverse 0..column_count(picture.shape) {
      invariant canvas.has_drawn(writers.deltas, column - 1, 0)

      for at, pixels in sturdy {
        canvas.add_tile(column, at, at + 1, pixels.in_tile(band, column), edit writers.deltas)
      }
    }

    writers.end_band(canvas, proof_only(part.start))
  }

  writers.finish()
}

// A strip of each guide, and the deltas of the band that's being drawn.
type Writers { strips: List<StripWriter>, deltas: BandDeltas }

spec fn Writers.have_written(self, canvas: Canvas, start: Int, end: Int) -> Bool {
  @deltas.line_size == line_size(canvas.shape)
    and @strips.size == canvas.guide_count()
    and every at, strip in @strips { strip.lines == lines_of(canvas.drawing(at), start, end) }
}

fn Writers.new(canvas: Canvas) -> Writers {
  claim every band: Size { result.have_written(canvas, band, band) }

  Writers {
    strips: List.filled(canvas.guide_count(), StripWriter()),
    deltas: BandDeltas(line_size(canvas.shape)),
  }
}

fn Writers.start_band(edit self, canvas: Canvas) {
  proved require @deltas.line_size == line_size(canvas.shape)
  claim canvas.has_drawn(@deltas, column_count(canvas.shape) - 1, 0)

  count = canvas.guide_count()
  @deltas.start_band(
    count,
    proof_only(range_list(0, count).map(at => canvas.drawing(at).band(canvas.band))),
  )
}

fn Writers.end_band(edit self, canvas: Canvas, start: ProofOnly<Size>) {
  proved require canvas.has_advanced(), canvas.has_drawn(@deltas, -1, 0)
  proved require start <= canvas.band, @have_written(canvas, start, canvas.band)
  claim @have_written(canvas, start, canvas.band + 1)

  rows = rows_in(canvas.shape, canvas.band)
  prove every at, lines in @deltas.wanted {
    lines.are_whole()
      and lines_of(canvas.drawing(at), start, canvas.band) + lines.first(rows)
        == lines_of(canvas.drawing(at), start, canvas.band + 1)
  } by {
    drawings.a_band_has_its_lines(canvas.drawing(at), canvas.band, rows)
    bands_join(canvas.drawing(at), start, canvas.band, canvas.band + 1)
  }

  @deltas.write(rows, proof_only(column_count(canvas.shape)), edit @strips)
}

fn Writers.finish(take self) -> List<Strip> {
  claim result.size == (old @strips).size
    and every at, strip in result { strip.lines == (old @strips)[at].lines }

  var finished = List<Strip>()
  for done, writer in take @strips {
    invariant finished.size == done
      and every at, strip in finished { strip.lines == (old @strips)[at].lines }

    finished.push(writer.finish())
  }

  finished
}
