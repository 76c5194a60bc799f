// Why a tile can be skipped in some guides, and drawn just once for others.
part of guide

spec fn are_in_step(gauge: Gauge, canvas: Canvas) -> Bool {
  identical(gauge.picture, canvas.picture)
    and gauge.ridge == canvas.ridge
    and gauge.band == canvas.band
}

// A tile that's being drawn, and the paints near it.
spec data Scene { canvas: Canvas, gauge: Gauge, column: Size, near: List<Quad>, carvings: Carvings }

spec fn Scene.is_set(self) -> Bool {
  are_in_step(@gauge, @canvas)
    and @canvas.has_tile(@column)
    and @gauge.has_tile(@column)
    and @gauge.are_near(@column, @near)
    and @canvas.stages.has_carvings(@carvings)
}

// Whether none of those paints is carved from stage `start` up to `end`.
spec fn Scene.is_quiet(self, start: Int, end: Int) -> Bool {
  every quad in @near { not start <= @carvings[quad.paint] < end }
}

// Whether a pixel is in the tile, or in the row above it.
spec fn Scene.has(self, x: Int, y: Int) -> Bool {
  0 <= x - tile_size * @column < tile_size and -1 <= y - tile_size * @canvas.band < tile_size
}

proof fn bands_join(drawing: Drawing, start: Int, middle: Int, end: Int) {
  require start <= middle <= end
  claim lines_of(drawing, start, middle) + lines_of(drawing, middle, end)
    == lines_of(drawing, start, end)

  height = drawing.picture.shape.height
  drawings.lines_join(
    drawing,
    min(tile_size * start, height),
    min(tile_size * middle, height),
    min(tile_size * end, height),
  )
}

proof fn each_paint_is_listed(scene: Scene, x: Int, y: Int) {
  require scene.is_set(), scene.has(x, y)
  claim any quad in scene.near { quad.paint == scene.canvas.picture.paint_at(x, y) }

  gauges.a_tiles_own_paints_are_near(
    scene.gauge,
    scene.column,
    x - tile_size * scene.column,
    y - tile_size * scene.canvas.band,
  )
}

proof fn one_paint_is_flat(scene: Scene, deltas: BandDeltas) {
  spec (canvas, column) = (scene.canvas, scene.column)

  require scene.is_set(), canvas.has_drawn(deltas, column, 0)
  require scene.near.size == 1,
    canvas.band > 0,
    tile_size * (canvas.band + 1) <= canvas.shape.height

  claim canvas.has_drawn(deltas, column, canvas.guide_count())

  (left, top) = (tile_size * column, tile_size * canvas.band)
  prove every at in 0..canvas.guide_count() { canvas.drawing(at).is_flat(canvas.band, column) } by {
    drawing = canvas.drawing(at)
    prove every y in top..top + tile_size {
      every x in left..left + tile_size { drawing.mark(x, y) == drawing.mark(x, y - 1) }
    } by {
      a_lone_paints_mark(scene, Size(at), x, y)
      a_lone_paints_mark(scene, Size(at), x, y - 1)
    }
  }

  canvases.flat_tiles_are_skipped(canvas, deltas, column, 0, canvas.guide_count())
}

proof fn a_lone_paints_mark(scene: Scene, at: Size, x: Int, y: Int) {
  spec canvas = scene.canvas

  require scene.is_set(), scene.has(x, y), scene.near.size == 1, at < canvas.guide_count()

  claim canvas.picture.paint_at(x, y) == scene.near[0].paint
  claim not canvas.drawing(at).block().is_fragile(canvas.ridge, x, y)

  each_paint_is_listed(scene, x, y)
  if at < scene.carvings[scene.near[0].paint] { uncarved_pixels_are_kept(scene, at, x, y) }
}

proof fn uncarved_pixels_are_kept(scene: Scene, at: Size, x: Int, y: Int) {
  spec (canvas, column) = (scene.canvas, scene.column)

  require scene.is_set(), scene.has(x, y), at < canvas.guide_count(), scene.is_quiet(0, at + 1)

  claim canvas.drawing(at).mark(x, y) is :keep

  block = canvas.drawing(at).block()
  gauges.uncarved_tiles_are_sturdy(
    scene.gauge,
    column,
    block.inks,
    x - tile_size * column,
    y - tile_size * canvas.band,
  )
}

proof fn uncarved_tiles_are_flat(scene: Scene, deltas: BandDeltas, end: Size) {
  spec (canvas, column) = (scene.canvas, scene.column)

  require scene.is_set(),
    canvas.has_drawn(deltas, column, 0),
    end <= canvas.guide_count(),
    scene.is_quiet(0, end)

  claim canvas.has_drawn(deltas, column, end)

  (left, top) = (tile_size * column, tile_size * canvas.band)
  prove every at in 0..end { canvas.drawing(at).is_flat(canvas.band, column) } by {
    prove every y in top - 1..top + tile_size {
      every x in left..left + tile_size { canvas.drawing(at).mark(x, y) is :keep }
    } by {
      uncarved_pixels_are_kept(scene, Size(at), x, y)
    }
  }

  canvases.flat_tiles_are_skipped(canvas, deltas, column, 0, end)
}

proof fn bare_tiles_are_flat(scene: Scene, deltas: BandDeltas, start: Size) {
  spec (canvas, column) = (scene.canvas, scene.column)

  require scene.is_set(), canvas.has_drawn(deltas, column, start), 0 < start <= canvas.guide_count()
  require every quad in scene.near { scene.carvings[quad.paint] < start }

  claim canvas.has_drawn(deltas, column, canvas.guide_count())

  (left, top) = (tile_size * column, tile_size * canvas.band)
  prove every at in start..canvas.guide_count() {
    canvas.drawing(at).is_flat(canvas.band, column)
  } by {
    prove every y in top - 1..top + tile_size {
      every x in left..left + tile_size { canvas.drawing(at).mark(x, y) is :gone }
    } by {
      each_paint_is_listed(scene, x, y)
    }
  }

  canvases.flat_tiles_are_skipped(canvas, deltas, column, start, canvas.guide_count())
}

proof fn nothing_is_left_to_be_sturdy(scene: Scene, at: Size) {
  spec (canvas, column) = (scene.canvas, scene.column)

  require scene.is_set(),
    at < canvas.guide_count(),
    every quad in scene.near { scene.carvings[quad.paint] <= at }

  claim canvas.drawing(at).block().has_sturdy(canvas.ridge, canvas.band, column, nothing_covered)

  (block, left, top) = (canvas.drawing(at).block(), tile_size * column, tile_size * canvas.band)
  prove every y in -1..tile_size {
    every x in 0..tile_size { not block.is_sturdy(canvas.ridge, left + x, top + y) }
  } by {
    each_paint_is_listed(scene, left + x, top + y)
    blocks.sturdy_pixels_are_raised(block, canvas.ridge, left + x, top + y)
  }
}

proof fn stages_share_their_carving(
  scene: Scene,
  carved: [Quad],
  at: Size,
  other: Size,
  next: Size,
) {
  require scene.is_set(),
    at <= other < next <= scene.canvas.guide_count(),
    scene.is_quiet(at + 1, next)
  require are_carved(carved, scene.near, scene.carvings, at)
  claim scene.gauge.leaves(scene.column, carved, scene.canvas.stages.remaining[other])
}

proof fn stages_share_their_look(scene: Scene, sturdy: Covered, at: Size, other: Size, next: Size) {
  spec (canvas, column) = (scene.canvas, scene.column)

  require scene.is_set(), 0 < at <= other < next <= canvas.guide_count(), scene.is_quiet(at, next)
  require canvas.drawing(at).block().has_sturdy(canvas.ridge, canvas.band, column, sturdy)
  require canvas.drawing(other).block().has_sturdy(canvas.ridge, canvas.band, column, sturdy)

  claim canvas.look_alike(column, at, other)

  (one, another) = (canvas.drawing(at), canvas.drawing(other))
  (left, top) = (tile_size * column, tile_size * canvas.band)
  prove every y in -1..tile_size {
    every x in 0..tile_size {
      one.mark(left + x, top + y) == another.mark(left + x, top + y)
    }
  } by {
    each_paint_is_listed(scene, left + x, top + y)
    prove sturdy.has(x, y) == one.block().is_sturdy(canvas.ridge, left + x, top + y)
  }
}
