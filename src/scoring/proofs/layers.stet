// Why the slots lead to the right planes, and why a paint that isn't flagged can be left out.
part of layers

spec fn Layers.slot(self, column: Int, paint: Paint) -> Slot {
  if paint < @stride {
    @slots.get((column + 1) * @stride + paint) else empty_slot
  } else {
    empty_slot
  }
}

spec fn Layers.plane_for(self, slot: Slot) -> Plane { @planes.get(slot >> 4) else empty_plane }

spec fn misses(plane: Plane, rows: Plane, columns: u64) -> Bool {
  opaque
  every y in 0..tile_size { plane[y] & rows[y] & columns == 0 }
}

// A flag is only clear if the plane has nothing in that part of the reach.
spec fn is_flagged(slot: Slot, plane: Plane, reach: Reach) -> Bool {
  opaque
  (slot & from_top_left != 0 or misses(plane, reach.top_rows, reach.left_columns))
    and (slot & from_top_right != 0 or misses(plane, reach.top_rows, reach.right_columns))
    and (slot & from_bottom_left != 0 or misses(plane, reach.bottom_rows, reach.left_columns))
    and (slot & from_bottom_right != 0 or misses(plane, reach.bottom_rows, reach.right_columns))
}

proof fn shared_planes_are_flagged(reach: Reach) {
  claim is_flagged(empty_slot, empty_plane, reach) and is_flagged(full_slot, full_plane, reach)
}

proof fn no_column_is_shared(plane: Plane, rows: Plane, found: u64, columns: u64) {
  require every y in 0..tile_size { plane[y] & rows[y] & ~found == 0 }
  claim found & columns != 0 or misses(plane, rows, columns)
}

pub proof fn the_ends_are_bare(layers: Layers) {
  claim every paint: Paint {
    layers.plane_at(-1, paint) == bare_plane(paint)
      and layers.plane_at(layers.columns, paint) == bare_plane(paint)
  }
}

proof fn one_more_is_found(
  quads: [Quad],
  top: Layers,
  bottom: Layers,
  column: Int,
  from: Int,
  next: Paint,
) {
  require are_found(quads, top, bottom, column, from), from <= next < top.stride
  require every paint: Paint {
    if from <= paint < next { not quad_at(top, bottom, column, paint).matters() }
  }

  claim are_found(quads + [quad_at(top, bottom, column, next)], top, bottom, column, next + 1)
}

pub proof fn nothing_else_is_in_reach(
  top: Layers,
  bottom: Layers,
  column: Int,
  paint: Paint,
  x: Int,
  y: Int,
) {
  spec quad = quad_at(top, bottom, column, paint)

  require top.is_like(bottom)

  claim if top.reach.has(x, y) and quad.four(top, bottom).has(x, y) { quad.matters() }

  (four, reach) = (quad.four(top, bottom), top.reach)
  if quad.matters() or not reach.has(x, y) { return }
  shared_planes_are_flagged(reach)
  clear_flags_mean_no_pixel(quad, four, reach, x, y)
}

proof fn clear_flags_mean_no_pixel(quad: Quad, four: Four, reach: Reach, x: Int, y: Int) {
  require is_flagged(quad.top_left, four.top_left, reach),
    is_flagged(quad.top_right, four.top_right, reach)
  require is_flagged(quad.bottom_left, four.bottom_left, reach),
    is_flagged(quad.bottom_right, four.bottom_right, reach)
  require not quad.matters(), reach.has(x, y)
  claim not four.has(x, y)

  misses_each_pixel(four.top_right, reach.top_rows, reach.right_columns, x - tile_size, y)
  misses_each_pixel(four.bottom_left, reach.bottom_rows, reach.left_columns, x, y - tile_size)
  misses_each_pixel(
    four.bottom_right,
    reach.bottom_rows,
    reach.right_columns,
    x - tile_size,
    y - tile_size,
  )
}

proof fn misses_each_pixel(plane: Plane, rows: Plane, columns: u64, x: Int, y: Int) {
  require misses(plane, rows, columns)
  claim not (0 <= y < tile_size and has_bit(rows[y] & columns, x) and has_bit(plane[y], x))
}

proof fn nothing_else_touches(
  top: Layers,
  bottom: Layers,
  column: Int,
  paint: Paint,
  size: SquareSize,
) {
  require top.is_like(bottom), top.reach.is_for_touching(size)
  claim quad_at(top, bottom, column, paint).matters()
    or is_touching(empty_plane, top, bottom, column, paint, size)

  if quad_at(top, bottom, column, paint).matters() { return }
  four = quad_at(top, bottom, column, paint).four(top, bottom)
  prove every x in 0..tile_size + size - 1 {
    every y in 0..tile_size + size - 1 { not four.has(x, y) }
  } by {
    nothing_else_is_in_reach(top, bottom, column, paint, x, y)
  }
}

proof fn a_full_tile_touches(four: Four, size: SquareSize) {
  require four.top_left == full_plane
  claim every pixel: Pixel { four.touches(size, pixel.x, pixel.y) } by {
    unfold four.has(pixel.x, pixel.y)
  }
}

// The left and right words of a row, in the union of the first `count` quads.
spec fn joined_row(quads: [Quad], count: Int, top: Layers, bottom: Layers, y: Int) -> (u64, u64) {
  decreases count

  if count <= 0 or count > quads.size { return (0, 0) }
  (left, right) = joined_row(quads, count - 1, top, bottom, y)
  four = quads[count - 1].four(top, bottom)
  (left | four.left_row(y), right | four.right_row(y))
}

proof fn bits_of_a_joined_row(
  quads: [Quad],
  count: Int,
  top: Layers,
  bottom: Layers,
  x: Int,
  y: Int,
) {
  spec row = joined_row(quads, count, top, bottom, y)

  require 0 <= count <= quads.size
  decreases count

  claim (has_bit(row.0, x) or has_bit(row.1, x - tile_size))
    == any at in 0..count { quads[at].four(top, bottom).has(x, y) }

  if count > 0 {
    bits_of_a_joined_row(quads, count - 1, top, bottom, x, y)
    unfold quads[count - 1].four(top, bottom).has(x, y)
  }
}

proof fn joined_rows_spare_alike(
  quads: [Quad],
  top: Layers,
  bottom: Layers,
  four: Four,
  size: SquareSize,
) {
  require every y in tile_size - size..tile_size {
    (four.top_left[y], four.top_right[y]) == joined_row(quads, quads.size, top, bottom, y)
  }

  require every y in 0..tile_size {
    (four.bottom_left[y], four.bottom_right[y])
      == joined_row(quads, quads.size, top, bottom, tile_size + y)
  }

  claim every y in -1..tile_size {
    every x in 0..tile_size {
      four.spares(size, tile_size + x, tile_size + y)
        == all_spare(quads, top, bottom, size, tile_size + x, tile_size + y)
    }
  }

  prove every y in tile_size - size..2 * tile_size {
    every x in 0..2 * tile_size { four.has(x, y) == any_has(quads, top, bottom, x, y) }
  } by {
    bits_of_a_joined_row(quads, quads.size, top, bottom, x, y)
  }
}

pub proof fn four_tiles_show(
  top: Layers,
  bottom: Layers,
  band: Int,
  column: Int,
  paint: Paint,
  has: fn(Int, Int) -> Bool,
) {
  spec four = quad_at(top, bottom, column, paint).four(top, bottom)
  spec (left, upper) = (tile_size * column, tile_size * band)

  require top.shows(paint, band, has), bottom.shows(paint, band + 1, has)
  require top.columns == bottom.columns, -1 <= column < top.columns

  claim every y in 0..2 * tile_size {
    every x in 0..2 * tile_size { four.has(x, y) == has(left + x, upper + y) }
  } by {
    unfold four.has(x, y)
    pixel = Pixel { x: x % tile_size, y: y % tile_size }
    plane = if y < tile_size {
      top.plane_at(column + x / tile_size, paint)
    } else {
      bottom.plane_at(column + x / tile_size, paint)
    }

    prove is_set(plane, pixel) == has(left + x, upper + y)
    cases x < tile_size, y < tile_size
  }
}

pub proof fn touching_shows(
  plane: Plane,
  top: Layers,
  bottom: Layers,
  band: Int,
  column: Size,
  paint: Paint,
  size: SquareSize,
  pixel: Pixel,
  has: fn(Int, Int) -> Bool,
) {
  spec (left, upper) = (tile_size * column + pixel.x, tile_size * band + pixel.y)

  require top.shows(paint, band, has), bottom.shows(paint, band + 1, has)
  require top.columns == bottom.columns, column < top.columns
  require is_touching(plane, top, bottom, column, paint, size)

  claim is_set(plane, pixel) == any y in upper..upper + size {
    any x in left..left + size { has(x, y) }
  }

  four = quad_at(top, bottom, column, paint).four(top, bottom)
  unfold is_touching(plane, top, bottom, column, paint, size)
  four_tiles_show(top, bottom, band, column, paint, has)
  unfold four.touches(size, pixel.x, pixel.y)
}

pub proof fn a_full_quad_spares_nothing(
  quad: Quad,
  top: Layers,
  bottom: Layers,
  size: SquareSize,
  pixel: Pixel,
) {
  require quad.is_full()
  claim not all_spare([quad], top, bottom, size, tile_size + pixel.x, tile_size + pixel.y)
}

pub proof fn a_quad_that_doesnt_matter_spares_all(
  top: Layers,
  bottom: Layers,
  column: Int,
  size: SquareSize,
  pixel: Pixel,
) {
  spec quad = quad_at(top, bottom, column, paper)
  spec (x, y) = (tile_size + pixel.x, tile_size + pixel.y)

  require top.is_like(bottom), top.reach.is_for_covered(size), not quad.matters()

  claim all_spare([quad], top, bottom, size, x, y)

  nothing_else_is_in_reach(top, bottom, column, paper, x, y)
}
