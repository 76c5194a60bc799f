// Facts about a tile's planes.
part of tile

proof fn count_along_row(plane: Plane, y: Offset, end: Int) {
  require 0 <= end <= tile_size
  claim all_pixels()[..tile_size * y + end].count(pixel => is_set(plane, pixel))
    == all_pixels()[..tile_size * y].count(pixel => is_set(plane, pixel))
      + range_list(0, end).count(x => has_bit(plane[y], x))

  if end > 0 {
    count_along_row(plane, y, end - 1)
    is_listed(Pixel { x: end - 1, y })
  }
}

pub proof fn is_listed(pixel: Pixel) {
  claim all_pixels()[tile_size * pixel.y + pixel.x] == pixel

  unfold all_pixels()
}

pub proof fn one_more_plane(tile: Tile, longer: Tile) {
  spec last = tile.planes.size

  require longer.ground == tile.ground, longer.planes.size == last + 1
  require every at in 0..last {
    longer.paints[at] == tile.paints[at] and longer.planes[at] == tile.planes[at]
  }

  claim every pixel: Pixel {
    longer.paint_at(pixel)
      == if is_set(longer.planes[last], pixel) { longer.paints[last] } else { tile.paint_at(pixel) }
  } by {
    prove every count in 0..last + 1 {
      longer.paint_after(count, pixel) == tile.paint_after(count, pixel)
    }
  }
}

pub proof fn repainting_each_pixel(tile: Tile, changed: Tile, paints: [Paint]) {
  require changed.planes == tile.planes, changed.ground == repainted(tile.ground, paints)
  require every at, paint in tile.paints { changed.paints[at] == repainted(paint, paints) }
  claim every pixel: Pixel {
    changed.paint_at(pixel) == repainted(tile.paint_at(pixel), paints)
  } by {
    prove every count in 0..tile.planes.size + 1 {
      changed.paint_after(count, pixel) == repainted(tile.paint_after(count, pixel), paints)
    }
  }
}

pub proof fn has_no_other_paint(tile: Tile, ink_count: Int, pixel: Pixel) {
  require tile.has_only(ink_count)
  claim tile.paint_at(pixel) <= ink_count

  prove every count in 0..tile.planes.size + 1 { tile.paint_after(count, pixel) <= ink_count }
}

pub proof fn counts_none_or_all(plane: Plane) {
  spec count = all_pixels().count(pixel => is_set(plane, pixel))
  claim 0 <= count <= tile_size * tile_size
  claim every pixel: Pixel {
    if is_set(plane, pixel) { count > 0 } else { count < tile_size * tile_size }
  } by {
    is_listed(pixel)
  }
}
