// Facts about a tile's planes.
part of tile

pub spec fn bits_below(word: u64, end: Int) -> Int {
  range_list(0, end).count(k => has_bit(word, k))
}

proof fn count_along_row(plane: Plane, y: Offset, end: Int) {
  require 0 <= end <= tile_size
  claim all_pixels()[..tile_size * y + end].count(pixel => is_set(plane, pixel))
    == all_pixels()[..tile_size * y].count(pixel => is_set(plane, pixel))
      + range_list(0, end).count(x => has_bit(plane[y], x))

  if end > 0 {
    count_along_row(plane, y, end - 1)
    is_listed(Pixel { x: end - 1, y })
  }
}

pub proof fn is_listed(pixel: Pixel) { claim all_pixels()[tile_size * pixel.y + pixel.x] == pixel }

pub proof fn one_more_plane(tile: Tile, longer: Tile) {
  spec last = tile.planes.size

  require longer.ground == tile.ground, longer.planes.size == last + 1
  require every at in 0..last {
    longer.paints[at] == tile.paints[at] and longer.planes[at] == tile.planes[at]
  }

  claim every pixel: Pixel {
    longer.paint_at(pixel)
      == if is_set(longer.planes[last], pixel) { longer.paints[last] } else { tile.paint_at(pixel) }
  }
}

pub proof fn repainting_each_pixel(tile: Tile, changed: Tile, paints: [Paint]) {
  require changed.planes == tile.planes, changed.ground == repainted(tile.ground, paints)
  require every at, paint in tile.paints { changed.paints[at] == repainted(paint, paints) }
  claim every pixel: Pixel {
    changed.paint_at(pixel) == repainted(tile.paint_at(pixel), paints)
  } by {
    prove every count in 0..tile.planes.size + 1 {
      changed.paint_after(count, pixel) == repainted(tile.paint_after(count, pixel), paints)
    }
  }
}

pub proof fn has_no_other_paint(tile: Tile, ink_count: Int, pixel: Pixel) {
  require tile.has_only(ink_count)
  claim tile.paint_at(pixel) <= ink_count
}

pub proof fn counts_none_or_all(plane: Plane) {
  spec count = all_pixels().count(pixel => is_set(plane, pixel))
  claim 0 <= count <= tile_size * tile_size
  claim every pixel: Pixel {
    if is_set(plane, pixel) { count > 0 } else { count < tile_size * tile_size }
  } by {
    is_listed(pixel)
  }
}

pub proof fn is_empty_or_full_by_its_count(plane: Plane) {
  spec count = all_pixels().count(pixel => is_set(plane, pixel))
  claim if count == 0 { plane == empty_plane } by { same_pixels_are_equal(plane, empty_plane) }
  claim if count == tile_size * tile_size { plane == full_plane } by {
    same_pixels_are_equal(plane, full_plane)
  }

  counts_none_or_all(plane)
}

proof fn same_pixels_are_equal(a: Plane, b: Plane) {
  require every pixel: Pixel { is_set(a, pixel) == is_set(b, pixel) }
  claim a == b

  prove every y in 0..tile_size { a[y] == b[y] } by {
    prove every x in 0..tile_size { is_set(a, Pixel { x, y }) == is_set(b, Pixel { x, y }) }
    same_bits_are_equal(a[y], b[y])
  }
}

proof fn same_bits_are_equal(a: u64, b: u64) {
  require every k in 0..64 { has_bit(a, k) == has_bit(b, k) }
  claim a == b by bits
}

pub proof fn counts_compare(
  pixels: [Pixel],
  is_in: fn(Pixel) -> Bool,
  is_in_more: fn(Pixel) -> Bool,
) {
  require every pixel: Pixel {
    if is_in(pixel) { is_in_more(pixel) }
  }

  decreases pixels.size
  claim 0 <= pixels.count(is_in) <= pixels.count(is_in_more)

  if pixels.size > 0 { counts_compare(pixels[..pixels.size - 1], is_in, is_in_more) }
}

pub proof fn all_count_alike(is_in: fn(Pixel) -> Bool, answer: Bool) {
  require every pixel: Pixel { is_in(pixel) == answer }
  claim all_pixels().count(is_in) == if answer { tile_size * tile_size } else { 0 }
}
