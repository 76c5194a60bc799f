// Facts about a tile's planes.
part of tile

proof fn count_along_row(plane: Plane, y: Offset, end: Int) {
  require 0 <= end <= tile_size
  claim all_pixels()[..tile_size * y + end].count(pixel => is_set(plane, pixel))
    == all_pixels()[..tile_size * y].count(pixel => is_set(plane, pixel))
      + range_list(0, end).count(x => has_bit(plane[y], x))

  if end > 0 {
    count_along_row(plane, y, end - 1)
    is_listed(Pixel { x: end - 1, y })
  }
}

pub proof fn is_listed(pixel: Pixel) {
  claim all_pixels()[tile_size * pixel.y + pixel.x] == pixel

  unfold all_pixels()
}
