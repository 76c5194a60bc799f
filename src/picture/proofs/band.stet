// Why packing and repainting keep each pixel, and each ink's area.
part of band

spec fn Source.is_read_into(self, plane: Plane, rows: Int, ink: Ink) -> Bool {
  every y in 0..tile_size {
    every x in 0..tile_size {
      has_bit(plane[y], x) == (y < rows and @corner.get(y * @stride + x) == ink)
    }
  }
}

spec fn Source.area_outside(self, left: Plane, inks: InkSet) -> Int {
  opaque
  all_pixels().count(pixel => not is_set(left, pixel) and is_among(@paint_at(pixel), inks))
}

spec fn tile_from(start: Int, ground: Paint, paints: [Paint], planes: [Plane]) -> Tile {
  require 0 <= start <= paints.size, paints.size == planes.size

  Tile { ground, paints: paints[start..], planes: planes[start..] }
}

spec fn Index.is_whole(self, planes: [Plane]) -> Bool {
  @starts.size == @grounds.size + 1
    and @paints.size == planes.size
    and @starts[@grounds.size] == planes.size
    and every start in @starts { start <= planes.size }
}

proof fn one_more_tile(index: Index, planes: [Plane], longer: Index, more: [Plane], ground: Paint) {
  require index.is_whole(planes), longer.is_whole(more), longer.grounds == index.grounds + [ground]
  require index.starts.is_prefix_of(longer.starts),
    index.paints.is_prefix_of(longer.paints),
    planes.is_prefix_of(more)
  claim longer.tiles(more)
    == index.tiles(planes) + [tile_from(planes.size, ground, longer.paints, more)]
}

proof fn one_ink_is_taken(source: Source, left: Plane, plane: Plane, rest: Plane, ink: Ink) {
  spec area = all_pixels().count(pixel => is_set(plane, pixel))

  require every pixel: Pixel {
    is_set(rest, pixel) == (is_set(left, pixel) and not is_set(plane, pixel))
  }

  require every pixel: Pixel {
    if is_set(plane, pixel) {
      is_set(left, pixel) and source.paint_at(pixel) == paint_of(ink)
    }
  }

  claim all_pixels().count(pixel => is_set(left, pixel))
    == all_pixels().count(pixel => is_set(rest, pixel)) + area
  claim every inks: InkSet {
    source.area_outside(rest, inks)
      == source.area_outside(left, inks) + if inks.has(ink) { area } else { 0 }
  } by {
    unfold source.area_outside(rest, inks)
    unfold source.area_outside(left, inks)
    cases inks.has(ink)
  }
}

proof fn all_is_taken(source: Source, packed: Tile, inks: InkSet) {
  require every pixel: Pixel { packed.paint_at(pixel) == source.paint_at(pixel) }
  claim every left: Plane {
    if all_pixels().count(pixel => is_set(left, pixel)) == 0 {
      source.area_outside(left, inks) == packed.area_of(inks)
    }
  } by {
    tile.counts_none_or_all(left)
    unfold source.area_outside(left, inks)
  }
}

proof fn repainting_each_tile(
  index: Index,
  changed: Index,
  planes: [Plane],
  paints: [Paint],
  ink_count: Size,
) {
  require every paint in paints { paint <= ink_count }
  require changed.starts == index.starts,
    changed.grounds.size == index.grounds.size,
    changed.paints.size == index.paints.size
  require every at, paint in index.grounds { changed.grounds[at] == repainted(paint, paints) }
  require every at, paint in index.paints { changed.paints[at] == repainted(paint, paints) }
  claim every column, packed in changed.tiles(planes) {
    packed.has_only(ink_count) and every pixel: Pixel {
      packed.paint_at(pixel) == repainted(index.tiles(planes)[column].paint_at(pixel), paints)
    }
  } by {
    tile.repainting_each_pixel(index.tile(planes, column), changed.tile(planes, column), paints)
  }
}

proof fn repainting_moves_areas(tiles: [Tile], changed: [Tile], paints: [Paint], inks: InkSet) {
  spec earlier = ink_areas.inks_that_become(paints, inks)

  require are_repainted(tiles, changed, paints)

  claim changed.sum(packed => packed.area_of(inks)) == tiles.sum(packed => packed.area_of(earlier))

  prove every column in 0..tiles.size {
    changed[column].area_of(inks) == tiles[column].area_of(earlier)
  }
}
