// How a picture's pixels follow from its bands'.
part of picture

spec fn is_packed_from(packed: PackedBand, pixels: [Ink]) -> Bool {
  opaque
  (shape, start) = (packed.shape, packed.number * tile_size * packed.shape.width)
  0 <= start <= pixels.size and every column, each in packed.tiles() {
    every pixel: Pixel {
      each.paint_at(pixel)
        == band.paint_in(shape, packed.number, pixels[start..], shape.width, column, pixel)
    }
  }
}

proof fn packing_keeps_each_pixel(picture: Picture, pixels: [Ink], x: Int, y: Int) {
  spec shape = picture.shape

  require pixels.size == shape.width * shape.height, 0 <= x < shape.width, 0 <= y < shape.height
  require every packed in picture.bands { is_packed_from(packed, pixels) }

  claim picture.paint_at(margin(shape) + x, y) == paint_of(pixels[y * shape.width + x])

  unfold picture.paint_at(margin(shape) + x, y)
}

pub proof fn a_used_ink_has_an_area(picture: Picture, x: Int, y: Int) {
  spec paint = picture.paint_at(x, y)
  claim paint == paper or (paint <= picture.ink_count() and picture.areas[paint - 1] > 0)

  inks_are_on_the_block(picture, x, y)
  if paint == paper { return }
  inks = InkSet.of([Ink(paint - 1)])
  ink_areas.total_of_one(picture.areas, inks, Ink(paint - 1))
  unfold picture.paint_at(x, y)
  tile.is_listed(Pixel { x: x % tile_size, y: y % tile_size })
  prove picture.bands[y / tile_size].tiles()[x / tile_size].area_of(inks) > 0
  prove picture.bands[y / tile_size].area_of(inks) > 0
  prove every packed in picture.bands { packed.area_of(inks) >= 0 }
}
