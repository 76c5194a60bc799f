// How a picture's pixels follow from its bands'.
part of picture

spec fn is_packed_from(packed: PackedBand, pixels: [Ink]) -> Bool {
  opaque
  (shape, start) = (packed.shape, packed.number * tile_size * packed.shape.width)
  0 <= start <= pixels.size and every column, each in packed.tiles() {
    every pixel: Pixel {
      each.paint_at(pixel)
        == band.paint_in(shape, packed.number, pixels[start..], shape.width, column, pixel)
    }
  }
}

proof fn packing_keeps_each_pixel(picture: Picture, pixels: [Ink], x: Int, y: Int) {
  spec shape = picture.shape

  require pixels.size == shape.width * shape.height, 0 <= x < shape.width, 0 <= y < shape.height
  require every packed in picture.bands { is_packed_from(packed, pixels) }

  claim picture.paint_at(margin(shape) + x, y) == paint_of(pixels[y * shape.width + x])

  (number, column) = (y / tile_size, (margin(shape) + x) / tile_size)
  pixel = Pixel { x: (margin(shape) + x) % tile_size, y: y % tile_size }
  start = number * tile_size * shape.width
  unfold picture.paint_at(margin(shape) + x, y)
  unfold is_packed_from(picture.bands[number], pixels)
  prove start + pixel.y * shape.width == y * shape.width
  prove y * shape.width + x < pixels.size
  unfold band.paint_in(shape, number, pixels[start..], shape.width, column, pixel)
}

pub proof fn each_band_has_its_tiles(picture: Picture, number: Size) {
  require number < picture.bands.size
  claim picture.has_tiles(number, picture.bands[number].tiles())

  prove every column, packed in picture.bands[number].tiles() {
    every pixel: Pixel {
      packed.paint_at(pixel)
        == picture.paint_at(tile_size * column + pixel.x, tile_size * number + pixel.y)
    }
  } by {
    unfold picture.paint_at(tile_size * column + pixel.x, tile_size * number + pixel.y)
  }
}
