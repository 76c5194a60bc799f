import ./plain_pictures { Patches, drawn, random_sketch, unpack }

test "a plane has its leftmost pixel in the lowest bit" {
  expect drawn(["00.1", ".110"]).picture().planes == [[0b0011, 0b1000], [0b1000, 0b0110]]
}

test "a row that fills its words gets one more, for the spare bit" {
  expect drawn(["0".repeat(64)]).picture().planes == [[u64.max_value(), 0]]
}

test "each plane has its ink's pixels and no others" {
  sketch = random_sketch(Shape { width: each(1, 63, 64, 65, 128, 200), height: 5 }, 3, 7)
  for ink, plane in sketch.picture().planes {
    expect unpack(sketch.shape, plane) == sketch.has_any([Ink(ink)])
  }
}

test "the pixels of several inks" (patches: Patches, chosen: u8) {
  sketch = patches.sketch()
  inks = sketch.inks().filter(ink => (chosen >> ink) & 1 == 1)
  union = sketch.picture().pixels_of(inks)
  expect unpack(sketch.shape, union) == sketch.has_any(inks)
  expect count_pixels(union) == sketch.pixels.count(pixel => inks.has(pixel))
}
