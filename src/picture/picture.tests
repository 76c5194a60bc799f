import ./plain_pictures { Patches, drawn, opened, random_sketch, untile }
import ./tile { paint_of }

fn Picture.has_any(self, inks: [Ink]) -> List<Bool> {
  untile(@shape, (band, column) => opened(self, band).tile(column).pixels_of(InkSet.of(inks)))
}

test "a plane has the picture's rightmost pixel in its highest bit" {
  tiles = opened(drawn(["00.1", ".110"]).picture(), 0)
  expect tiles.tile(0).pixels_of(InkSet.of([0]))[..3] == [0b0011 << 60, u64(0b1000) << 60, 0]
}

test "a tile of one ink needs no plane" {
  expect opened(Picture.pack(Shape { width: 128, height: 64 }, [7; 128 * 64]), 0)
    .tile(each(0, 1)).planes
    .is_empty()
}

test "each ink has its own pixels and no others" {
  sketch =
    random_sketch(Shape { width: each(1, 63, 64, 65, 128, 200), height: each(5, 64, 130) }, 3, 7)
  for ink in sketch.inks() {
    expect sketch.picture().has_any([ink]) == sketch.has_any([ink])
  }
}

test "the pixels of several inks" (patches: Patches, chosen: u8) {
  sketch = patches.sketch()
  packed = sketch.picture()
  inks = sketch.inks().filter(ink => (chosen >> ink) & 1 == 1)
  expect packed.has_any(inks) == sketch.has_any(inks)
  expect inks.sum(ink => packed.areas[ink]) == sketch.pixels.count(pixel => inks.has(pixel))
}

test "two inks can be repainted as one" {
  sketch = random_sketch(Shape { width: 130, height: 70 }, 3, 7)
  var packed = sketch.picture()
  packed.repaint([paint_of(0), paper, paint_of(0)], 1)
  expect packed.has_any([0]) == sketch.has_any([0, 2])
  expect packed.areas == [sketch.pixels.count(pixel => pixel is 0 | 2)]
}
