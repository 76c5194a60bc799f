import random
import ./plain_pictures { Patches, drawn, paper, unpack }

test "the paper goes first, and then each ink once it's printed" {
  picture = drawn([".011"]).picture()
  expect stage_at(picture, [1, 0], 0) == Stage { ink: 1, carve: [0b0001], raised: [0b1110] }
  expect stage_at(picture, [1, 0], 1) == Stage { ink: 0, carve: [0b1100], raised: [0b0010] }
}

test "carving and printing one block gives the picture, in any order" (patches: Patches) {
  sketch = patches.sketch()
  var order = sketch.inks(), rng = random.new(patches.seed)
  rng.shuffle(edit order)

  var block = List.filled(sketch.pixels.size, true), sheet = List.filled(sketch.pixels.size, paper)
  for at in 0..order.size {
    stage = stage_at(sketch.picture(), order, at)
    for pixel, is_carved in unpack(sketch.shape, stage.carve) {
      if is_carved {
        expect block[pixel] and not order[at..].has(sketch.pixels[pixel])
        block[pixel] = false
      }

      if block[pixel] { sheet[pixel] = stage.ink }
    }

    expect unpack(sketch.shape, stage.raised) == block
  }

  expect sheet == sketch.pixels
}
