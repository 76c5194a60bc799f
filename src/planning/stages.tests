import random
import ../picture/band { on_block }
import ../picture/picture { Picture }
import ../picture/plain_pictures { Patches, drawn, opened, untile }

fn stage_at(picture: Picture, order: [Ink], at: Size, band: Size, column: Size) -> Stage {
  Stages.of(order).at(at, opened(picture, band).tile(column), on_block(picture.shape, band, column))
}

test "the paper goes first, and then each ink once it's printed" {
  picture = drawn([".011"]).picture()
  (first, second) = (stage_at(picture, [1, 0], 0, 0, 0), stage_at(picture, [1, 0], 1, 0, 0))
  expect first.carve[0] >> 60 == 0b0001 and first.raised[0] >> 60 == 0b1110
  expect second.carve[0] >> 60 == 0b1100 and second.raised[0] >> 60 == 0b0010
}

test "carving and printing one block gives the picture, in any order" (patches: Patches) {
  sketch = patches.sketch()
  picture = sketch.picture()
  var order = sketch.inks(), rng = random.new(patches.seed)
  rng.shuffle(edit order)

  var block = List.filled(sketch.pixels.size, true)
  var sheet = List.filled(sketch.pixels.size, plain_pictures.paper)
  for at in 0..order.size {
    carve = untile(sketch.shape, (band, column) => stage_at(picture, order, at, band, column).carve)
    for pixel, is_carved in carve {
      if is_carved {
        expect block[pixel] and not order[at..].has(sketch.pixels[pixel])
        block[pixel] = false
      }

      if block[pixel] { sheet[pixel] = order[at] }
    }

    expect untile(sketch.shape, (band, column) => stage_at(picture, order, at, band, column).raised)
      == block
  }

  expect sheet == sketch.pixels
}
