import random
import ./plain_deflate { deflate }
import ./plain_lines { any_lines, plain_picture }

test "it reads what the plain reader does" (seed: u32) {
  var rng = random.new(seed), bytes = List<u8>()
  shape = Shape {
    width: 1 + rng.below(1 << rng.below(8)),
    height: 1 + rng.below(1 << rng.below(8)),
  }

  depth = 1 << rng.below(4)
  for pass in all_passes {
    if pass.left >= shape.width or pass.top >= shape.height { continue }
    own_shape = Shape { width: pass.width(shape), height: pass.height(shape) }
    bytes.extend(any_lines(edit rng, own_shape, depth))
  }

  stream = deflate(bytes)
  expect read_picture(stream, shape, depth) == plain_picture(stream, shape, depth, interlace: 1)
}
