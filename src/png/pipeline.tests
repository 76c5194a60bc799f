import random
import ./plain_deflate { deflate }
import ./plain_lines { any_lines, plain_picture }

test "it reads what the plain reader does, in batches of any size" (seed: u32) {
  var rng = random.new(seed)
  shape = Shape { width: 1 + rng.below(140), height: 1 + rng.below(200) }
  depth = 1 << rng.below(4)
  stream = deflate(any_lines(edit rng, shape, depth))
  expect read_picture(stream, shape, depth, 1 << rng.below(15))
    == plain_picture(stream, shape, depth)
}

const tall = Shape { width: 1, height: 64 * (max_open_batches + 3) }

test "there can be more batches than are open at once" {
  var rng = random.new(1)
  stream = deflate(any_lines(edit rng, tall, 2))
  expect read_picture(stream, tall, 2, 1) == plain_picture(stream, tall, 2)
}

test "damage is found in any batch, and in the checksum" {
  var bytes = List.filled(2 * tall.height, u8(0))
  expect read_picture(deflate(bytes[2..]), tall, 8, 1) fails Corrupt {}
  expect read_picture(deflate(bytes + [0]), tall, 8, 1) fails Corrupt {}

  var stream = deflate(bytes)
  stream[stream.size - 1] ^= 1
  expect read_picture(stream, tall, 8, 1) fails Corrupt {}

  bytes[2 * each(0, 100, tall.height - 1)] = 5
  expect read_picture(deflate(bytes), tall, 8, 1) fails Corrupt {}
}
