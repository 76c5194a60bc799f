import random { Rng }
import ./chunks { Chunk }
import ./plain_decode
import ./plain_deflate { deflate }
import ./plain_encode

// The lines have any filters, and any share of zeros, which are what a flat shape is stored as.
fn any_lines(edit rng: Rng, shape: Shape, depth: Depth) -> List<u8> {
  (size, rarity) = (line_size(shape.width, depth), 1 << rng.below(9))
  List.filled_by(size * shape.height, at => {
    if at % size == 0 { return u8(rng.below(5)) }
    if rng.below(rarity) == 0 { u8(rng.below(256)) } else { 0 }
  })
}

fn plain_picture(stream: [u8], shape: Shape, depth: Depth) -> Picture {
  var header = List<u8>()
  header.put_be32(u32(shape.width))
  header.put_be32(u32(shape.height))
  header.extend([u8(depth), chunks.indexed_color, 0, 0, 0])
  file = plain_encode.join([
    Chunk { kind: "IHDR", body: header },
    Chunk { kind: "PLTE", body: [0; 3 * 256] },
    Chunk { kind: "IDAT", body: stream },
  ])

  Picture.pack(shape, plain_decode.decode(file).pixels)
}

test "it reads what the plain reader does, in batches of any size" (seed: u32) {
  var rng = random.new(seed)
  shape = Shape { width: 1 + rng.below(140), height: 1 + rng.below(200) }
  depth = 1 << rng.below(4)
  stream = deflate(any_lines(edit rng, shape, depth))
  expect read_picture(stream, shape, depth, 1 << rng.below(15))
    == plain_picture(stream, shape, depth)
}

const tall = Shape { width: 1, height: 64 * (max_open_batches + 3) }

test "there can be more batches than are open at once" {
  var rng = random.new(1)
  stream = deflate(any_lines(edit rng, tall, 2))
  expect read_picture(stream, tall, 2, 1) == plain_picture(stream, tall, 2)
}

test "damage is found in any batch, and in the checksum" {
  var bytes = List.filled(2 * tall.height, u8(0))
  expect read_picture(deflate(bytes[2..]), tall, 8, 1) fails Corrupt {}
  expect read_picture(deflate(bytes + [0]), tall, 8, 1) fails Corrupt {}

  var stream = deflate(bytes)
  stream[stream.size - 1] ^= 1
  expect read_picture(stream, tall, 8, 1) fails Corrupt {}

  bytes[2 * each(0, 100, tall.height - 1)] = 5
  expect read_picture(deflate(bytes), tall, 8, 1) fails Corrupt {}
}
