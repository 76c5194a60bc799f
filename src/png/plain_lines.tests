// Generated lines of a PNG, and what the plain reader makes of them.
import random { Rng }
import ../picture/picture { Picture }
import ../picture/shape { Shape }
import ./chunks { Chunk, Depth }
import ./lines { line_size }
import ./plain_decode
import ./plain_encode

// The lines have any filters, and any share of zeros, which are what a flat shape is stored as.
pub fn any_lines(edit rng: Rng, shape: Shape, depth: Depth) -> List<u8> {
  (size, rarity) = (line_size(shape.width, depth), 1 << rng.below(9))
  List.filled_by(size * shape.height, at => {
    if at % size == 0 { return u8(rng.below(5)) }
    if rng.below(rarity) == 0 { u8(rng.below(256)) } else { 0 }
  })
}

pub fn plain_picture(stream: [u8], shape: Shape, depth: Depth, interlace: u8 = 0) -> Picture {
  var header = List<u8>()
  header.put_be32(u32(shape.width))
  header.put_be32(u32(shape.height))
  header.extend([u8(depth), chunks.indexed_color, 0, 0, interlace])
  file = plain_encode.join([
    Chunk { kind: "IHDR", body: header },
    Chunk { kind: "PLTE", body: [0; 3 * 256] },
    Chunk { kind: "IDAT", body: stream },
  ])

  Picture.pack(shape, plain_decode.decode(file).pixels)
}
