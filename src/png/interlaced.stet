// Reads an interlaced PNG's pixels. No row is complete until late in the file, so they're all kept.
import ../picture/picture { Picture }
import ../picture/shape { Shape }
import ./chunks { Depth }
import ./inflate { inflate }
import ./lines { line_size, unfilter, widen }
import ./zlib { Corrupt }

// A grid of pixels that's stored as a picture of its own.
data Pass { left: Int, top: Int, across: Int, down: Int }

const all_passes = [
  Pass { left: 0, top: 0, across: 8, down: 8 },
  Pass { left: 4, top: 0, across: 8, down: 8 },
  Pass { left: 0, top: 4, across: 4, down: 8 },
  Pass { left: 2, top: 0, across: 4, down: 4 },
  Pass { left: 0, top: 2, across: 2, down: 4 },
  Pass { left: 1, top: 0, across: 2, down: 2 },
  Pass { left: 0, top: 1, across: 1, down: 2 },
]

pub fn read_picture(take stream: List<u8>, shape: Shape, depth: Depth) -> Picture fails Corrupt {
  passes = all_passes.filter(pass => pass.left < shape.width and pass.top < shape.height)
  var bytes = inflate(stream, passes.sum(pass => pass.size(shape, depth)))
  var pixels = List.filled(shape.width * shape.height, u8(0)), row = List<u8>(), at = 0
  for pass in passes {
    size = line_size(pass.width(shape), depth)
    edit own = bytes[at..at + pass.size(shape, depth)]
    var above = List.filled(size - 1, u8(0))
    unfilter(edit own, edit above)
    for y in 0..pass.height(shape) {
      widen(own.chunk(y, size)[1..], depth, edit row)
      start = (pass.top + y * pass.down) * shape.width + pass.left
      for x, pixel in row[..pass.width(shape)] { pixels[start + x * pass.across] = pixel }
    }

    at += own.size
  }

  Picture.pack(shape, pixels)
}

fn Pass.width(self, shape: Shape) -> Int { (shape.width - @left).ceil_div(@across) }

fn Pass.height(self, shape: Shape) -> Int { (shape.height - @top).ceil_div(@down) }

fn Pass.size(self, shape: Shape, depth: Depth) -> Int {
  @height(shape) * line_size(@width(shape), depth)
}
