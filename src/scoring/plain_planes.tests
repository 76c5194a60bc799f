// A plain bit plane, which covers the whole picture.
import ../picture/ink_set { Ink }
import ../picture/plain_pictures { Sketch, drawn }
import ../picture/shape { Shape }

// A plane has a bit for each pixel, in rows from the top. Column x is bit x % 64 of its row's word
// x / 64. Each row ends with at least one spare bit, which is always 0. So a whole plane can be
// shifted as one long number, and no ridge runs on from one row into the next.
pub type Plane = List<u64>

pub fn row_words(shape: Shape) -> Size { shape.width / 64 + 1 }

// Returns the pixels that have any of these inks.
pub fn plane_of(sketch: Sketch, inks: [Ink]) -> Plane {
  (width, words) = (sketch.shape.width, row_words(sketch.shape))
  var plane = List.filled(words * sketch.shape.height, u64(0)), bit_for = [u64(0); 256]
  for ink in inks { bit_for[ink] = 1 }
  for y in 0..sketch.shape.height {
    for x, pixel in sketch.pixels.chunk(y, width) {
      plane[y * words + x / 64] |= bit_for[pixel] << (x % 64)
    }
  }

  plane
}

// Returns a Bool for each pixel of a plane, and checks that its spare bits are 0.
pub fn unpack(shape: Shape, plane: [u64]) -> List<Bool> {
  if plane.size != row_words(shape) * shape.height { panic("the plane has the wrong size") }

  var pixels = List<Bool>()
  for row in plane.chunks(row_words(shape)) {
    for x in 0..64 * row.size {
      is_set = (row[x / 64] >> (x % 64)) & 1 == 1
      if x < shape.width { pixels.push(is_set) } else if is_set { panic("a spare bit is set") }
    }
  }

  pixels
}

test "a plane has its leftmost pixel in the lowest bit" {
  expect plane_of(drawn(["00.1", ".110"]), [0]) == [0b0011, 0b1000]
}

test "a row that fills its words gets one more, for the spare bit" {
  expect plane_of(drawn(["0".repeat(64)]), [0]) == [u64.max_value(), 0]
}
