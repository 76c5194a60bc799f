// Finds the fragile pixels of a block by shifting its whole plane. That's quick enough to be the
// model for pictures of many tiles, and it's tested here against trying every square.
//
// A raised pixel is sturdy if it's part of a raised square whose side is the thinnest ridge that
// holds, and otherwise it's fragile. In image processing, the sturdy pixels are called an opening.
import ../picture/plain_pictures { Patches, Sketch, drawn, plain_fragile }
import ../picture/shape { Shape, Side }
import ./plain_planes { Plane, plane_of, row_words, unpack }

pub fn fragile(shape: Shape, raised: [u64], ridge: Side) -> Plane {
  distances = [1, 64 * row_words(shape)].flat_map(stride => steps(ridge).map(step => step * stride))

  // Shrink each raised square to its top left pixel, and then grow those pixels back into squares.
  var sturdy = copy raised
  for distance in distances { sturdy = shrunk(sturdy, distance) }
  for distance in distances { sturdy = grown(sturdy, distance) }
  List.filled_by(raised.size, at => raised[at] & ~sturdy[at])
}

// Each step can double the run that a bit stands for, so a ridge of 12 takes steps of 1, 2, 4
// and 4.
fn steps(ridge: Side) -> List<Int> {
  var taken = List<Int>(), run = 1
  while run < ridge {
    step = min(run, ridge - run)
    taken.push(step)
    run += step
  }

  taken
}

// Returns `plane & (plane >> distance)`, taking the plane as one long number.
fn shrunk(plane: [u64], distance: Int) -> Plane {
  List.filled_by(plane.size, at => plane[at] & word_from(plane, 64 * at + distance))
}

// Returns `plane | (plane << distance)`.
fn grown(plane: [u64], distance: Int) -> Plane {
  List.filled_by(plane.size, at => plane[at] | word_from(plane, 64 * at - distance))
}

// The 64 bits that start at this one. Whatever lies beyond the plane counts as carved away.
fn word_from(plane: [u64], bit: Int) -> u64 {
  (at, shift) = (bit.floor_div(64), bit.floor_mod(64))
  (low, high) = (plane.get(at) else 0, plane.get(at + 1) else 0)
  if shift == 0 { low } else { (low >> shift) | (high <<% (64 - shift)) }
}

type Ridge = Int where 1 <= it <= 9

fn fragile_pixels(sketch: Sketch, ridge: Side) -> List<Bool> {
  unpack(sketch.shape, fragile(sketch.shape, plane_of(sketch, sketch.inks()), ridge))
}

fn matches_model(sketch: Sketch, ridge: Side) -> Bool {
  fragile_pixels(sketch, ridge) == plain_fragile(sketch.shape, sketch.has_any(sketch.inks()), ridge)
}

// In these drawings, the pixels that should be fragile are the 1s.
fn marks_the_ones(rows: [Str], ridge: Side) -> Bool {
  sketch = drawn(rows)
  fragile_pixels(sketch, ridge) == sketch.has_any([1])
}

test "a ridge that's just thick enough holds, and a thinner one doesn't" {
  expect marks_the_ones(["000.11.1", "000.11..", "000.11.1"], 3)
  expect marks_the_ones(["00.....00", "001111100", ".......00"], 2)
  expect marks_the_ones(["0.0", ".0."], 1)
}

test "the edge of the block supports nothing, and nor does the other end of the row" {
  expect marks_the_ones(["1..1", "1..1", "1..1"], 2)
  row = "1{".".repeat(62)}1"
  expect marks_the_ones([row, row, row], 2)
}

test "everything is fragile if the ridge is larger than the block" {
  expect marks_the_ones(["111", "111"], each(3, 4, 64, 1000, (1 << 31) - 1))
}

test "it agrees with trying a square at every place" (patches: Patches, ridge: Ridge) {
  expect matches_model(patches.sketch(), ridge)
}

test "it agrees on ridges that are wider than a word" {
  ridge = each(63, 64, 65, 128, 129, 200)
  shape = Shape { width: 2 * ridge + 10, height: ridge + 3 }
  var pixels = List.filled(shape.width * shape.height, u8(0))
  pixels[2 * shape.width + ridge + 1] = plain_pictures.paper
  pixels[5 * shape.width + ridge + 11] = plain_pictures.paper
  expect matches_model(Sketch { shape, ink_count: 1, pixels }, ridge)
}
