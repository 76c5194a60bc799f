// Finds the fragile pixels of a block by shifting its whole plane. That's quick enough to be the
// model for pictures of many tiles, and it's tested here against trying every square.
//
// A raised pixel is sturdy if it's part of a raised square whose side is the thinnest ridge that
// holds, and otherwise it's fragile. In image processing, the sturdy pixels are called an opening.
import ./plain_pictures { Patches, Sketch, drawn, plain_fragile, random_sketch }
import ./plain_planes { Plane, plane_of, row_words, unpack }
import ./shape { Shape, Side }

// Keeps its two buffers from one block to the next, since the search scores thousands of them.
pub type Gauge { row_bits: Int, ridge: Side, pub readonly sturdy: Plane = [], next: Plane = [] }

pub fn Gauge.new(shape: Shape, ridge: Side) -> Gauge {
  Gauge { row_bits: 64 * row_words(shape), ridge }
}

// Sets `sturdy` to the sturdy pixels of `raised`, which is any run of whole rows. Whatever lies
// above and below it counts as carved away.
pub fn Gauge.measure(edit self, raised: [u64]) {
  @sturdy.clear()
  @sturdy.extend(raised)
  @next.grow_to(raised.size, 0)
  @next.truncate(raised.size)

  // Shrink each raised square to its top left pixel, and then grow those pixels back into squares.
  for stride in [1, @row_bits] {
    each_step(@ridge, step => {
      shrink(@sturdy, edit @next, step * stride)
      swap(edit @sturdy, edit @next)
    })
  }

  for stride in [1, @row_bits] {
    each_step(@ridge, step => {
      grow(@sturdy, edit @next, step * stride)
      swap(edit @sturdy, edit @next)
    })
  }
}

pub fn fragile(shape: Shape, raised: [u64], ridge: Side) -> Plane {
  var gauge = Gauge.new(shape, ridge)
  gauge.measure(raised)
  List.filled_by(raised.size, at => raised[at] & ~gauge.sturdy[at])
}

// Each step can double the run that a bit stands for, so a ridge of 12 takes steps of 1, 2, 4
// and 4.
inline fn each_step(ridge: Side, visit: fn(Int)) {
  var run = 1
  while run < ridge {
    step = min(run, ridge - run)
    visit(step)
    run += step
  }
}

// Sets `to` to `from & (from >> distance)`, taking each plane as one long number.
fn shrink(from: [u64], edit to: [u64], distance: Int) {
  require to.size == from.size, distance >= 0

  ahead = from[min(distance / 64, from.size)..]
  bits = distance % 64
  to[ahead.size..].fill(0)
  if bits == 0 {
    for at in 0..ahead.size { to[at] = from[at] & ahead[at] }
  } else if not ahead.is_empty() {
    last = ahead.size - 1
    for at in 0..last {
      to[at] = from[at] & ((ahead[at] >> bits) | (ahead[at + 1] <<% (64 - bits)))
    }

    to[last] = from[last] & (ahead[last] >> bits)
  }
}

// Sets `to` to `from | (from << distance)`, taking each plane as one long number.
fn grow(from: [u64], edit to: [u64], distance: Int) {
  require to.size == from.size, distance >= 0

  skipped = min(distance / 64, from.size)
  bits = distance % 64
  to[..skipped].copy_from(from[..skipped])
  own = from[skipped..]
  edit out = to[skipped..]
  if bits == 0 {
    for at in 0..own.size { out[at] = own[at] | from[at] }
  } else if not own.is_empty() {
    out[0] = own[0] | (from[0] <<% bits)
    for at in 1..own.size {
      out[at] = own[at] | (from[at] <<% bits) | (from[at - 1] >> (64 - bits))
    }
  }
}

type Ridge = Int where 1 <= it <= 9

fn fragile_pixels(sketch: Sketch, ridge: Side) -> List<Bool> {
  unpack(sketch.shape, fragile(sketch.shape, plane_of(sketch, sketch.inks()), ridge))
}

fn matches_model(sketch: Sketch, ridge: Side) -> Bool {
  fragile_pixels(sketch, ridge) == plain_fragile(sketch.shape, sketch.has_any(sketch.inks()), ridge)
}

// In these drawings, the pixels that should be fragile are the 1s.
fn marks_the_ones(rows: [Str], ridge: Side) -> Bool {
  sketch = drawn(rows)
  fragile_pixels(sketch, ridge) == sketch.has_any([1])
}

test "a ridge that's just thick enough holds, and a thinner one doesn't" {
  expect marks_the_ones(["000.11.1", "000.11..", "000.11.1"], 3)
  expect marks_the_ones(["00.....00", "001111100", ".......00"], 2)
  expect marks_the_ones(["0.0", ".0."], 1)
}

test "the edge of the block supports nothing, and nor does the other end of the row" {
  expect marks_the_ones(["1..1", "1..1", "1..1"], 2)
  row = "1{".".repeat(62)}1"
  expect marks_the_ones([row, row, row], 2)
}

test "everything is fragile if the ridge is larger than the block" {
  expect marks_the_ones(["111", "111"], each(3, 4, 64, 1000, (1 << 31) - 1))
}

test "it agrees with trying a square at every place" (patches: Patches, ridge: Ridge) {
  expect matches_model(patches.sketch(), ridge)
}

test "it agrees on ridges that are wider than a word" {
  ridge = each(63, 64, 65, 128, 129, 200)
  shape = Shape { width: 2 * ridge + 10, height: ridge + 3 }
  var pixels = List.filled(shape.width * shape.height, u8(0))
  pixels[2 * shape.width + ridge + 1] = plain_pictures.paper
  pixels[5 * shape.width + ridge + 11] = plain_pictures.paper
  expect matches_model(Sketch { shape, ink_count: 1, pixels }, ridge)
}

test "a gauge keeps nothing from the block before" {
  shape = Shape { width: 70, height: 12 }
  raised = plane_of(random_sketch(shape, 3, 1), [0, 1])
  var used = Gauge.new(shape, 3), unused = Gauge.new(shape, 3)
  used.measure(List.filled(each(4, 100), u64.max_value()))
  used.measure(raised)
  unused.measure(raised)
  expect used.sturdy == unused.sturdy
}
