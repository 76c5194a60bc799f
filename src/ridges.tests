import ./plain_pictures { Patches, Sketch, drawn, plain_fragile, random_sketch, unpack }

type Ridge = Int where 1 <= it <= 9

fn fragile_pixels(sketch: Sketch, ridge: Side) -> List<Bool> {
  unpack(sketch.shape, fragile(sketch.shape, sketch.picture().pixels_of(sketch.inks()), ridge))
}

fn matches_model(sketch: Sketch, ridge: Side) -> Bool {
  fragile_pixels(sketch, ridge) == plain_fragile(sketch.shape, sketch.has_any(sketch.inks()), ridge)
}

// In these drawings, the pixels that should be fragile are the 1s.
fn marks_the_ones(rows: [Str], ridge: Side) -> Bool {
  sketch = drawn(rows)
  fragile_pixels(sketch, ridge) == sketch.has_any([1])
}

test "a ridge that's just thick enough holds, and a thinner one doesn't" {
  expect marks_the_ones(["000.11.1", "000.11..", "000.11.1"], 3)
  expect marks_the_ones(["00.....00", "001111100", ".......00"], 2)
  expect marks_the_ones(["0.0", ".0."], 1)
}

test "the edge of the block supports nothing, and nor does the other end of the row" {
  expect marks_the_ones(["1..1", "1..1", "1..1"], 2)
  row = "1{".".repeat(62)}1"
  expect marks_the_ones([row, row, row], 2)
}

test "everything is fragile if the ridge is larger than the block" {
  expect marks_the_ones(["111", "111"], each(3, 4, 64, 1000, (1 << 31) - 1))
}

test "it agrees with trying a square at every place" (patches: Patches, ridge: Ridge) {
  expect matches_model(patches.sketch(), ridge)
}

test "it agrees on ridges that are wider than a word" {
  ridge = each(63, 64, 65, 128, 129, 200)
  shape = Shape { width: 2 * ridge + 10, height: ridge + 3 }
  var pixels = List.filled(shape.width * shape.height, u8(0))
  pixels[2 * shape.width + ridge + 1] = plain_pictures.paper
  pixels[5 * shape.width + ridge + 11] = plain_pictures.paper
  expect matches_model(Sketch { shape, ink_count: 1, pixels }, ridge)
}

test "a gauge keeps nothing from the block before" {
  shape = Shape { width: 70, height: 12 }
  raised = random_sketch(shape, 3, 1).picture().pixels_of([0, 1])
  var used = Gauge.new(shape, 3), unused = Gauge.new(shape, 3)
  used.measure(List.filled(each(4, 100), u64.max_value()))
  used.measure(raised)
  unused.measure(raised)
  expect used.sturdy == unused.sturdy
}
