import ./plain_repairs { plain_heights, plain_trim, speckled }

type Length = Int where 1 <= it <= 135
type Ridge = Int where 1 <= it <= 7

test "a pixel's height is its ink's place in the order" (width: Length, height: Length, seed: u32) {
  (sketch, order) = speckled(Shape { width, height }, seed)
  expect Relief.of(sketch.picture(), Stages.of(order)).heights == plain_heights(sketch, order)
}

fn trims_like_the_model(shape: Shape, ridge: Side, seed: u32) -> Bool {
  (sketch, order) = speckled(shape, seed)
  Relief.trimmed(sketch.picture(), Stages.of(order), ridge).heights
    == plain_heights(plain_trim(sketch, order, ridge), order)
}

test "it agrees with trimming each stage in turn, from last to first" (
  width: Length,
  height: Length,
  ridge: Ridge,
  seed: u32,
) {
  expect trims_like_the_model(Shape { width, height }, ridge, seed)
}

test "it agrees on ridges that are wider than a tile" {
  expect trims_like_the_model(Shape { width: 140, height: 70 }, each(64, 65, 70), u32(each(0..8)))
}
