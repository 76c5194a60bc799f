import ../picture/shape { Shape }
import ./plain_repairs { plain_heights, plain_thicken, speckled }

type Ridge = Int where 1 <= it <= 7
type Spare = Int where 0 <= it <= 20

fn matches_model(shape: Shape, ridge: Side, seed: u32) -> Bool {
  (sketch, order) = speckled(shape, seed)
  drawn = Relief { shape, heights: plain_heights(sketch, order) }
  thicken(drawn, order.size, ridge, strip_size: 1).heights
    == plain_heights(plain_thicken(sketch, order, ridge), order)
}

test "it agrees with trying every square for every fragile pixel" (
  ridge: Ridge,
  across: Spare,
  down: Spare,
  seed: u32,
) {
  expect matches_model(Shape { width: ridge + across, height: ridge + down }, ridge, seed)
}

test "it agrees where strips meet, even if the last has just one row" {
  ridge = each(2, 3, 5)
  shape = Shape { width: 14, height: 24 * ridge + each(1, ridge, 3 * ridge) }
  expect matches_model(shape, ridge, u32(each(0..12)))
}

test "a square may have more raised pixels than fit in 16 bits" {
  // The second square has 65,791, and the first has 65,535.
  shape = Shape { width: 258, height: 257 }
  var heights = List.filled_by(258 * 257, at => Height(at % 258 >= 2))
  heights[257] = 0
  expect thicken(Relief { shape, heights }, 1, 257).heights
    == List.filled_by(258 * 257, at => Height(at % 258 >= 1))
}
