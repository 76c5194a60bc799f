// Repairs a picture a pixel at a time, just as the rules say.
import random
import ../picture/ink_set { Ink }
import ../picture/plain_pictures { Sketch, paper, plain_fragile, random_sketch }
import ../picture/shape { Shape }

pub fn plain_trim(sketch: Sketch, order: [Ink], ridge: Int) -> Sketch {
  var repaired = copy sketch
  for stage in reverse 0..order.size {
    for at, is_fragile in plain_fragile(sketch.shape, repaired.has_any(order[stage..]), ridge) {
      if is_fragile {
        repaired.pixels[at] = if stage == 0 { paper } else { order[stage - 1] }
      }
    }
  }

  repaired
}

pub fn plain_thicken(sketch: Sketch, order: [Ink], ridge: Int) -> Sketch {
  var repaired = copy sketch
  for stage in reverse 0..order.size {
    raised = repaired.has_any(order[stage..])
    for at, is_fragile in plain_fragile(sketch.shape, raised, ridge) {
      if not is_fragile { continue }

      for start in fullest_square(sketch.shape, raised, ridge, at) {
        for pixel in start..start + ridge {
          if not raised[pixel] { repaired.pixels[pixel] = order[stage] }
        }
      }
    }
  }

  repaired
}

// Returns where each row starts, in the square that a pixel picks.
fn fullest_square(shape: Shape, raised: [Bool], ridge: Int, at: Int) -> List<Int> {
  (x, y) = (at % shape.width, at / shape.width)
  var best = List<Int>(), most = 0
  for top in max(y + 1 - ridge, 0)..=min(y, shape.height - ridge) {
    for left in max(x + 1 - ridge, 0)..=min(x, shape.width - ridge) {
      starts = List.filled_by(ridge, row => (top + row) * shape.width + left)
      count = starts.sum(start => raised[start..start + ridge].count(is_raised => is_raised))
      if count > most { (best, most) = (starts, count) }
    }
  }

  best
}

pub fn plain_heights(sketch: Sketch, order: [Ink]) -> List<u16> {
  sketch.pixels.map(pixel => order.find(pixel).map(stage => u16(stage + 1)) else 0)
}

// Returns some rectangles with specks on them, and an order for their inks.
pub fn speckled(shape: Shape, seed: u32) -> (Sketch, List<Ink>) {
  var sketch = random_sketch(shape, 4, seed), rng = random.new(seed)
  for _ in 0..sketch.pixels.size >> rng.below(12) {
    sketch.pixels[rng.below(sketch.pixels.size)] = [0, 1, 2, 3, paper][rng.below(5)]
  }

  var order = sketch.inks()
  rng.shuffle(edit order)
  (sketch, order)
}
