// Repairs a picture a pixel at a time, just as the rules say.
import random
import ./ink_set { Ink }
import ./plain_pictures { Sketch, paper, plain_fragile, random_sketch }
import ./shape { Shape }

pub fn plain_trim(sketch: Sketch, order: [Ink], ridge: Int) -> Sketch {
  var repaired = copy sketch
  for stage in reverse 0..order.size {
    for at, is_fragile in plain_fragile(sketch.shape, repaired.has_any(order[stage..]), ridge) {
      if is_fragile {
        repaired.pixels[at] = if stage == 0 { paper } else { order[stage - 1] }
      }
    }
  }

  repaired
}

pub fn plain_heights(sketch: Sketch, order: [Ink]) -> List<u16> {
  sketch.pixels.map(pixel => order.find(pixel).map(stage => u16(stage + 1)) else 0)
}

// Returns some rectangles with specks on them, and an order for their inks.
pub fn speckled(shape: Shape, seed: u32) -> (Sketch, List<Ink>) {
  var sketch = random_sketch(shape, 4, seed), rng = random.new(seed)
  for _ in 0..sketch.pixels.size >> rng.below(12) {
    sketch.pixels[rng.below(sketch.pixels.size)] = [0, 1, 2, 3, paper][rng.below(5)]
  }

  var order = sketch.inks()
  rng.shuffle(edit order)
  (sketch, order)
}
