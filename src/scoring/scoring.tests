import random
import ../picture/ink_set { Ink }
import ../picture/plain_pictures { Patches, Sketch, drawn, paper, random_sketch }
import ../picture/shape { Shape }
import ../picture/tile
import ../planning/covering { Rules }
import ./plain_planes { plane_of }
import ./plain_ridges

type Ridge = Int where 1 <= it <= 5

fn every_set(sketch: Sketch) -> List<InkSet> {
  List.filled_by(
    1 << sketch.ink_count,
    bits => InkSet.of(sketch.inks().filter(ink => (bits >> ink) & 1 == 1)),
  )
}

fn plain_scores(sketch: Sketch, ridge: Int) -> Scores {
  Map.of(every_set(sketch), set => (set, sketch.plain_score(set.list(), ridge)))
}

test "a thin line is sturdy for as long as its neighbor remains" {
  sketch = drawn(["0010", "0010"])
  expect score_sets(sketch.picture(), every_set(sketch), 2).values() == [0, 2, 2, 0]
}

test "the scores are the model's" (patches: Patches, ridge: Ridge) {
  sketch = patches.sketch()
  expect score_sets(sketch.picture(), every_set(sketch), ridge) == plain_scores(sketch, ridge)
}

test "a picture with more bands than parts" {
  sketch = random_sketch(Shape { width: 6, height: 4 * 64 * 24 + 100 }, 2, 3)
  expect score_sets(sketch.picture(), every_set(sketch), 3) == plain_scores(sketch, 3)
}

// Shifting whole planes is quick enough for pictures of many tiles.
fn scores_from_planes(sketch: Sketch, sets: [InkSet], ridge: Side) -> Scores {
  Map.of(
    sets,
    set => (
      set,
      plain_ridges.fragile(sketch.shape, plane_of(sketch, set.list()), ridge)
        .sum(word => word.count_ones()),
    ),
  )
}

test "ridges up to two tiles wide, on a picture of many tiles" (
  width: u8,
  height: u8,
  ridge: u8,
  seed: u32,
) {
  sketch = random_sketch(Shape { width: 100 + Int(width), height: 100 + Int(height) }, 3, seed)
  size = each(1 + ridge % 16, 1 + ridge % 64, 65 + ridge % 70)
  expect score_sets(sketch.picture(), every_set(sketch), size)
    == scores_from_planes(sketch, every_set(sketch), size)
}

test "every ridge up to a little over a tile, and some that are larger than the block" {
  sketch = random_sketch(Shape { width: 290, height: 280 }, 2, 5)
  (packed, sets) = (sketch.picture(), every_set(sketch))
  for ridge in List.filled_by(66, at => at + 1) + [127, 128, 129, 280, 281, (1 << 31) - 1] {
    expect score_sets(packed, sets, ridge) == scores_from_planes(sketch, sets, ridge)
  }
}

test "the counts are the same wherever the parts are cut" (seed: u32, ridge: SquareSize) {
  sketch = random_sketch(Shape { width: 100, height: 300 }, 3, seed)
  (packed, sets) = (sketch.picture(), every_set(sketch))
  cut = each(1..5)
  expect count_sturdy(packed, sets, ridge, [
    Part { start: 0, end: cut },
    Part { start: cut, end: 5 },
  ]) == count_sturdy(packed, sets, ridge, [Part { start: 0, end: 5 }])
}

test "many inks, with rules that leave only a few sets" (seed: u32, ridge: Ridge) {
  sketch = random_sketch(Shape { width: 130, height: 70 }, each(12, 13, 255), seed)
  sets = List.filled_by(4, at => InkSet.first(sketch.ink_count >> at))
  expect score_sets(sketch.picture(), sets, ridge) == scores_from_planes(sketch, sets, ridge)
}

// Each ink covers those before it in a shuffled order, and most of the next few.
fn strict_rules(ink_count: Size, seed: u32) -> Rules {
  var rng = random.new(seed), inks = InkSet.first(ink_count).list()
  rng.shuffle(edit inks)
  var covered_by = List.filled(ink_count, InkSet.empty())
  for at, ink in inks {
    covered_by[ink] = InkSet.of(inks[..at].last_items(6).filter(_ => rng.below(8) > 0) + inks[at..])
  }

  Rules { covered_by }
}

test "many inks, with any strict rules" (seed: u32, ridge: Ridge) {
  ink_count = each(16, 70)
  var sketch = random_sketch(Shape { width: 130, height: 20 }, 4, seed), rng = random.new(seed)
  used = List.filled_by(4, _ => Ink(rng.below(ink_count)))
  sketch.ink_count = ink_count
  sketch.pixels = sketch.pixels.map(pixel => used.get(pixel) else paper)
  sets = strict_rules(ink_count, seed).reachable_sets()
  scores = score_sets(sketch.picture(), sets, ridge)

  // Only the inks that are used make a difference.
  kept = sets.map(set => InkSet.of(used.filter(ink => set.has(ink))))
  expected = scores_from_planes(sketch, Set.of(kept).keys(), ridge)
  expect sets.map(set => scores[set]) == kept.map(set => expected[set])
}

test "an ink with two places in the palette supports itself" {
  var packed = drawn(["012", "012"]).picture()
  packed.repaint([tile.paint_of(0), tile.paint_of(0), paper], 1)
  expect score_sets(packed, [InkSet.first(1)], 2).values() == [0]
}
