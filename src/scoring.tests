import ./picture { Shape }
import ./plain_pictures { Patches, Sketch, drawn, random_sketch }

type Ridge = Int where 1 <= it <= 5
type BandRows = Int where 1 <= it <= 6

fn every_set(sketch: Sketch) -> List<InkSet> {
  List.filled_by(
    1 << sketch.ink_count,
    bits => InkSet.of(sketch.inks().filter(ink => (bits >> ink) & 1 == 1)),
  )
}

fn plain_scores(sketch: Sketch, ridge: Int) -> Scores {
  Map.of(every_set(sketch), set => (set, sketch.plain_score(set.list(), ridge)))
}

test "a thin line is sturdy for as long as its neighbor remains" {
  sketch = drawn(["0010", "0010"])
  expect score_sets(sketch.picture(), every_set(sketch), 2).values() == [0, 2, 2, 0]
}

test "the scores are the model's, wherever the bands are cut" (
  patches: Patches,
  ridge: Ridge,
  band_rows: BandRows,
) {
  sketch = patches.sketch()
  expect score_in_bands(sketch.picture(), every_set(sketch), ridge, band_rows)
    == plain_scores(sketch, ridge)
}

test "a picture with more bands than parts" {
  sketch = random_sketch(Shape { width: 6, height: 64 * parts + 100 }, 2, 3)
  expect score_sets(sketch.picture(), every_set(sketch), 3) == plain_scores(sketch, 3)
}
