import ../picture/plain_pictures { Patches, Sketch }
import ./plain_orders { Sample }

type Ridge = Int where 2 <= it <= 4

fn plain_total(sketch: Sketch, inks: [Ink], ridge: Int) -> Int {
  List.filled_by(inks.size, at => sketch.plain_score(inks[at..], ridge)).sum()
}

test "the plan is the best of all legal orders, counted a pixel at a time" (
  patches: Patches,
  sample: Sample,
  ridge: Ridge,
) {
  sketch = Patches { ..patches, width: 1 + patches.width % 20 }.sketch()
  rules = Sample { ..sample, ink_count: patches.ink_count }
  design = Design {
    picture: sketch.picture(),
    names: sketch.inks().map(ink => "{ink}"),
    colors: sketch.inks().map(ink => u32(ink)),
    rules: rules.rules(),
  }

  best = rules.legal_orders().min_by(inks => plain_total(sketch, inks, ridge)) else {
    expect Plan.choose(design, ridge) fails NoOrder { .. }
    return
  }

  plan = Plan.choose(design, ridge)
  expect plan.inks == best
  expect plan.summary().words().last() == plain_total(sketch, best, ridge).with_commas()
  expect plan.is_sturdy() == (plain_total(sketch, best, ridge) == 0)
}
