import ./plain_pictures { Sketch, drawn, plain_fragile, random_sketch }
import ./png/decode { decode }
import ./ridges

fn marks_of(sketch: Sketch, at: Size) -> List<Mark> {
  stage = stages.stage_at(sketch.picture(), sketch.inks(), at)
  image = decode(draw(sketch.shape, stage, ridges.fragile(sketch.shape, stage.raised, 2), none))
  image.pixels.map(
    index => Mark.all.first_where(mark => mark.rgb == image.palette[index].rgb)
      else panic("it isn't a mark's color")
  )
}

test "left and right are swapped, but not top and bottom" {
  expect marks_of(drawn([".011", "1011"]), 1)
    == [:keep, :keep, :carve, :gone, :keep, :keep, :carve, :fragile]
}

test "at every width up to three words, each pixel has its mirror image's mark" {
  for width in 1..=192 {
    sketch = random_sketch(Shape { width, height: 3 }, 3, u32(width))
    raised = sketch.has_any([1, 2])
    fragile = plain_fragile(sketch.shape, raised, 2)
    expected: List<Mark> = List.filled_by(3 * width, at => {
      mirrored = at / width * width + (width - 1 - at % width)
      if fragile[mirrored] { return :fragile }
      if raised[mirrored] { :keep } else if sketch.pixels[mirrored] == 0 { :carve } else { :gone }
    })

    expect marks_of(sketch, 1) == expected
  }
}
