import ../picture/plain_pictures { Sketch, drawn, plain_fragile, random_sketch }
import ../png/plain_decode { decode }
import ../scoring/plain_planes { plane_of, unpack }
import ../scoring/plain_ridges

fn marks_of(sketch: Sketch, at: Size, ridge: Side = 2) -> List<Mark> {
  var file = List<u8>()
  draw_all(sketch.picture(), Stages.of(sketch.inks()), ridge)[at]
    .write(sketch.shape, none, bytes => file.extend(bytes))
  image = decode(file)
  image.pixels.map(
    index => Mark.all.first_where(mark => mark.rgb == image.palette[index].rgb)
      else panic("it isn't a mark's color")
  )
}

fn plain_marks(sketch: Sketch, at: Size, fragile: [Bool]) -> List<Mark> {
  width = sketch.shape.width
  carved = if at == 0 { plain_pictures.paper } else { u8(at - 1) }
  List.filled_by(sketch.pixels.size, pixel => {
    mirrored = pixel / width * width + (width - 1 - pixel % width)
    if fragile[mirrored] { return :fragile }
    ink = sketch.pixels[mirrored]
    if at <= ink < sketch.ink_count { :keep } else if ink == carved { :carve } else { :gone }
  })
}

test "left and right are swapped, but not top and bottom" {
  expect marks_of(drawn([".011", "1011"]), 1)
    == [:keep, :keep, :carve, :gone, :keep, :keep, :carve, :fragile]
}

test "at every width up to three words, each pixel has its mirror image's mark" {
  for width in 1..=192 {
    sketch = random_sketch(Shape { width, height: 3 }, 3, u32(width))
    fragile = plain_fragile(sketch.shape, sketch.has_any([1, 2]), 2)
    expect marks_of(sketch, 1) == plain_marks(sketch, 1, fragile)
  }
}

test "any stage and any ridge, on a picture of many tiles" (
  width: u8,
  height: u8,
  ridge: u8,
  seed: u32,
) {
  sketch = random_sketch(Shape { width: 1 + Int(width), height: 100 + Int(height) }, 5, seed)
  (at, size) = (seed % 5, each(1 + ridge % 8, 1 + ridge % 64, 65 + ridge % 8))
  fragile = plain_ridges.fragile(sketch.shape, plane_of(sketch, sketch.inks()[at..]), size)
  expect marks_of(sketch, at, size) == plain_marks(sketch, at, unpack(sketch.shape, fragile))
}

test "the edges of the block, where whole tiles are bare or have one ink" {
  shape = Shape { width: each(192, 200), height: each(192, 200) }
  var pixels = List.filled(shape.width * shape.height, each(plain_pictures.paper, 0, 1))
  pixels[..2].copy_from([0, 1])
  sketch = Sketch { shape, ink_count: 2, pixels }
  for at in 0..2 {
    fragile = plain_ridges.fragile(shape, plane_of(sketch, sketch.inks()[at..]), 2)
    expect marks_of(sketch, at) == plain_marks(sketch, at, unpack(shape, fragile))
  }
}
