import ../picture/plain_pictures { opened }
import ../picture/shape { Shape }

const inks = """
  paper #000000
  ink unused #000009
  ink two #000002 covers one
  ink one #000001
  """

fn design_of(palette: [Color], pixels: [u8], list: Str = inks) -> Design {
  shape = Shape { width: pixels.size, height: 1 }
  Design.of(Indexed { picture: Picture.pack(shape, pixels), palette }, ink_list.parse(list))
}

// Returns each ink's row, with the leftmost pixel in its lowest bit.
fn rows_of(design: Design) -> List<u64> {
  tiles = opened(design.picture, 0)
  List.filled_by(
    design.names.size,
    ink => tiles.tile(0).pixels_of(InkSet.of([Ink(ink)]))[0] >> (64 - design.picture.shape.width),
  )
}

fn opaque(colors: [u32]) -> List<Color> { colors.map(rgb => Color { rgb }) }

test "inks are matched by color, and those that aren't used are left out" {
  design = design_of(opaque([1, 0, 2, 9, 0x777777, 1]), [0, 1, 2, 5])
  expect design.names == ["two", "one"]
  expect rows_of(design) == [0b0100, 0b1001]
  expect design.rules.covered_by == [InkSet.empty(), InkSet.of([0])]
}

test "a transparent pixel is paper, even if it has an ink's color" {
  design =
    design_of([Color { rgb: 1, alpha: 0 }, Color { rgb: 1 }, Color { rgb: 7, alpha: 0 }], [0, 1, 2])
  expect rows_of(design) == [0b010]
}

test "all 256 colors can be inks, or the last can be paper" {
  ink_count = each(255, 256)
  lines = List.filled_by(256, at => if at < ink_count {
    "ink i{at} #{at.hex(6)}"
  } else {
    "paper #{at.hex(6)}"
  })

  design = design_of(
    List.filled_by(256, at => Color { rgb: u32(at) }),
    List.filled_by(256, at => u8(at)),
    lines.join("\n"),
  )
  expect design.picture.areas == List.filled(ink_count, 1)
}

test "a picture that these inks can't print is refused" {
  expect design_of(opaque([1, 5, 6, 5]), [0, 1, 2, 3]) fails :unlisted([5, 6])
  expect design_of([Color { rgb: 1, alpha: 254 }], [0]) fails :half_transparent(1)
  expect design_of(opaque([0, 1]), [0, 0]) fails :no_ink
}
