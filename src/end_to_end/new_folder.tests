// What's saved in a new folder, and that it appears whole or not at all.
import random
import server/scenarios {
  check_all_or_nothing, check_concurrent, read_file, run_command, write_file,
}
import ../main { with_tool }
import ../picture/plain_pictures { drawn, plain_fragile, random_sketch }
import ../picture/shape { Shape }
import ../png/plain_encode { encode }
import ./inputs { color_of, numbered_inks, png_of }
import ./outputs { png_at, refusal }

with scenarios

test "the folder has the plan, and a mirrored guide for each stage" {
  with_tool(() => {
    result = run_command("in.png inks -r 2 --out guides")
    expect result == run_command("in.png inks -r 2")
    expect read_file("guides/plan.txt") is some(text)
      and text.starts_with(result.stdout)
      and text.contains("orange  carve this away now")
    expect png_at("guides/1-negro.png").pixels == drawn(["122221", "122221", "122221"]).pixels
    expect png_at("guides/2-rojo.png").pixels == drawn(["011220", "012220", "012220"]).pixels
  })
}

test "the legend says what each color means" {
  with_tool(() => {
    summary = run_command("in.png inks -r 2 -o guides").stdout
    expect read_file("guides/plan.txt") == """
      {summary}
      The guides are already mirrored: each shows the block as you face it.
      Print the whole edition in one ink before you carve for the next.

      white   already carved away
      orange  carve this away now
      black   leave raised
      blue    leave raised, and take care: it's thinner than will hold

      """
  })
}

test "a guide has its picture's size on paper" {
  resolution: [u8] = [0, 0, 0x2e, 0x23, 0, 0, 0x2e, 0x23, 1]
  with_tool(() => {
    write_file("in.png", encode(drawn(["0"]).shape, 8, [color_of(0)], resolution, [0]))
    expect run_command("in.png inks -r 1 -o guides").exit_code == 0
    expect png_at("guides/1-rojo.png").resolution == resolution
  })
}

// A guide's colors, as README.md gives them.
const gone_white = 0xffffff
const carve_orange = 0xffa542
const raised_black = 0x26262b
const fragile_blue = 0x1f7cff

// Returns a guide's colors, flipped as they would be by printing.
fn colors_on_paper(path: Str, shape: Shape) -> List<u32> {
  image = png_at(path)
  if image.shape != shape { panic("{path} has the wrong size") }
  image.pixels.chunks(shape.width)
    .list()
    .flat_map(row => row.reversed())
    .map(index => image.palette[index].rgb)
}

// This covers what the proofs leave out: both kinds of PNG file, their names and the printed table.
test "following the folder, as an artist would, gives the picture" (
  width: u8,
  height: u8,
  seed: u32,
) {
  shape = Shape { width: 1 + width % 140, height: 1 + height % 140 }
  var sketch = random_sketch(shape, 4, seed), rng = random.new(seed)
  sketch.pixels[rng.below(sketch.pixels.size)] = 0  // One that's all paper would be refused.
  var listed = sketch.inks()
  rng.shuffle(edit listed)
  ridge = 1 + rng.below(6)

  with_tool(() => {
    write_file("in.png", png_of(sketch))
    write_file("inks", numbered_inks(listed, _ => ["all"]))
    table = run_command("in.png inks -r {ridge} -o guides").stdout.replace(",", "")
    rows = table.lines()
    var raised = List.filled(sketch.pixels.size, true), total = 0
    var sheet = List.filled(sketch.pixels.size, plain_pictures.paper)
    for at, row in rows[3..rows.size - 1] {
      [stage, ink, carved, printed, fragile] = row.words()
          .map(word => word.to_int() else panic("it isn't a number"))
        else panic("a stage has five columns")
      colors = colors_on_paper("guides/{stage}-{ink}.png", shape)
      expect stage == at + 1 and colors.map(color => color != gone_white) == raised
      raised = colors.map(color => color == raised_black or color == fragile_blue)
      expect colors.map(color => color == fragile_blue) == plain_fragile(shape, raised, ridge)
      expect carved == colors.count(color => color == carve_orange)
      expect printed == raised.count(is_raised => is_raised)
      expect fragile == colors.count(color => color == fragile_blue)
      total += fragile
      for pixel, is_raised in raised {
        if is_raised { sheet[pixel] = u8(ink) }
      }
    }

    expect sheet == sketch.pixels and table.words().last() == "{total}"
  })
}

test "without --replace, an earlier plan is never replaced or added to" {
  with_tool(() => {
    expect run_command("in.png inks -r 2 -o guides").exit_code == 0
    first_plan = read_file("guides/plan.txt")
    expect run_command("in.png inks -r 1 -o guides") == refusal(
      3,
      "guides: it's already there. Name a new folder, so that two plans can't get mixed up",
    )
    expect read_file("guides/plan.txt") == first_plan and read_file("guides/1-rojo.png") is none
  })
}

test "whatever fails, the folder is whole or isn't there" {
  with_tool(() => check_all_or_nothing("in.png inks -r 2 -o guides"))
}

test "two runs at once don't mix their plans" {
  with_tool(() => check_concurrent("in.png inks -r 2 -o guides", "in.png inks -r 1 -o guides"))
}
