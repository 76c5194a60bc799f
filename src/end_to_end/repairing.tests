// What a repair prints and saves, and when it's refused.
import server/scenarios {
  CommandResult, check_all_or_nothing, read_file, read_file_bytes, run_command, write_file,
}
import ../main { with_picture, with_tool }
import ../picture/plain_pictures
import ../picture/shape { Shape }
import ../png/chunks { Chunk }
import ../png/plain_encode { encode, join }
import ../repair/plain_repairs { plain_thicken, plain_trim, speckled }
import ../repair/repair { Method }
import ./inputs { color_of, cream, no_order, numbered_inks, png_of, red_and_black, red_then_black }
import ./outputs { png_at, refusal }

with scenarios

const thin_line: [Str] = ["..11..", "..11..", "..11.."]

test "a repair prints the repaired picture's table, and then what changed" {
  expected = """
    A block of 6 by 3 pixels, on which a ridge of 3 holds.

    stage  ink    carve  print  fragile
        1  negro      9      9        0
           total                      0

    Thickening changed 3 of 18 pixels.

    """
  with_picture(thin_line, () => {
    expect run_command("in.png inks -r 3 --repair thicken") == CommandResult { stdout: expected }
  })
}

test "the repaired picture may get another order" {
  with_picture(["..1.00.", "..1.00."], () => {
    write_file("inks", red_then_black.replace("#ff0000", "#ff0000 covers all"))
    expect run_command("in.png inks -r 2").stdout.contains("1  negro")
    expect run_command("in.png inks -r 2 --repair thicken").stdout.lines()[3..5]
      == ["    1  rojo       6      8        0", "    2  negro      4      4        0"]
  })
}

// The two orders tie, so negro would go first if the repair let every ink cover all.
test "a repair keeps the covering rules" {
  method = each(Method.all)
  expected = """
    A block of 4 by 2 pixels, on which a ridge of 2 holds.

    stage  ink    carve  print  fragile
        1  rojo       0      8        0
        2  negro      4      4        0
           total                      0

    {method.title} changed 0 of 8 pixels.

    """
  with_picture(["1100", "1100"], () => {
    write_file("inks", "ink negro #000000 covers rojo\nink rojo #ff0000\n")
    expect run_command("in.png inks --ridge 2 --repair {method.name}")
      == CommandResult { stdout: expected }
  })
}

test "a repair that's refused prints no plan and writes nothing" {
  command = "in.png inks{each("", " --out g")}"
  with_picture(thin_line, () => {
    expect run_command("{command} -r 3 --repair trim")
      == refusal(2, "in.png: trimming leaves no ink, so there's nothing to print")
    expect run_command("{command} -r 4 --repair {each("thicken", "trim")}")
      == refusal(2, "in.png: it's too small to repair, since the ridge exceeds its width or height")
    expect read_file("g/plan.txt") is none
  })
}

test "the picture's own refusals come before a repair's" {
  with_picture(red_and_black, () => {
    write_file("inks", no_order)
    expect run_command("in.png inks -r 9 --repair trim").exit_code == 1

    write_file("p.png", "not a picture\n")
    write_file("inks", "ink rojo #ff0000\nink negro #000000 covers all\n")
    for options in ["--repair thicken", "--repair trim --out g"] {
      expect run_command("p.png inks --ridge 2 {options}")
        == refusal(2, "p.png: it isn't a PNG file")
    }

    write_file("inks", "ink rojo #ff0000\nink negro #000000 covers verde\n")
    expect run_command("p.png inks --ridge 2 --repair thicken")
      == refusal(2, "inks:2: no ink is named \"verde\"")
  })
}

// The colors of changes.png, as README.md gives them.
const magenta = 0xff00ff
const gray = 0xcccccc
const white = 0xffffff

// Returns each pixel's color as it's stored, or none if it's transparent.
fn colors_at(path: Str) -> List<u32?> {
  image = png_at(path)
  image.pixels.map(index => if image.palette[index].alpha == 0 {
    none
  } else {
    image.palette[index].rgb
  })
}

test "a repair's folder shows the print and the changes, and explains them" {
  with_picture(["1100.", "11011"], () => {
    summary = run_command("in.png inks -r 2 --repair trim -o g").stdout
    (red, black) = (color_of(0), color_of(1))
    expect colors_at("g/repaired.png")
      == [black, black, red, red, cream, black, black, red, red, cream]
    expect colors_at("g/changes.png")
      == [gray, gray, gray, gray, white, gray, gray, gray, magenta, magenta]
    expect summary.ends_with("\n\nTrimming changed 2 of 10 pixels.\n")
    expect read_file("g/plan.txt") is some(text)
      and text.starts_with("{summary}\nThe guides are already mirrored")
      and text.ends_with("""
        thinner than will hold

        repaired.png and changes.png are not mirrored, so don't carve from them.
        repaired.png is the print that the guides give, and changes.png compares it with your picture.

        magenta  changed by the repair
        gray     inked as you drew it
        white    bare paper, as you drew it

        """)
  })
}

test "a lost ink has no guide" {
  with_picture([".01.", ".01."], () => {
    expect run_command("in.png inks -r 2 --repair thicken -o g").exit_code == 0
    expect read_file("g/plan.txt") is some(text) and text.contains("\nNo longer printed: rojo.\n\n")
    expect ["1-negro", "1-rojo", "2-negro"].filter(
      name => read_file_bytes("g/{name}.png") is not none
    ) == ["1-negro"]
  })
}

test "with no change, both pictures are still saved at the same size, and unlisted paper is clear" {
  resolution: [u8] = [0, 0, 0x2e, 0x23, 0, 0, 0x2e, 0x23, 1]
  file = encode(Shape { width: 2, height: 1 }, 8, [7, white], resolution, [0, 1])
  var all = chunks.split(file)
  all.insert(2, Chunk { kind: "tRNS", body: [0] })
  with_tool(() => {
    write_file("in.png", join(all))
    write_file("inks", "ink blanco #ffffff")
    expect run_command("in.png inks -r 1 --repair {each("thicken", "trim")} -o g").exit_code == 0
    expect colors_at("g/repaired.png") == [none, white]
      and colors_at("g/changes.png") == [white, gray]
    for name in ["repaired", "changes"] { expect png_at("g/{name}.png").resolution == resolution }
  })
}

// Returns the inks of a table whose names are numbers.
fn order_in(table: Str) -> List<u8> {
  table.lines().filter_map(row => if row.words().list() is [_, ink, _, _, _] {
    ink.to_int().map(number => u8(number))
  } else {
    none
  })
}

test "a repair follows the rules, and its picture gives the same plan and needs no more repair" (
  width: u8,
  height: u8,
  seed: u32,
  method: Method,
) {
  ridge = 1 + Int(seed % 4)
  var sketch = speckled(Shape { width: ridge + width % 70, height: ridge + height % 12 }, seed).0

  // This square holds, so that some ink is left.
  for y in 0..ridge { sketch.pixels.chunk(y, sketch.shape.width)[..ridge].fill(0) }
  with_tool(() => {
    write_file("in.png", png_of(sketch))
    write_file("inks", numbered_inks(sketch.inks(), _ => ["all"]))
    order = order_in(run_command("in.png inks -r {ridge}").stdout)
    expected = match method {
      :thicken => plain_thicken(sketch, order, ridge).pixels
      :trim => plain_trim(sketch, order, ridge).pixels
    }

    report = run_command("in.png inks -r {ridge} --repair {method.name} -o g").stdout
    (print, changes) = (colors_at("g/repaired.png"), colors_at("g/changes.png"))
    for at, pixel in expected {
      unchanged: u32 = if pixel == plain_pictures.paper { white } else { gray }
      expect print[at] == color_of(pixel)
      expect changes[at] == if pixel == sketch.pixels[at] { unchanged } else { magenta }
    }

    table = run_command("g/repaired.png inks -r {ridge} -o again").stdout
    count = changes.count(color => color == magenta).with_commas()
    expect report.starts_with("{table}\n{method.title} changed {count} of ")
    expect table.words().last() == "0" and read_file_bytes("again/repaired.png") is none
    for at, ink in order_in(table) {
      expect png_at("g/{at + 1}-{ink}.png") == png_at("again/{at + 1}-{ink}.png")
    }

    for second in Method.all {
      expect run_command("g/repaired.png inks -r {ridge} --repair {second.name}").stdout
        == "{table}\n{second.title} changed 0 of {expected.size.with_commas()} pixels.\n"
    }

    expect read_file_bytes("in.png") == png_of(sketch)
  })
}

test "whatever fails, a repair's folder is whole or isn't there" {
  with_picture(thin_line, () => check_all_or_nothing("in.png inks -r 3 --repair thicken -o g"))
}
