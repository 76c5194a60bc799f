// These tests run the real main on a simulated machine.
import random
import server/scenarios {
  CommandResult, check_all_or_nothing, check_concurrent, main_host, read_file, read_file_bytes,
  remove_file, run_command, start_command, write_file,
}
import sim
import ./ink_set { Ink }
import ./plain_orders { Sample }
import ./plain_pictures { Sketch, drawn, plain_fragile, random_sketch }
import ./plain_repairs { plain_thicken, plain_trim, speckled }
import ./png/chunks { Chunk }
import ./png/plain_decode { Indexed, decode }
import ./png/plain_encode { encode, join }
import ./png/plain_exif { with_orientation }
import ./shape { Shape }

// The colors of a sketch's inks, of which the first two are rojo and negro.
const ink_colors: [u32] = [0xff0000, 0x000000, 0x00ff00, 0x0000ff, 0xffff00]
const cream = 0xf6efdd

fn color_of(pixel: u8) -> u32 { ink_colors.get(pixel) else cream }

fn png_of(sketch: Sketch) -> List<u8> {
  encode(sketch.shape, 8, List.filled_by(256, at => color_of(u8(at))), none, sketch.pixels)
}

const free_inks = "paper #f6efdd\nink rojo #ff0000 covers negro\nink negro #000000 covers rojo"
const red_then_black = "paper #f6efdd\nink rojo #ff0000\nink negro #000000 covers all"
const no_order = "paper #f6efdd\nink rojo #ff0000\nink negro #000000"

// Lists these inks, each named by its number. `covered` gives the names that follow its "covers".
fn numbered_inks(inks: [Ink], covered: fn(Ink) -> List<Text>) -> Text {
  lines = inks.map(ink => {
    names = covered(ink)
    covers = if names.is_empty() { "" } else { " covers {names.join(" ")}" }
    "ink {ink} #{color_of(ink).hex(6)}{covers}"
  })

  "paper #f6efdd\n{lines.join("\n")}"
}

// A black line beside a field of red. The line would be fragile if it were left to the last.
const line_and_field: [Str] = [".0011.", ".0001.", ".0001."]

fn with_tool(scene: fn()) {
  scenarios.run(main, autostart: false, files: [("inks", free_inks)], () => {
    write_file("in.png", png_of(drawn(line_and_field)))
    scene()
  })
}

fn refusal(exit_code: Int, message: Str) -> CommandResult {
  CommandResult { exit_code, stderr: "linocut: {message}\n" }
}

test "a thin line is printed while its neighbor still supports it" with scenarios {
  expected = """
    A block of 6 by 3 pixels, on which a ridge of 2 holds.

    stage  ink    carve  print  fragile
        1  negro      6     12        0
        2  rojo       4      8        0
           total                      0

    """
  with_tool(() => {
    expect run_command("in.png inks --ridge 2") == CommandResult { stdout: expected }
  })
}

test "the covering rules come before the ridges" with scenarios {
  expected = """
    A block of 6 by 3 pixels, on which a ridge of 2 holds.

    stage  ink    carve  print  fragile
        1  rojo       6     12        0
        2  negro      8      4        4
           total                      4

    """
  with_tool(() => {
    write_file("inks", free_inks.replace(" covers negro", ""))
    expect run_command("in.png inks -r 2") == CommandResult { stdout: expected }
  })
}

test "rules that allow no order are explained" with scenarios {
  with_tool(() => {
    write_file("inks", no_order)
    expect run_command("in.png inks -r 2") == refusal(
      1,
      "no order obeys the covering rules: negro can't cover rojo, and rojo can't cover negro",
    )
  })
}

test "bad input is refused, and the file is named" with scenarios {
  with_tool(() => {
    write_file("short", "ink rojo #ff0000")
    write_file("wrong", "\nink rojo #ff0000 covers green")
    write_file("blank.png", png_of(drawn([".."])))
    expect run_command("x.png inks -r 2") == refusal(2, "x.png: no such file or folder")
    expect run_command("in.png x -r 2") == refusal(2, "x: no such file or folder")
    expect run_command("inks inks -r 2") == refusal(2, "inks: it isn't a PNG file")
    expect run_command("in.png wrong -r 2") == refusal(2, "wrong:2: no ink is named \"green\"")
    expect run_command("in.png short -r 2")
      == refusal(2, "in.png: no ink or paper is listed for #000000, #f6efdd")
    expect run_command("blank.png inks -r 2")
      == refusal(2, "blank.png: it's all paper, so there's nothing to print")
  })
}

test "a mistake in the list is refused before one in the picture" with scenarios {
  notepad = "\u{feff}# Tintas\r\n\r\npaper #FFFFFF\r\npaper #f6efdd\r\n"
    + "ink negro #000000 covers rojo\r\nink rojo #ff0000\r\n"
  cases: List<(Str, Str)> = [
    (notepad, "p.png: it isn't a PNG file"),
    ("paper #00000A\nink negro #00000a\n", "inks:2: #00000a is listed twice"),
    ("ink rojo #ff0000\nink negro #000000 covers Rojo\n", "inks:2: no ink is named \"Rojo\""),
    ("# Tintas\n\nink rojo #f00\n", "inks:3: expected a color such as #c8372d, but found \"#f00\""),
  ]
  with_tool(() => {
    write_file("p.png", "not a picture\n")
    for (inks, message) in cases {
      write_file("inks", inks)
      expect run_command("p.png inks --ridge 2") == refusal(2, message)
    }
  })
}

test "a bad ridge is refused before the picture is read" with scenarios {
  with_tool(() => {
    write_file("p.png", "not a picture\n")
    write_file("inks", "ink rojo #ff0000\nink negro #000000 covers all\n")
    result = run_command("p.png inks --ridge 0")
    expect result.exit_code == 2 and result.stdout == "" and result.stderr.contains("--ridge")
  })
}

test "the ridge has to be given, and be at least one pixel" with scenarios {
  with_tool(() => {
    for option in ["", " -r 0", " -r 1.5"] {
      result = run_command("in.png inks{option}")
      expect result.exit_code == 2 and result.stdout == "" and result.stderr.contains("--ridge")
    }
  })
}

test "a reader that goes away ends the tool with 141" with scenarios {
  with_tool(() => {
    process = start_command("in.png inks -r 2")
    process.close_output()
    expect process.wait_for_exit(1m) == 141
  })
}

fn png_at(path: Str) -> Indexed {
  decode(read_file_bytes(path) else panic("{path} is missing"))
}

test "the folder has the plan, and a mirrored guide for each stage" with scenarios {
  with_tool(() => {
    result = run_command("in.png inks -r 2 --out guides")
    expect result == run_command("in.png inks -r 2")
    expect read_file("guides/plan.txt") is some(text)
      and text.starts_with(result.stdout)
      and text.contains("orange  carve this away now")
    expect png_at("guides/1-negro.png").pixels == drawn(["122221", "122221", "122221"]).pixels
    expect png_at("guides/2-rojo.png").pixels == drawn(["011220", "012220", "012220"]).pixels
  })
}

// A guide's colors, as README.md gives them.
const gone_white = 0xffffff
const carve_orange = 0xffa542
const raised_black = 0x26262b
const fragile_blue = 0x1f7cff

test "the legend says what each color means" with scenarios {
  with_tool(() => {
    summary = run_command("in.png inks -r 2 -o guides").stdout
    expect read_file("guides/plan.txt") == """
      {summary}
      The guides are already mirrored: each shows the block as you face it.
      Print the whole edition in one ink before you carve for the next.

      white   already carved away
      orange  carve this away now
      black   leave raised
      blue    leave raised, and take care: it's thinner than will hold

      """
  })
}

// Returns a guide's colors, flipped as they would be by printing.
fn colors_on_paper(path: Str, shape: Shape) -> List<u32> {
  image = png_at(path)
  if image.shape != shape { panic("{path} has the wrong size") }
  image.pixels.chunks(shape.width)
    .list()
    .flat_map(row => row.reversed())
    .map(index => image.palette[index].rgb)
}

// This covers what the proofs leave out: both kinds of PNG file, their names and the printed table.
test "following the folder, as an artist would, gives the picture" (
  width: u8,
  height: u8,
  seed: u32,
) with scenarios {
  shape = Shape { width: 1 + width % 140, height: 1 + height % 140 }
  var sketch = random_sketch(shape, 4, seed), rng = random.new(seed)
  sketch.pixels[rng.below(sketch.pixels.size)] = 0  // One that's all paper would be refused.
  var listed = sketch.inks()
  rng.shuffle(edit listed)
  ridge = 1 + rng.below(6)

  with_tool(() => {
    write_file("in.png", png_of(sketch))
    write_file("inks", numbered_inks(listed, _ => ["all"]))
    table = run_command("in.png inks -r {ridge} -o guides").stdout.replace(",", "")
    rows = table.lines()
    var raised = List.filled(sketch.pixels.size, true), total = 0
    var sheet = List.filled(sketch.pixels.size, plain_pictures.paper)
    for at, row in rows[3..rows.size - 1] {
      [stage, ink, carved, printed, fragile] = row.words()
          .map(word => word.to_int() else panic("it isn't a number"))
        else panic("a stage has five columns")
      colors = colors_on_paper("guides/{stage}-{ink}.png", shape)
      expect stage == at + 1 and colors.map(color => color != gone_white) == raised
      raised = colors.map(color => color == raised_black or color == fragile_blue)
      expect colors.map(color => color == fragile_blue) == plain_fragile(shape, raised, ridge)
      expect carved == colors.count(color => color == carve_orange)
      expect printed == raised.count(is_raised => is_raised)
      expect fragile == colors.count(color => color == fragile_blue)
      total += fragile
      for pixel, is_raised in raised {
        if is_raised { sheet[pixel] = u8(ink) }
      }
    }

    expect sheet == sketch.pixels and table.words().last() == "{total}"
  })
}

// The claims share `can_cover` with the code, and say nothing of unused inks or ties.
test "the table has the first of the best orders that the written rules allow" (
  sample: Sample,
  seed: u32,
) with scenarios {
  rules = Sample { ..sample, ink_count: 4 }
  var sketch = random_sketch(Shape { width: 12, height: 12 }, 4, seed)
  sketch.pixels[..4].copy_from(sketch.inks())

  // Ink 4 is listed too, though the picture doesn't use it.
  listed = List.filled_by(5, ink => u8(ink))
  list = numbered_inks(
    listed,
    top => listed.filter(bottom => rules.allows(top, bottom)).map(bottom => "{bottom}"),
  )

  best = rules.legal_orders()
    .min_by(inks => List.filled_by(4, at => sketch.plain_score(inks[at..], 3)).sum())
  with_tool(() => {
    write_file("in.png", png_of(sketch))
    write_file("inks", list)
    result = run_command("in.png inks -r 3")
    if best is some(inks) {
      expect result.stdout.lines()[3..].map(row => "{row.words().list()[1]}")[..4]
        == inks.map(ink => "{ink}")
      expect result.exit_code == 0 and result.stdout.lines().size == 8
    } else {
      expect result.exit_code == 1 and result.stdout == ""
    }
  })
}

test "a guide has its picture's size on paper" with scenarios {
  resolution: [u8] = [0, 0, 0x2e, 0x23, 0, 0, 0x2e, 0x23, 1]
  with_tool(() => {
    write_file("in.png", encode(drawn(["0"]).shape, 8, [color_of(0)], resolution, [0]))
    expect run_command("in.png inks -r 1 -o guides").exit_code == 0
    expect png_at("guides/1-rojo.png").resolution == resolution
  })
}

test "without --replace, an earlier plan is never replaced or added to" with scenarios {
  with_tool(() => {
    expect run_command("in.png inks -r 2 -o guides").exit_code == 0
    first_plan = read_file("guides/plan.txt")
    expect run_command("in.png inks -r 1 -o guides") == refusal(
      3,
      "guides: it's already there. Name a new folder, so that two plans can't get mixed up",
    )
    expect read_file("guides/plan.txt") == first_plan and read_file("guides/1-rojo.png") is none
  })
}

test "whatever fails, the folder is whole or isn't there" with scenarios {
  with_tool(() => check_all_or_nothing("in.png inks -r 2 -o guides"))
}

test "two runs at once don't mix their plans" with scenarios {
  with_tool(() => check_concurrent("in.png inks -r 2 -o guides", "in.png inks -r 1 -o guides"))
}

const red_and_black: [Str] = ["001", "0.."]

// Its pixels are its third chunk.
fn tagged_png(at: Size, exif: [u8]) -> List<u8> {
  file = png_of(drawn(red_and_black))
  var all = chunks.split(file)
  all.insert(at, Chunk { kind: "eXIf", body: exif })
  join(all)
}

test "a picture that a viewer would flip or turn is refused" with scenarios {
  with_tool(() => {
    write_file("inks", red_then_black)
    for file in [
      tagged_png(2, with_orientation(2)),
      tagged_png(3, with_orientation(6, is_big_endian: false)),
    ] {
      write_file("in.png", file)
      expect run_command("in.png inks -r 1 --out g") == refusal(
        2,
        "in.png: its Exif orientation flips or turns it. Save it the right way up, without the tag",
      )
      expect read_file("g/plan.txt") is none
    }
  })
}

test "a picture whose orientation is 1, out of range or cut off is planned as it's stored"
    with scenarios {
  exif = each(
    with_orientation(1),
    with_orientation(0),
    with_orientation(9, is_big_endian: false),
    copy with_orientation(2)[..5],
  )
  with_tool(() => {
    write_file("inks", red_then_black)
    write_file("in.png", png_of(drawn(red_and_black)))
    write_file("tagged.png", tagged_png(2, exif))
    expect run_command("tagged.png inks -r 1 --out g")
      == run_command("in.png inks -r 1 --out plain")
    for name in ["plan.txt", "1-rojo.png", "2-negro.png"] {
      expect read_file_bytes("g/{name}") is some(saved) and read_file_bytes("plain/{name}") == saved
    }
  })
}

const no_unit: u8 = 0
const metre: u8 = 1

// It's 48 by 36, with a level line that's 12 pixels thick.
fn level_line_png(across: u32, down: u32, unit: u8) -> List<u8> {
  resolution = concat([across.be_bytes(), down.be_bytes(), [unit]])
  pixels: List<u8> = List.filled_by(48 * 36, at => if 12 <= at / 48 < 24 { 0 } else { 1 })
  encode(Shape { width: 48, height: 36 }, 8, [color_of(0), cream], resolution, pixels)
}

test "a picture whose pixels are over 1% from square is refused" with scenarios {
  file = each(
    level_line_png(11_811, 23_622, metre),
    level_line_png(23_622, 11_811, metre),
    level_line_png(1, 2, no_unit),
    level_line_png(10_000, 10_101, metre),
  )
  with_tool(() => {
    write_file("in.png", file)
    expect run_command("in.png inks --ridge 12 --out new{each("", " --repair trim")}") == refusal(
      2,
      "in.png: its pixels aren't square. Resample it to the same resolution across and down",
    )
    expect main_host().edit_disk(disk => not disk.folders.has("new")) and files_in("new").is_empty()
  })
}

test "a picture is planned if its pixels are within 1% of square, or its resolution has a 0"
    with scenarios {
  file = each(
    level_line_png(10_000, 10_100, metre),
    level_line_png(11_812, 11_811, metre),
    level_line_png(0, 11_811, metre),
  )
  with_tool(() => {
    write_file("in.png", file)
    result = run_command("in.png inks --ridge 12 --out new")
    expect result.exit_code == 0 and result.stdout.contains("1  rojo   1,152    576        0\n")
  })
}

test "an ink can be named kua'a, and is written with a curly apostrophe" with scenarios {
  with_tool(() => {
    write_file("in.png", png_of(drawn(red_and_black)))
    write_file("inks", "paper #f6efdd\nink kua'a #ff0000\nink negro #000000 covers kua’a")
    expect run_command("in.png inks -r 1 --out g").stdout == """
      A block of 3 by 2 pixels, on which a ridge of 1 holds.

      stage  ink    carve  print  fragile
          1  kua’a      2      4        0
          2  negro      3      1        0
             total                      0

      """
    expect png_at("g/1-kua’a.png").pixels == drawn(["222", "112"]).pixels
  })
}

test "the list is read before the picture, and its messages have curly apostrophes" with scenarios {
  bad_name = "inks:1: an ink's name may only have letters, digits, apostrophes, - and _"
  cases: List<(Str, Str)> = [
    ("ink kua'a #ff0000\nink negro #000000 covers kua'a\n", "p.png: it isn't a PNG file"),
    ("ink kua’a #ff0000\nink negro #000000 covers kua'a\n", "p.png: it isn't a PNG file"),
    ("ink kua'a #ff0000\nink kua’a #000000\n", "inks:2: \"kua’a\" is listed twice"),
    ("ink kuaa #ff0000\nink negro #000000 covers kua'a\n", "inks:2: no ink is named \"kua’a\""),
    ("ink kua/a #ff0000\n", bad_name),
    ("ink kua\u{200c}a #ff0000\n", bad_name),
  ]
  with_tool(() => {
    write_file("p.png", "not a picture\n")
    for (inks, message) in cases {
      write_file("inks", inks)
      expect run_command("p.png inks --ridge 1") == refusal(2, message)
    }
  })
}

// In these rows, 0 is rojo and 1 is negro.
fn with_picture(rows: [Str], scene: fn()) {
  with_tool(() => {
    write_file("in.png", png_of(drawn(rows)))
    write_file("inks", red_then_black)
    scene()
  })
}

const thin_line: [Str] = ["..11..", "..11..", "..11.."]

test "a repair prints the repaired picture's table, and then what changed" with scenarios {
  expected = """
    A block of 6 by 3 pixels, on which a ridge of 3 holds.

    stage  ink    carve  print  fragile
        1  negro      9      9        0
           total                      0

    Thickening changed 3 of 18 pixels.

    """
  with_picture(thin_line, () => {
    expect run_command("in.png inks -r 3 --repair thicken") == CommandResult { stdout: expected }
  })
}

test "the repaired picture may get another order" with scenarios {
  with_picture(["..1.00.", "..1.00."], () => {
    write_file("inks", red_then_black.replace("#ff0000", "#ff0000 covers all"))
    expect run_command("in.png inks -r 2").stdout.contains("1  negro")
    expect run_command("in.png inks -r 2 --repair thicken").stdout.lines()[3..5]
      == ["    1  rojo       6      8        0", "    2  negro      4      4        0"]
  })
}

// The two orders tie, so negro would go first if the repair let every ink cover all.
test "a repair keeps the covering rules" with scenarios {
  method = each(Method.all)
  expected = """
    A block of 4 by 2 pixels, on which a ridge of 2 holds.

    stage  ink    carve  print  fragile
        1  rojo       0      8        0
        2  negro      4      4        0
           total                      0

    {method.title} changed 0 of 8 pixels.

    """
  with_picture(["1100", "1100"], () => {
    write_file("inks", "ink negro #000000 covers rojo\nink rojo #ff0000\n")
    expect run_command("in.png inks --ridge 2 --repair {method.name}")
      == CommandResult { stdout: expected }
  })
}

test "a repair that's refused prints no plan and writes nothing" with scenarios {
  command = "in.png inks{each("", " --out g")}"
  with_picture(thin_line, () => {
    expect run_command("{command} -r 3 --repair trim")
      == refusal(2, "in.png: trimming leaves no ink, so there's nothing to print")
    expect run_command("{command} -r 4 --repair {each("thicken", "trim")}")
      == refusal(2, "in.png: it's too small to repair, since the ridge exceeds its width or height")
    expect read_file("g/plan.txt") is none
  })
}

test "the picture's own refusals come before a repair's" with scenarios {
  with_picture(red_and_black, () => {
    write_file("inks", no_order)
    expect run_command("in.png inks -r 9 --repair trim").exit_code == 1

    write_file("p.png", "not a picture\n")
    write_file("inks", "ink rojo #ff0000\nink negro #000000 covers all\n")
    for options in ["--repair thicken", "--repair trim --out g"] {
      expect run_command("p.png inks --ridge 2 {options}")
        == refusal(2, "p.png: it isn't a PNG file")
    }

    write_file("inks", "ink rojo #ff0000\nink negro #000000 covers verde\n")
    expect run_command("p.png inks --ridge 2 --repair thicken")
      == refusal(2, "inks:2: no ink is named \"verde\"")
  })
}

test "a repair needs a ridge, and one of the two methods" with scenarios {
  with_tool(() => {
    for (options, words) in [
      ("-r 2 --repair smooth", "thicken trim"),
      ("--repair trim", "--ridge"),
    ] {
      result = run_command("in.png inks {options}")
      expect result.exit_code == 2 and result.stdout == ""
      expect words.words().all(word => result.stderr.contains(word))
    }
  })
}

// The colors of changes.png, as README.md gives them.
const magenta = 0xff00ff
const gray = 0xcccccc
const white = 0xffffff

// Returns each pixel's color as it's stored, or none if it's transparent.
fn colors_at(path: Str) -> List<u32?> {
  image = png_at(path)
  image.pixels.map(index => if image.palette[index].alpha == 0 {
    none
  } else {
    image.palette[index].rgb
  })
}

test "a repair's folder shows the print and the changes, and explains them" with scenarios {
  with_picture(["1100.", "11011"], () => {
    summary = run_command("in.png inks -r 2 --repair trim -o g").stdout
    (red, black) = (color_of(0), color_of(1))
    expect colors_at("g/repaired.png")
      == [black, black, red, red, cream, black, black, red, red, cream]
    expect colors_at("g/changes.png")
      == [gray, gray, gray, gray, white, gray, gray, gray, magenta, magenta]
    expect summary.ends_with("\n\nTrimming changed 2 of 10 pixels.\n")
    expect read_file("g/plan.txt") is some(text)
      and text.starts_with("{summary}\nThe guides are already mirrored")
      and text.ends_with("""
        thinner than will hold

        repaired.png and changes.png are not mirrored, so don't carve from them.
        repaired.png is the print that the guides give, and changes.png compares it with your picture.

        magenta  changed by the repair
        gray     inked as you drew it
        white    bare paper, as you drew it

        """)
  })
}

test "a lost ink has no guide" with scenarios {
  with_picture([".01.", ".01."], () => {
    expect run_command("in.png inks -r 2 --repair thicken -o g").exit_code == 0
    expect read_file("g/plan.txt") is some(text) and text.contains("\nNo longer printed: rojo.\n\n")
    expect ["1-negro", "1-rojo", "2-negro"].filter(
      name => read_file_bytes("g/{name}.png") is not none
    ) == ["1-negro"]
  })
}

test "with no change, both pictures are still saved at the same size, and unlisted paper is clear"
    with scenarios {
  resolution: [u8] = [0, 0, 0x2e, 0x23, 0, 0, 0x2e, 0x23, 1]
  file = encode(Shape { width: 2, height: 1 }, 8, [7, white], resolution, [0, 1])
  var all = chunks.split(file)
  all.insert(2, Chunk { kind: "tRNS", body: [0] })
  with_tool(() => {
    write_file("in.png", join(all))
    write_file("inks", "ink blanco #ffffff")
    expect run_command("in.png inks -r 1 --repair {each("thicken", "trim")} -o g").exit_code == 0
    expect colors_at("g/repaired.png") == [none, white]
      and colors_at("g/changes.png") == [white, gray]
    for name in ["repaired", "changes"] { expect png_at("g/{name}.png").resolution == resolution }
  })
}

// Returns the inks of a table whose names are numbers.
fn order_in(table: Str) -> List<u8> {
  table.lines().filter_map(row => if row.words().list() is [_, ink, _, _, _] {
    ink.to_int().map(number => u8(number))
  } else {
    none
  })
}

test "a repair follows the rules, and its picture gives the same plan and needs no more repair" (
  width: u8,
  height: u8,
  seed: u32,
  method: Method,
) with scenarios {
  ridge = 1 + Int(seed % 4)
  var sketch = speckled(Shape { width: ridge + width % 70, height: ridge + height % 12 }, seed).0

  // This square holds, so that some ink is left.
  for y in 0..ridge { sketch.pixels.chunk(y, sketch.shape.width)[..ridge].fill(0) }
  with_tool(() => {
    write_file("in.png", png_of(sketch))
    write_file("inks", numbered_inks(sketch.inks(), _ => ["all"]))
    order = order_in(run_command("in.png inks -r {ridge}").stdout)
    expected = match method {
      :thicken => plain_thicken(sketch, order, ridge).pixels
      :trim => plain_trim(sketch, order, ridge).pixels
    }

    report = run_command("in.png inks -r {ridge} --repair {method.name} -o g").stdout
    (print, changes) = (colors_at("g/repaired.png"), colors_at("g/changes.png"))
    for at, pixel in expected {
      unchanged: u32 = if pixel == plain_pictures.paper { white } else { gray }
      expect print[at] == color_of(pixel)
      expect changes[at] == if pixel == sketch.pixels[at] { unchanged } else { magenta }
    }

    table = run_command("g/repaired.png inks -r {ridge} -o again").stdout
    count = changes.count(color => color == magenta).with_commas()
    expect report.starts_with("{table}\n{method.title} changed {count} of ")
    expect table.words().last() == "0" and read_file_bytes("again/repaired.png") is none
    for at, ink in order_in(table) {
      expect png_at("g/{at + 1}-{ink}.png") == png_at("again/{at + 1}-{ink}.png")
    }

    for second in Method.all {
      expect run_command("g/repaired.png inks -r {ridge} --repair {second.name}").stdout
        == "{table}\n{second.title} changed 0 of {expected.size.with_commas()} pixels.\n"
    }

    expect read_file_bytes("in.png") == png_of(sketch)
  })
}

test "whatever fails, a repair's folder is whole or isn't there" with scenarios {
  with_picture(thin_line, () => check_all_or_nothing("in.png inks -r 3 --repair thicken -o g"))
}

// Returns every file below a folder, by its name there.
fn files_in(path: Str) -> Map<Text, List<u8>> {
  var found = Map<Text, List<u8>>()
  for name, bytes in main_host().edit_disk(disk => disk.files) {
    if name.strip_prefix("{path}/") is some(below) { found[below] = bytes }
  }

  found
}

// g starts with plan.txt, 1-negro.png, 2-rojo.png, repaired.png and changes.png.
fn with_earlier_plan(scene: fn()) {
  with_tool(() => {
    _ = run_command("in.png inks -r 2 --repair trim -o g")
    if files_in("g").size != 5 { panic("the earlier plan wasn't saved") }
    scene()
  })
}

// This gives plan.txt, 1-rojo.png and 2-negro.png.
const plan_again = "in.png inks -r 1 -o g --replace"

test "any plan can replace any other, and leaves just what a new folder gets" with scenarios {
  tries = ["-r 1", "-r 2", "-r 2 --repair trim", "-r 3 --repair thicken"]
  (earlier, later) = (each(tries), each(tries))
  with_tool(() => {
    expect run_command("in.png inks {earlier} -o g").exit_code == 0
    result = run_command("in.png inks {later} -o g --replace")
    expect result.exit_code == 0 and result == run_command("in.png inks {later} -o new")
    expect files_in("g") == files_in("new") and files_in("g").has("plan.txt")
  })
}

test "an earlier plan's pictures may be missing or marked, and its plan.txt added to"
    with scenarios {
  with_earlier_plan(() => {
    remove_file("g/2-rojo.png")
    write_file("g/1-negro.png", "my marks")
    write_file("g/plan.txt", concat([files_in("g")["plan.txt"], "Buy a", [0xf1], "il"]))
    expect run_command(plan_again) == run_command("in.png inks -r 1 -o new")
    expect files_in("g") == files_in("new")
  })
}

test "--replace makes no difference to a folder that's missing or empty" with scenarios {
  with_tool(() => {
    if each(false, true) {
      main_host().edit_disk(disk => { disk.folders["g"] = true })
    }

    expect run_command(plan_again) == run_command("in.png inks -r 1 -o new")
    expect files_in("g") == files_in("new")
  })
}

test "a folder that isn't an earlier plan is left as it was" with scenarios {
  cases: List<(Str, Str?, Str)> = [
    ("notes.txt", "Buy ink", "notes.txt doesn't belong in it"),
    (".hidden", "", ".hidden doesn't belong in it"),
    ("1-rojo.png", "", "1-rojo.png doesn't belong in it"),  // Only the new plan has this guide.
    ("scans/1-negro.png", "", "scans doesn't belong in it"),
    ("plan.txt", "Buy ink", "its plan.txt doesn't begin with \"A block of\""),
    ("plan.txt", none, "it has no ordinary file named plan.txt"),
  ]
  (name, text, reason) = cases[each(0..cases.size)]
  with_earlier_plan(() => {
    if text is some(written) { write_file("g/{name}", written) } else { remove_file("g/{name}") }
    before = files_in("g")
    expect run_command(plan_again) == refusal(3, "g: it isn't an earlier plan, since {reason}")
    expect files_in("g") == before
  })
}

test "--replace needs --out, before any file is read" with scenarios {
  with_tool(() => {
    write_file("p.png", "not a picture\n")
    for command in ["p.png inks --ridge 2", "missing.png missing.txt --ridge 2 --repair trim"] {
      expect run_command("{command} --replace") == refusal(2, "--replace needs --out (see --help)")
    }
  })
}

test "bad input and no order come before the folder, and leave it as it was" with scenarios {
  out = each("g", "other", "missing")
  with_earlier_plan(() => {
    write_file("other/plan.txt", files_in("g")["plan.txt"])
    write_file("other/notes.txt", "Buy ink\n")
    write_file("p.png", "not a picture\n")
    write_file("wrong", "ink negro #000000 covers verde\n")
    write_file("strict", no_order)
    before = files_in(out)
    options = "--ridge 2{each("", " --repair thicken")} --out {out} --replace"
    expect run_command("p.png inks {options}") == refusal(2, "p.png: it isn't a PNG file")
    expect run_command("p.png wrong {options}") == refusal(2, "wrong:1: no ink is named \"verde\"")
    expect run_command("in.png strict {options}").exit_code == 1
    expect files_in(out) == before
  })
}

test "bad input comes before a plan that's stored another way" with scenarios {
  saved = """
    A block of 2 by 2 pixels, on which a ridge of 2 holds.

    stage  ink    carve  print  fragile
        1  añil       0      4        0
           total                      0

    """
  command = "p.png inks --ridge 2 --out g --replace"
  with_tool(() => {
    write_file("p.png", "not a picture\n")
    write_file("g/plan.txt", each("", "\u{feff}") + saved)
    write_file(each("g/1-añil.png", "g/1-an\u{303}il.png"), "an old guide\n")
    write_file("inks", "ink añil #27417d\nink negro #000000 covers all\n")
    expect run_command(command) == refusal(2, "p.png: it isn't a PNG file")

    write_file("inks", "ink añil #27417d\nink an\u{303}il #000000\n")
    expect run_command(command) == refusal(2, "inks:2: \"añil\" is listed twice")
  })
}

test "whatever fails, the folder has the whole of the earlier plan or of the new one"
    with scenarios {
  with_earlier_plan(() => check_all_or_nothing(plan_again))
}

// A memory stick or a network drive takes two renames, and has no such folder between them.
test "where folders can't be swapped, a plan that a kill left aside is put back" with scenarios {
  with_earlier_plan(() => {
    main_host().edit_disk(disk => { disk.supports_swaps = false })
    earlier = files_in("g")
    expected = run_command("in.png inks -r 1 -o new")
    var operation = 0
    while not files_in("g").is_empty() {
      expect run_command("in.png inks -r 2 --repair trim -o g --replace").exit_code == 0
      operation += 1
      (_, pause) = sim.pause_at_file_operation(
        operation,
        1m,
        () => run_command(plan_again),
        _ => {
          if files_in("g").is_empty() { scenarios.kill() }
        },
      )
      expect pause is not none
    }

    if each(false, true) {
      expect run_command("in.png inks -r 1 -o g").exit_code == 3 and files_in("g") == earlier
    }

    expect run_command(plan_again) == expected and files_in("g") == files_in("new")
  })
}

test "two replacements at once don't mix their plans" with scenarios {
  out = each("g", "new")
  with_earlier_plan(
    () => check_concurrent(
      "in.png inks -r 1 -o {out} --replace",
      "in.png inks -r 2 -o {out} --replace",
      busy: ["busy"],
    )
  )
}

test "a folder isn't replaced while it holds the picture that's being planned" with scenarios {
  with_earlier_plan(() => {
    before = files_in("g")
    picture = each("g/repaired.png", "./g/../g/repaired.png", "/here/g/repaired.png")
    expect run_command("{picture} inks -r 1 -o g --replace")
      == refusal(3, "g: replacing it would remove your picture. Copy that out of the folder first")
    expect files_in("g") == before

    write_file("g.png", before["repaired.png"])
    expect run_command("g.png inks -r 1 -o g --replace").exit_code == 0
  })
}

test "a file that's added while the new guides are being written is kept" with scenarios {
  with_earlier_plan(() => {
    before = files_in("g")
    var operation = 0, has_last_guide = false
    while not has_last_guide {
      operation += 1
      (result, unfinished) = sim.pause_at_file_operation(
        operation,
        1m,
        () => run_command(plan_again),
        _ => {
          write_file("g/notes.txt", "Buy ink")
          files_in(".partial-tree-of-g")
        },
      )
      expect result
        == refusal(3, "g: it isn't an earlier plan, since notes.txt doesn't belong in it")
      expect read_file("g/notes.txt") == "Buy ink"

      remove_file("g/notes.txt")
      expect files_in("g") == before and files_in(".partial-tree-of-g").is_empty()
      has_last_guide =
        unfinished is some(files) and files.any((name, _) => name.ends_with("2-negro.png"))
    }
  })
}
