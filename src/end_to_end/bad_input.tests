// Which command lines, lists of inks and pictures are refused, and in what order.
import server/scenarios { main_host, read_file, read_file_bytes, run_command, write_file }
import ../main { with_tool }
import ../picture/plain_pictures { drawn }
import ../picture/shape { Shape }
import ../png/chunks { Chunk }
import ../png/plain_encode { encode, join }
import ../png/plain_exif { with_orientation }
import ./inputs { color_of, cream, png_of, red_and_black, red_then_black }
import ./outputs { files_in, refusal }

with scenarios

test "the ridge has to be given, and be at least one pixel" {
  with_tool(() => {
    for option in ["", " -r 0", " -r 1.5"] {
      result = run_command("in.png inks{option}")
      expect result.exit_code == 2 and result.stdout == "" and result.stderr.contains("--ridge")
    }
  })
}

test "a bad ridge is refused before the picture is read" {
  with_tool(() => {
    write_file("p.png", "not a picture\n")
    write_file("inks", "ink rojo #ff0000\nink negro #000000 covers all\n")
    result = run_command("p.png inks --ridge 0")
    expect result.exit_code == 2 and result.stdout == "" and result.stderr.contains("--ridge")
  })
}

test "a repair needs a ridge, and one of the two methods" {
  with_tool(() => {
    for (options, words) in [
      ("-r 2 --repair smooth", "thicken trim"),
      ("--repair trim", "--ridge"),
    ] {
      result = run_command("in.png inks {options}")
      expect result.exit_code == 2 and result.stdout == ""
      expect words.words().all(word => result.stderr.contains(word))
    }
  })
}

test "--replace needs --out, before any file is read" {
  with_tool(() => {
    write_file("p.png", "not a picture\n")
    for command in ["p.png inks --ridge 2", "missing.png missing.txt --ridge 2 --repair trim"] {
      expect run_command("{command} --replace") == refusal(2, "--replace needs --out (see --help)")
    }
  })
}

test "bad input is refused, and the file is named" {
  with_tool(() => {
    write_file("short", "ink rojo #ff0000")
    write_file("wrong", "\nink rojo #ff0000 covers green")
    write_file("blank.png", png_of(drawn([".."])))
    expect run_command("x.png inks -r 2") == refusal(2, "x.png: no such file or folder")
    expect run_command("in.png x -r 2") == refusal(2, "x: no such file or folder")
    expect run_command("inks inks -r 2") == refusal(2, "inks: it isn't a PNG file")
    expect run_command("in.png wrong -r 2") == refusal(2, "wrong:2: no ink is named \"green\"")
    expect run_command("in.png short -r 2")
      == refusal(2, "in.png: no ink or paper is listed for #000000, #f6efdd")
    expect run_command("blank.png inks -r 2")
      == refusal(2, "blank.png: it's all paper, so there's nothing to print")
  })
}

test "a mistake in the list is refused before one in the picture" {
  notepad = "\u{feff}# Tintas\r\n\r\npaper #FFFFFF\r\npaper #f6efdd\r\n"
    + "ink negro #000000 covers rojo\r\nink rojo #ff0000\r\n"
  cases: List<(Str, Str)> = [
    (notepad, "p.png: it isn't a PNG file"),
    ("paper #00000A\nink negro #00000a\n", "inks:2: #00000a is listed twice"),
    ("ink rojo #ff0000\nink negro #000000 covers Rojo\n", "inks:2: no ink is named \"Rojo\""),
    ("# Tintas\n\nink rojo #f00\n", "inks:3: expected a color such as #c8372d, but found \"#f00\""),
  ]
  with_tool(() => {
    write_file("p.png", "not a picture\n")
    for (inks, message) in cases {
      write_file("inks", inks)
      expect run_command("p.png inks --ridge 2") == refusal(2, message)
    }
  })
}

test "the list is read before the picture, and its messages have curly apostrophes" {
  bad_name = "inks:1: an ink's name may only have letters, digits, apostrophes, - and _"
  cases: List<(Str, Str)> = [
    ("ink kua'a #ff0000\nink negro #000000 covers kua'a\n", "p.png: it isn't a PNG file"),
    ("ink kua’a #ff0000\nink negro #000000 covers kua'a\n", "p.png: it isn't a PNG file"),
    ("ink kua'a #ff0000\nink kua’a #000000\n", "inks:2: \"kua’a\" is listed twice"),
    ("ink kuaa #ff0000\nink negro #000000 covers kua'a\n", "inks:2: no ink is named \"kua’a\""),
    ("ink kua/a #ff0000\n", bad_name),
    ("ink kua\u{200c}a #ff0000\n", bad_name),
  ]
  with_tool(() => {
    write_file("p.png", "not a picture\n")
    for (inks, message) in cases {
      write_file("inks", inks)
      expect run_command("p.png inks --ridge 1") == refusal(2, message)
    }
  })
}

// Its pixels are its third chunk.
fn tagged_png(at: Size, exif: [u8]) -> List<u8> {
  file = png_of(drawn(red_and_black))
  var all = chunks.split(file)
  all.insert(at, Chunk { kind: "eXIf", body: exif })
  join(all)
}

test "a picture that a viewer would flip or turn is refused" {
  with_tool(() => {
    write_file("inks", red_then_black)
    for file in [
      tagged_png(2, with_orientation(2)),
      tagged_png(3, with_orientation(6, is_big_endian: false)),
    ] {
      write_file("in.png", file)
      expect run_command("in.png inks -r 1 --out g") == refusal(
        2,
        "in.png: its Exif orientation flips or turns it. Save it the right way up, without the tag",
      )
      expect read_file("g/plan.txt") is none
    }
  })
}

test "a picture whose orientation is 1, out of range or cut off is planned as it's stored" {
  exif = each(
    with_orientation(1),
    with_orientation(0),
    with_orientation(9, is_big_endian: false),
    copy with_orientation(2)[..5],
  )
  with_tool(() => {
    write_file("inks", red_then_black)
    write_file("in.png", png_of(drawn(red_and_black)))
    write_file("tagged.png", tagged_png(2, exif))
    expect run_command("tagged.png inks -r 1 --out g")
      == run_command("in.png inks -r 1 --out plain")
    for name in ["plan.txt", "1-rojo.png", "2-negro.png"] {
      expect read_file_bytes("g/{name}") is some(saved) and read_file_bytes("plain/{name}") == saved
    }
  })
}

const no_unit: u8 = 0
const metre: u8 = 1

// It's 48 by 36, with a level line that's 12 pixels thick.
fn level_line_png(across: u32, down: u32, unit: u8) -> List<u8> {
  resolution = concat([across.be_bytes(), down.be_bytes(), [unit]])
  pixels: List<u8> = List.filled_by(48 * 36, at => if 12 <= at / 48 < 24 { 0 } else { 1 })
  encode(Shape { width: 48, height: 36 }, 8, [color_of(0), cream], resolution, pixels)
}

test "a picture whose pixels are over 1% from square is refused" {
  file = each(
    level_line_png(11_811, 23_622, metre),
    level_line_png(23_622, 11_811, metre),
    level_line_png(1, 2, no_unit),
    level_line_png(10_000, 10_101, metre),
  )
  with_tool(() => {
    write_file("in.png", file)
    expect run_command("in.png inks --ridge 12 --out new{each("", " --repair trim")}") == refusal(
      2,
      "in.png: its pixels aren't square. Resample it to the same resolution across and down",
    )
    expect main_host().edit_disk(disk => not disk.folders.has("new")) and files_in("new").is_empty()
  })
}

test "a picture is planned if its pixels are within 1% of square, or its resolution has a 0" {
  file = each(
    level_line_png(10_000, 10_100, metre),
    level_line_png(11_812, 11_811, metre),
    level_line_png(0, 11_811, metre),
  )
  with_tool(() => {
    write_file("in.png", file)
    result = run_command("in.png inks --ridge 12 --out new")
    expect result.exit_code == 0 and result.stdout.contains("1  rojo   1,152    576        0\n")
  })
}
