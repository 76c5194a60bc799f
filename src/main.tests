// These tests run the real main on a simulated machine.
import server/scenarios {
  CommandResult, check_all_or_nothing, check_concurrent, read_file, read_file_bytes, run_command,
  start_command, write_file,
}
import ./plain_pictures { Sketch, drawn }
import ./png/plain_decode { Indexed, decode }
import ./png/plain_encode { encode }

// Ink n has the color n, and paper has the color 255.
fn png_of(sketch: Sketch) -> List<u8> {
  encode(sketch.shape, 8, List.filled_by(256, at => u32(at)), none, sketch.pixels)
}

// A red line beside a field of blue. The line would be fragile if it were left to the last.
const line_and_field: [Str] = [".0011.", ".0001.", ".0001."]

const free_inks = """
  paper #0000ff
  ink blue #000000 covers red
  ink red #000001 covers blue
  """

fn with_tool(scene: fn()) {
  scenarios.run(main, autostart: false, files: [("inks", free_inks)], () => {
    write_file("in.png", png_of(drawn(line_and_field)))
    scene()
  })
}

fn refusal(exit_code: Int, message: Str) -> CommandResult {
  CommandResult { exit_code, stderr: "linocut: {message}\n" }
}

test "a thin line is printed while its neighbor still supports it" with scenarios {
  expected = """
    A block of 6 by 3 pixels, on which a ridge of 2 holds.

    stage  ink    carve  print  fragile
        1  red        6     12        0
        2  blue       4      8        0
           total                      0

    """
  with_tool(() => {
    expect run_command("in.png inks --ridge 2") == CommandResult { stdout: expected }
  })
}

test "the covering rules come before the ridges" with scenarios {
  expected = """
    A block of 6 by 3 pixels, on which a ridge of 2 holds.

    stage  ink    carve  print  fragile
        1  blue       6     12        0
        2  red        8      4        4
           total                      4

    """
  with_tool(() => {
    write_file("inks", free_inks.replace(" covers red", ""))
    expect run_command("in.png inks -r 2") == CommandResult { stdout: expected }
  })
}

test "rules that allow no order are explained" with scenarios {
  with_tool(() => {
    write_file("inks", "paper #0000ff\nink blue #000000\nink red #000001")
    expect run_command("in.png inks -r 2") == refusal(
      1,
      "no order obeys the covering rules: red can't cover blue, and blue can't cover red",
    )
  })
}

test "bad input is refused, and the file is named" with scenarios {
  with_tool(() => {
    write_file("short", "ink blue #000000")
    write_file("wrong", "\nink blue #000000 covers green")
    write_file("blank.png", png_of(drawn([".."])))
    expect run_command("x.png inks -r 2") == refusal(2, "x.png: no such file or folder")
    expect run_command("in.png x -r 2") == refusal(2, "x: no such file or folder")
    expect run_command("inks inks -r 2") == refusal(2, "inks: it isn't a PNG file")
    expect run_command("in.png wrong -r 2") == refusal(2, "wrong:2: no ink is named \"green\"")
    expect run_command("in.png short -r 2")
      == refusal(2, "in.png: no ink or paper is listed for #000001, #0000ff")
    expect run_command("blank.png inks -r 2")
      == refusal(2, "blank.png: it's all paper, so there's nothing to print")
  })
}

test "the ridge has to be given, and be at least one pixel" with scenarios {
  with_tool(() => {
    for option in ["", " -r 0", " -r 1.5"] {
      result = run_command("in.png inks{option}")
      expect result.exit_code == 2 and result.stdout == "" and result.stderr.contains("--ridge")
    }
  })
}

test "a reader that goes away ends the tool with 141" with scenarios {
  with_tool(() => {
    process = start_command("in.png inks -r 2")
    process.close_output()
    expect process.wait_for_exit(1m) == 141
  })
}

fn guide_at(path: Str) -> Indexed {
  decode(read_file_bytes(path) else panic("{path} is missing"))
}

test "the folder has the plan, and a mirrored guide for each stage" with scenarios {
  with_tool(() => {
    result = run_command("in.png inks -r 2 --out guides")
    expect result == run_command("in.png inks -r 2")
    expect read_file("guides/plan.txt") is some(text)
      and text.starts_with(result.stdout)
      and text.contains("orange  carve this away now")
    expect guide_at("guides/1-red.png").pixels == drawn(["122221", "122221", "122221"]).pixels
    expect guide_at("guides/2-blue.png").pixels == drawn(["011220", "012220", "012220"]).pixels
  })
}

test "a guide has its picture's size on paper" with scenarios {
  resolution: [u8] = [0, 0, 0x2e, 0x23, 0, 0, 0x2e, 0x23, 1]
  with_tool(() => {
    write_file("in.png", encode(drawn(["0"]).shape, 8, [0], resolution, [0]))
    expect run_command("in.png inks -r 1 -o guides").exit_code == 0
    expect guide_at("guides/1-blue.png").resolution == resolution
  })
}

test "an earlier plan is never replaced or added to" with scenarios {
  with_tool(() => {
    expect run_command("in.png inks -r 2 -o guides").exit_code == 0
    first_plan = read_file("guides/plan.txt")
    expect run_command("in.png inks -r 1 -o guides") == refusal(
      3,
      "guides: it's already there. Name a new folder, so that two plans can't get mixed up",
    )
    expect read_file("guides/plan.txt") == first_plan and read_file("guides/1-blue.png") is none
  })
}

test "whatever fails, the folder is whole or isn't there" with scenarios {
  with_tool(() => check_all_or_nothing("in.png inks -r 2 -o guides"))
}

test "two runs at once don't mix their plans" with scenarios {
  with_tool(() => check_concurrent("in.png inks -r 2 -o guides", "in.png inks -r 1 -o guides"))
}
