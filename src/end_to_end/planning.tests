// The order that's chosen, and the table that's printed.
import server/scenarios { CommandResult, run_command, start_command, write_file }
import ../main { with_tool }
import ../picture/plain_pictures { drawn, random_sketch }
import ../picture/shape { Shape }
import ../planning/plain_orders { Sample }
import ./inputs { free_inks, no_order, numbered_inks, png_of, red_and_black }
import ./outputs { png_at, refusal }

with scenarios

test "a thin line is printed while its neighbor still supports it" {
  expected = """
    A block of 6 by 3 pixels, on which a ridge of 2 holds.

    stage  ink    carve  print  fragile
        1  negro      6     12        0
        2  rojo       4      8        0
           total                      0

    """
  with_tool(() => {
    expect run_command("in.png inks --ridge 2") == CommandResult { stdout: expected }
  })
}

test "the covering rules come before the ridges" {
  expected = """
    A block of 6 by 3 pixels, on which a ridge of 2 holds.

    stage  ink    carve  print  fragile
        1  rojo       6     12        0
        2  negro      8      4        4
           total                      4

    """
  with_tool(() => {
    write_file("inks", free_inks.replace(" covers negro", ""))
    expect run_command("in.png inks -r 2") == CommandResult { stdout: expected }
  })
}

test "rules that allow no order are explained" {
  with_tool(() => {
    write_file("inks", no_order)
    expect run_command("in.png inks -r 2") == refusal(
      1,
      "no order obeys the covering rules: negro can't cover rojo, and rojo can't cover negro",
    )
  })
}

// The claims share `can_cover` with the code, and say nothing of unused inks or ties.
test "the table has the first of the best orders that the written rules allow" (
  sample: Sample,
  seed: u32,
) {
  rules = Sample { ..sample, ink_count: 4 }
  var sketch = random_sketch(Shape { width: 12, height: 12 }, 4, seed)
  sketch.pixels[..4].copy_from(sketch.inks())

  // Ink 4 is listed too, though the picture doesn't use it.
  listed = List.filled_by(5, ink => u8(ink))
  list = numbered_inks(
    listed,
    top => listed.filter(bottom => rules.allows(top, bottom)).map(bottom => "{bottom}"),
  )

  best = rules.legal_orders()
    .min_by(inks => List.filled_by(4, at => sketch.plain_score(inks[at..], 3)).sum())
  with_tool(() => {
    write_file("in.png", png_of(sketch))
    write_file("inks", list)
    result = run_command("in.png inks -r 3")
    if best is some(inks) {
      expect result.stdout.lines()[3..].map(row => "{row.words().list()[1]}")[..4]
        == inks.map(ink => "{ink}")
      expect result.exit_code == 0 and result.stdout.lines().size == 8
    } else {
      expect result.exit_code == 1 and result.stdout == ""
    }
  })
}

test "an ink can be named kua'a, and is written with a curly apostrophe" {
  with_tool(() => {
    write_file("in.png", png_of(drawn(red_and_black)))
    write_file("inks", "paper #f6efdd\nink kua'a #ff0000\nink negro #000000 covers kua’a")
    expect run_command("in.png inks -r 1 --out g").stdout == """
      A block of 3 by 2 pixels, on which a ridge of 1 holds.

      stage  ink    carve  print  fragile
          1  kua’a      2      4        0
          2  negro      3      1        0
             total                      0

      """
    expect png_at("g/1-kua’a.png").pixels == drawn(["222", "112"]).pixels
  })
}

test "a reader that goes away ends the tool with 141" {
  with_tool(() => {
    process = start_command("in.png inks -r 2")
    process.close_output()
    expect process.wait_for_exit(1m) == 141
  })
}
