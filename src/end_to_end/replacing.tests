// Which folders --replace replaces, and that it never leaves a mix of two plans.
import sim
import server/scenarios {
  check_all_or_nothing, check_concurrent, main_host, read_file, remove_file, run_command,
  write_file,
}
import ../main { with_tool }
import ./inputs { no_order }
import ./outputs { files_in, refusal }

with scenarios

// g starts with plan.txt, 1-negro.png, 2-rojo.png, repaired.png and changes.png.
fn with_earlier_plan(scene: fn()) {
  with_tool(() => {
    _ = run_command("in.png inks -r 2 --repair trim -o g")
    if files_in("g").size != 5 { panic("the earlier plan wasn't saved") }
    scene()
  })
}

// This gives plan.txt, 1-rojo.png and 2-negro.png.
const plan_again = "in.png inks -r 1 -o g --replace"

test "any plan can replace any other, and leaves just what a new folder gets" {
  tries = ["-r 1", "-r 2", "-r 2 --repair trim", "-r 3 --repair thicken"]
  (earlier, later) = (each(tries), each(tries))
  with_tool(() => {
    expect run_command("in.png inks {earlier} -o g").exit_code == 0
    result = run_command("in.png inks {later} -o g --replace")
    expect result.exit_code == 0 and result == run_command("in.png inks {later} -o new")
    expect files_in("g") == files_in("new") and files_in("g").has("plan.txt")
  })
}

test "an earlier plan's pictures may be missing or marked, and its plan.txt added to" {
  with_earlier_plan(() => {
    remove_file("g/2-rojo.png")
    write_file("g/1-negro.png", "my marks")
    write_file("g/plan.txt", concat([files_in("g")["plan.txt"], "Buy a", [0xf1], "il"]))
    expect run_command(plan_again) == run_command("in.png inks -r 1 -o new")
    expect files_in("g") == files_in("new")
  })
}

test "--replace makes no difference to a folder that's missing or empty" {
  with_tool(() => {
    if each(false, true) {
      main_host().edit_disk(disk => { disk.folders["g"] = true })
    }

    expect run_command(plan_again) == run_command("in.png inks -r 1 -o new")
    expect files_in("g") == files_in("new")
  })
}

test "a folder that isn't an earlier plan is left as it was" {
  cases: List<(Str, Str?, Str)> = [
    ("notes.txt", "Buy ink", "notes.txt doesn't belong in it"),
    (".hidden", "", ".hidden doesn't belong in it"),
    ("1-rojo.png", "", "1-rojo.png doesn't belong in it"),  // Only the new plan has this guide.
    ("scans/1-negro.png", "", "scans doesn't belong in it"),
    ("plan.txt", "Buy ink", "its plan.txt doesn't begin with \"A block of\""),
    ("plan.txt", none, "it has no ordinary file named plan.txt"),
  ]
  (name, text, reason) = cases[each(0..cases.size)]
  with_earlier_plan(() => {
    if text is some(written) { write_file("g/{name}", written) } else { remove_file("g/{name}") }
    before = files_in("g")
    expect run_command(plan_again) == refusal(3, "g: it isn't an earlier plan, since {reason}")
    expect files_in("g") == before
  })
}

test "a folder isn't replaced while it holds the picture that's being planned" {
  with_earlier_plan(() => {
    before = files_in("g")
    picture = each("g/repaired.png", "./g/../g/repaired.png", "/here/g/repaired.png")
    expect run_command("{picture} inks -r 1 -o g --replace")
      == refusal(3, "g: replacing it would remove your picture. Copy that out of the folder first")
    expect files_in("g") == before

    write_file("g.png", before["repaired.png"])
    expect run_command("g.png inks -r 1 -o g --replace").exit_code == 0
  })
}

test "bad input and no order come before the folder, and leave it as it was" {
  out = each("g", "other", "missing")
  with_earlier_plan(() => {
    write_file("other/plan.txt", files_in("g")["plan.txt"])
    write_file("other/notes.txt", "Buy ink\n")
    write_file("p.png", "not a picture\n")
    write_file("wrong", "ink negro #000000 covers verde\n")
    write_file("strict", no_order)
    before = files_in(out)
    options = "--ridge 2{each("", " --repair thicken")} --out {out} --replace"
    expect run_command("p.png inks {options}") == refusal(2, "p.png: it isn't a PNG file")
    expect run_command("p.png wrong {options}") == refusal(2, "wrong:1: no ink is named \"verde\"")
    expect run_command("in.png strict {options}").exit_code == 1
    expect files_in(out) == before
  })
}

test "bad input comes before a plan that's stored another way" {
  saved = """
    A block of 2 by 2 pixels, on which a ridge of 2 holds.

    stage  ink    carve  print  fragile
        1  añil       0      4        0
           total                      0

    """
  command = "p.png inks --ridge 2 --out g --replace"
  with_tool(() => {
    write_file("p.png", "not a picture\n")
    write_file("g/plan.txt", each("", "\u{feff}") + saved)
    write_file(each("g/1-añil.png", "g/1-an\u{303}il.png"), "an old guide\n")
    write_file("inks", "ink añil #27417d\nink negro #000000 covers all\n")
    expect run_command(command) == refusal(2, "p.png: it isn't a PNG file")

    write_file("inks", "ink añil #27417d\nink an\u{303}il #000000\n")
    expect run_command(command) == refusal(2, "inks:2: \"añil\" is listed twice")
  })
}

test "whatever fails, the folder has the whole of the earlier plan or of the new one" {
  with_earlier_plan(() => check_all_or_nothing(plan_again))
}

// A memory stick or a network drive takes two renames, and has no such folder between them.
test "where folders can't be swapped, a plan that a kill left aside is put back" {
  with_earlier_plan(() => {
    main_host().edit_disk(disk => { disk.supports_swaps = false })
    earlier = files_in("g")
    expected = run_command("in.png inks -r 1 -o new")
    var operation = 0
    while not files_in("g").is_empty() {
      expect run_command("in.png inks -r 2 --repair trim -o g --replace").exit_code == 0
      operation += 1
      (_, pause) = sim.pause_at_file_operation(
        operation,
        1m,
        () => run_command(plan_again),
        _ => {
          if files_in("g").is_empty() { scenarios.kill() }
        },
      )
      expect pause is not none
    }

    if each(false, true) {
      expect run_command("in.png inks -r 1 -o g").exit_code == 3 and files_in("g") == earlier
    }

    expect run_command(plan_again) == expected and files_in("g") == files_in("new")
  })
}

test "two replacements at once don't mix their plans" {
  out = each("g", "new")
  with_earlier_plan(
    () => check_concurrent(
      "in.png inks -r 1 -o {out} --replace",
      "in.png inks -r 2 -o {out} --replace",
      busy: ["busy"],
    )
  )
}

test "a file that's added while the new guides are being written is kept" {
  with_earlier_plan(() => {
    before = files_in("g")
    var operation = 0, has_last_guide = false
    while not has_last_guide {
      operation += 1
      (result, unfinished) = sim.pause_at_file_operation(
        operation,
        1m,
        () => run_command(plan_again),
        _ => {
          write_file("g/notes.txt", "Buy ink")
          files_in(".partial-tree-of-g")
        },
      )
      expect result
        == refusal(3, "g: it isn't an earlier plan, since notes.txt doesn't belong in it")
      expect read_file("g/notes.txt") == "Buy ink"

      remove_file("g/notes.txt")
      expect files_in("g") == before and files_in(".partial-tree-of-g").is_empty()
      has_last_guide =
        unfinished is some(files) and files.any((name, _) => name.ends_with("2-negro.png"))
    }
  })
}
