const two_stages = """
  A block of 90 by 20 pixels, on which a ridge of 2 holds.

  stage  ink    carve  print  fragile
      1  añil       0  1,800        0
      2  kua’a  1,799      1        1
         total                      1

  """

// A name that ends in a slash is a folder's.
fn flaw_of(names: Str, plan_text: Str = two_stages) -> Flaw? {
  entries = "plan.txt {names}".words()
    .map(name => FolderEntry { name: name.trim_suffix("/"), is_file: not name.ends_with("/") })
  Contents { entries, plan_text }.flaw()
}

test "an earlier plan may lack any of its pictures" {
  names = ["1-añil.png", "2-kua’a.png", "repaired.png", "changes.png"]
  expect flaw_of(names.filter(_ => each(false, true)).join(" ")) is none
}

test "a plan.txt that's missing or wrong comes before any other flaw" {
  expect Contents { entries: [FolderEntry { name: "a", is_file: true }], plan_text: none }.flaw()
    == :no_plan
  expect flaw_of("a", each("", "Buy ink", "A block o", "a block of", " {two_stages}"))
    == :wrong_plan
}

test "a guide needs its own stage's number and ink, spelled as they were saved" {
  name = each(
    "2-añil.png",
    "3-añil.png",
    "01-añil.png",
    "1-Añil.png",
    "1-añil.PNG",
    "1-añil",
    "1-añil.png.bak",
    "1-anil.png",
    "2-kua'a.png",
    "1-proof.png",
    "stage-ink.png",
    "total-1.png",
  )
  expect flaw_of("1-añil.png {name}") == :stray(name)
}

test "an accent may be stored as two characters, and plan.txt may have a byte-order mark" {
  text = each("", "\u{feff}") + two_stages.replace("ñ", each("ñ", "n\u{303}"))
  expect flaw_of(each("1-añil.png", "1-an\u{303}il.png"), text) is none
}

// Each row has the ways to store one letter.
const letters: [Str] = [
  "e",
  "é e\u{301} e\u{341}",
  "É E\u{301}",
  "è e\u{300}",
  "ệ ẹ\u{302} ê\u{323} e\u{323}\u{302} e\u{302}\u{323}",
  "Å \u{212b} A\u{30a}",
  "ɨ\u{331}\u{301} ɨ\u{301}\u{331}",
  "가 \u{1100}\u{1161}",
  "\u{ff45}",
]

test "a guide belongs just if it has the table's letters, however each of them stores those" {
  (listed, named) = (each(letters), each(letters))
  for ink in listed.words() {
    for name in named.words() {
      expect (flaw_of("1-{name}.png", two_stages.replace("añil", ink)) is none) == (listed == named)
    }
  }
}

test "a second byte-order mark spoils a plan.txt's opening, and so does an accent" {
  text = each("\u{feff}\u{feff}A block of", "A \u{feff}block of", "A block oḟ", "A block of\u{307}")
  expect flaw_of("", text) == :wrong_plan
}

test "a folder doesn't belong, whatever its name" {
  name = each("scans", "1-añil.png", "repaired.png")
  expect flaw_of("{name}/") == :stray(name)
}

test "the first stray in order of name is given, and hidden ones count" {
  expect flaw_of("notes.txt 1-proof.png") == :stray("1-proof.png")
  expect flaw_of("a Z/ 2.png 10.png .hidden") == :stray(".hidden")
  expect flaw_of("a Z/ 2.png 10.png") == :stray("10.png")
  expect flaw_of("a Z/") == :stray("Z")
}

test "a plan.txt with no table has no guides" {
  expect flaw_of("repaired.png", "A block of") is none
  expect flaw_of("1-rojo.png", "A block of\n1 rojo 0 4 0") == :stray("1-rojo.png")
}

test "notes in a plan.txt neither add guides nor hide them" {
  text = each(
    two_stages.replace("\n", "\r\n"),
    two_stages.replace("\n\n", "\n3 proof 1 2 3\n\n"),
    two_stages.replace("0\n", "0  done\n\n10 proofs pulled on Monday\n"),
    "{two_stages}3 proof 1 2 3\n",
    two_stages + two_stages.replace("añil", "rojo"),
  )
  expect guides_in(text) == ["1-añil.png", "2-kua’a.png"]
}

test "an ink may have a name that the table also uses" {
  ink = each("total", "stage", "ink", "7")
  expect guides_in(two_stages.replace("añil", ink)) == ["1-{ink}.png", "2-kua’a.png"]
}

test "the guides of a long table have padded numbers" {
  (count, first) = each((9, "1-a.png"), (10, "01-a.png"), (99, "01-a.png"), (100, "001-a.png"))
  rows = List.filled_by(count, at => "{at + 1} a 0 0 0\n").join("")
  names = guides_in("stage ink carve print fragile\n{rows}total 0\n")
  expect names.size == count and names[0] == first and names.last() == "{count}-a.png"
}
