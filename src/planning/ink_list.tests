fn mistake_in(text: Str) -> Text {
  _ = parse(text) catch e { return "{e.line_number}: {e.message}" }
  "none"
}

test "a list with every kind of line" {
  list = parse(
    "\u{feff}# Tintas\r\n\r\npaper #FFffFF\r\n  ink añil #1f3a6e covers grana\nink grana\t#000001\nink negro-2 #000000 covers all"
  )
  expect list.paper == [0xffffff]
  expect list.inks.map(ink => "{ink.name} {color_text(ink.rgb)}")
    == ["añil #1f3a6e", "grana #000001", "negro-2 #000000"]

  [indigo, red, black] = list.inks else panic("there should be three inks")
  expect indigo.can_cover(red) and not red.can_cover(indigo) and not indigo.can_cover(black)
  expect black.can_cover(red) and black.can_cover(indigo)
}

test "covering isn't passed along" {
  inks = parse("ink a #000001\nink b #000002 covers a\nink c #000003 covers b").inks
  expect not inks[2].can_cover(inks[0])
}

test "a name can be in any spelling, but can't be a path" {
  expect mistake_in("ink an\u{303}il #000000") == "none"
  expect mistake_in("ink {each("../a", "a/b", "a,", "a\u{1b}")} #000000")
    == "1: an ink's name may only have letters, digits, apostrophes, - and _"
  expect mistake_in("ink all #000000") == "1: an ink can't be named \"all\""
}

test "blue can be named in Hindi, Thai or Tamil" {
  expect mistake_in("ink {each("नीला", "น้ำเงิน", "நீலம்")} #000000") == "none"
}

test "a name may have just the letters, marks and digits of every script, apostrophes, - and _" {
  for code in 0..=0x10ffff {
    c = Char.of(u32(code)) else continue
    kind = unicode.category(c).label
    is_sign = c is '-' | '_' | '\'' | '’'
    is_wanted = kind.starts_with("L") or kind.starts_with("M") or kind == "Nd" or is_sign
    expect (mistake_in("ink a{c}z #000000") == "none") == is_wanted
  }
}

test "a name is the same whether its accent is joined to its letter or follows it" {
  (name, same) = each(("a\u{f1}il", "an\u{303}il"), ("an\u{303}il", "a\u{f1}il"))
  inks = parse("ink {name} #000000\nink grana #000001 covers {same}").inks
  expect inks[1].can_cover(inks[0])
  expect mistake_in("ink {name} #000000\nink {same} #000001") == "2: \"añil\" is listed twice"
}

test "a name is the same whichever apostrophes it has, and is written with curly ones" {
  (name, same) = (spelling(each(0..8)), spelling(each(0..8)))
  inks = parse("ink {name} #000000\nink grana #000001 covers {same}").inks
  expect inks[0].name == "’ya’a’" and inks[1].can_cover(inks[0])
  expect mistake_in("ink {name} #000000\nink {same} #000001") == "2: \"’ya’a’\" is listed twice"
  expect mistake_in("ink yaa #000000 covers {same}") == "1: no ink is named \"’ya’a’\""
}

// Each of three bits chooses one of the name's apostrophes.
fn spelling(bits: Int) -> Text {
  marks = List.filled_by(3, at => if (bits >> at) & 1 == 1 { '’' } else { '\'' })
  "{marks[0]}ya{marks[1]}a{marks[2]}"
}

test "each mistake is reported with its line" {
  expect mistake_in("\nink a #000000 covers b\nink c #000001") == "2: no ink is named \"b\""
  expect mistake_in("ink a #000000\nink a #000001") == "2: \"a\" is listed twice"
  expect mistake_in("ink a #00000a\npaper #00000A") == "2: #00000a is listed twice"
  expect mistake_in("paper #000000\nink a #000000") == "2: #000000 is listed twice"
}

test "a color is # and six hex digits" {
  color = each("red", "000000", "#fff", "#0000000", "#+00000", "#00000g")
  expect mistake_in("paper {color}") == "1: expected a color such as #c8372d, but found \"{color}\""
}

test "a line of any other shape is refused" {
  line = each("paper", "ink a", "ink a #000000 covers", "ink a #000000 over b", "ridge 3")
  expect mistake_in(line).starts_with("1: expected \"paper COLOR\"")
}
