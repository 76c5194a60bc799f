// Reads the artist's list of inks, which looks like this:
//
//     # A line that starts like this one is a comment.
//     paper #ffffff
//     ink yellow #f2c230
//     ink red    #c8372d covers yellow
//     ink black  #1a1a1a covers all
import unicode

pub data ListedInk { name: Text, rgb: u32, covers: List<Text>, line_number: Int }

// No two inks have the same name, and no color is given twice.
pub type InkList { pub readonly inks: List<ListedInk> = [], pub readonly paper: List<u32> = [] }

pub data Mistake { line_number: Int, message: Text }

const every_ink = "all"

pub fn ListedInk.can_cover(self, other: ListedInk) -> Bool {
  @covers.has(every_ink) or @covers.has(other.name)
}

pub fn parse(text: Str) -> InkList fails Mistake {
  var list = InkList {}

  // Some editors start a file with a byte-order mark, and some store ñ as an n and a tilde.
  composed = unicode.nfc(text.trim_prefix("\u{feff}"))
  for at, line in composed.lines() {
    if not line.is_blank() and not line.trim().starts_with("#") {
      list.add_line(line.words().list(), at + 1)
    }
  }

  // This waits until the end, since an ink may cover one that's listed after it.
  for ink in list.inks {
    for name in ink.covers {
      if name != every_ink and not list.has_name(name) {
        fail Mistake { line_number: ink.line_number, message: "no ink is named \"{name}\"" }
      }
    }
  }

  list
}

pub fn color_text(rgb: u32) -> Text { "#{rgb.hex(6)}" }

fn InkList.add_line(edit self, words: [Str], line_number: Int) {
  match words {
    ["paper", color] => @paper.push(@new_color(color, line_number))
    ["ink", name, color] | ["ink", name, color, "covers", _, ..] => @inks.push(ListedInk {
      name: @new_name(curled(name), line_number),
      rgb: @new_color(color, line_number),
      covers: if words.size > 3 { words[4..].map(word => curled(word)) } else { [] },
      line_number,
    })
    else => fail Mistake {
      line_number,
      message: "expected \"paper COLOR\", \"ink NAME COLOR\" or \"ink NAME COLOR covers NAME...\"",
    }
  }
}

fn InkList.new_name(self, name: Str, line_number: Int) -> Text {
  if name == every_ink {
    fail Mistake { line_number, message: "an ink can't be named \"{name}\"" }
  }

  if not name.char_list().all(c => suits_file_name(c)) {
    fail Mistake {
      line_number,
      message: "an ink's name may only have letters, digits, apostrophes, - and _",
    }
  }

  if @has_name(name) {
    fail Mistake { line_number, message: "\"{name}\" is listed twice" }
  }

  name
}

fn InkList.new_color(self, word: Str, line_number: Int) -> u32 {
  rgb = parse_color(word) else fail Mistake {
    line_number,
    message: "expected a color such as #c8372d, but found \"{word}\"",
  }

  if @paper.has(rgb) or @inks.any(ink => ink.rgb == rgb) {
    fail Mistake { line_number, message: "{color_text(rgb)} is listed twice" }
  }

  rgb
}

fn InkList.has_name(self, name: Str) -> Bool { @inks.any(ink => ink.name == name) }

fn parse_color(word: Str) -> u32? {
  digits = try word.strip_prefix("#")
  if digits.size != 6 { return none }
  u32(try digits.parse_digits(16))
}

// Editors swap one apostrophe for the other, so a name only keeps the curly one.
fn curled(name: Str) -> Text { name.replace("'", "’") }

// A guide's file is named after its ink. Marks are accents, and the vowels of many scripts.
fn suits_file_name(c: Char) -> Bool {
  is_mark = unicode.category(c) is :nonspacing_mark | :spacing_mark | :enclosing_mark
  unicode.is_letter(c) or is_mark or unicode.is_digit(c) or c is '’' | '-' | '_'
}
