// The pictures and lists of inks that the end-to-end tests give the command.
import ../picture/ink_set { Ink }
import ../picture/plain_pictures { Sketch }
import ../png/plain_encode { encode }

// The colors of a sketch's inks, of which the first two are rojo and negro.
const ink_colors: [u32] = [0xff0000, 0x000000, 0x00ff00, 0x0000ff, 0xffff00]
pub const cream = 0xf6efdd

pub fn color_of(pixel: u8) -> u32 { ink_colors.get(pixel) else cream }

pub fn png_of(sketch: Sketch) -> List<u8> {
  encode(sketch.shape, 8, List.filled_by(256, at => color_of(u8(at))), none, sketch.pixels)
}

pub const free_inks = "paper #f6efdd\nink rojo #ff0000 covers negro\nink negro #000000 covers rojo"
pub const red_then_black = "paper #f6efdd\nink rojo #ff0000\nink negro #000000 covers all"
pub const no_order = "paper #f6efdd\nink rojo #ff0000\nink negro #000000"

// Lists these inks, each named by its number. `covered` gives the names that follow its "covers".
pub fn numbered_inks(inks: [Ink], covered: fn(Ink) -> List<Text>) -> Text {
  lines = inks.map(ink => {
    names = covered(ink)
    covers = if names.is_empty() { "" } else { " covers {names.join(" ")}" }
    "ink {ink} #{color_of(ink).hex(6)}{covers}"
  })

  "paper #f6efdd\n{lines.join("\n")}"
}

// A black line beside a field of red. The line would be fragile if it were left to the last.
pub const line_and_field: [Str] = [".0011.", ".0001.", ".0001."]

pub const red_and_black: [Str] = ["001", "0.."]
