// Matches a picture's colors with the artist's inks.
import ./covering { Rules }
import ./ink_list { Entry, InkList }
import ./ink_set { Ink, InkSet }
import ./picture { Picture }
import ./png/decode { Color, Indexed }
import ./tile { paint_of, paper }

// It has just the inks that the picture uses, numbered in the order that they were listed. The
// guides get its `resolution`, so that they print at the same size.
pub data Design { picture: Picture, names: List<Text>, rules: Rules, resolution: List<u8>? = none }
  where names.size == picture.ink_count(), rules.covered_by.size == picture.ink_count()

pub type Mismatch = unlisted(List<u32>) | half_transparent(u32) | no_ink

pub fn Design.of(take image: Indexed, list: InkList) -> Design fails Mismatch {
  var picture = take image.picture, colors = List<Color>()
  for index, area in picture.areas {
    if area > 0 and not is_paper(image.palette[index], list) { colors.push(image.palette[index]) }
  }

  inks = inks_for(colors, list)
  paints = image.palette.map(color => {
    if is_paper(color, list) { return paper }
    inks.find_where(ink => ink.rgb == color.rgb).map(ink => paint_of(Ink(ink))) else paper
  })

  picture.repaint(paints, inks.size)
  Design {
    picture,
    names: inks.map(ink => ink.name),
    rules: Rules { covered_by: inks.map(bottom => inks_over(bottom, inks)) },
    resolution: image.resolution,
  }
}

fn is_paper(color: Color, list: InkList) -> Bool { color.alpha == 0 or list.paper.has(color.rgb) }

// Returns the listed inks that print these colors.
fn inks_for(colors: [Color], list: InkList) -> List<Entry> {
  if colors.first_where(color => color.alpha != 255) is some(color) {
    fail Mismatch.half_transparent(color.rgb)
  }

  needed = Set.of(colors.map(color => color.rgb))
  unlisted = needed.filter(rgb => not list.inks.any(ink => ink.rgb == rgb))
  if not unlisted.is_empty() { fail Mismatch.unlisted(unlisted.keys()) }
  if needed.is_empty() { fail Mismatch.no_ink }
  list.inks.filter(ink => needed.has(ink.rgb))
}

fn inks_over(bottom: Entry, inks: [Entry]) -> InkSet {
  InkSet.of(InkSet.first(inks.size).list().filter(top => inks[top].can_cover(bottom)))
}
