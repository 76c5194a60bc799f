// Matches a picture's colors with the artist's inks.
import ./covering { Rules }
import ./ink_list { Entry, InkList }
import ./ink_set { Ink, InkSet }
import ./mosaic { Mosaic }
import ./tile
import ./picture { Picture }
import ./png/decode { Color, Indexed }

// It has just the inks that the picture uses, numbered in the order that they were listed. The
// guides get its `resolution`, so that they print at the same size.
pub data Design {
  picture: Picture,
  tiles: Mosaic,
  names: List<Text>,
  rules: Rules,
  resolution: List<u8>? = none,
} where names.size == picture.planes.size, rules.covered_by.size == picture.planes.size

pub type Mismatch = unlisted(List<u32>) | half_transparent(u32) | no_ink

// Only a palette with paper in it has this number to spare, and only such a palette needs it.
const paper: u8 = 255

pub fn Design.of(take image: Indexed, list: InkList) -> Design fails Mismatch {
  var is_used = [false; 256]
  for index in image.pixels { is_used[index] = true }

  var colors = List<Color>()
  for index, color in image.palette {
    if is_used[index] and not is_paper(color, list) { colors.push(color) }
  }

  inks = inks_for(colors, list)
  var ink_at = [paper; 256]
  for index, color in image.palette {
    if not is_paper(color, list) and inks.find_where(ink => ink.rgb == color.rgb) is some(ink) {
      ink_at[index] = Ink(ink)
    }
  }

  var tiles = Mosaic.pack(image.shape, image.pixels)
  tiles.repaint(
    ink_at[..].map(ink => if ink < inks.size { tile.paint_of(ink) } else { tile.paper }),
    inks.size,
  )
  for edit pixel in image.pixels { pixel = ink_at[pixel] }
  Design {
    picture: Picture.pack(image.shape, image.pixels, inks.size),
    tiles,
    names: inks.map(ink => ink.name),
    rules: Rules { covered_by: inks.map(bottom => inks_over(bottom, inks)) },
    resolution: image.resolution,
  }
}

fn is_paper(color: Color, list: InkList) -> Bool { color.alpha == 0 or list.paper.has(color.rgb) }

// Returns the listed inks that print these colors.
fn inks_for(colors: [Color], list: InkList) -> List<Entry> {
  if colors.first_where(color => color.alpha != 255) is some(color) {
    fail Mismatch.half_transparent(color.rgb)
  }

  needed = Set.of(colors.map(color => color.rgb))
  unlisted = needed.filter(rgb => not list.inks.any(ink => ink.rgb == rgb))
  if not unlisted.is_empty() { fail Mismatch.unlisted(unlisted.keys()) }
  if needed.is_empty() { fail Mismatch.no_ink }
  list.inks.filter(ink => needed.has(ink.rgb))
}

fn inks_over(bottom: Entry, inks: [Entry]) -> InkSet {
  InkSet.of(InkSet.first(inks.size).list().filter(top => inks[top].can_cover(bottom)))
}
