// Matches a picture's colors with the artist's inks.
import ../picture/ink_set { Ink, InkSet }
import ../picture/picture as pictures { Picture }
import ../picture/tile { Paint, paint_of, paper }
import ../png/decode { Color, Indexed }
import ./covering { Rules }
import ./ink_list { ListedInk, InkList }

// It has just the inks that the picture uses, numbered in the order that they were listed. The
// guides get its `resolution`, so that they print at the same size.
pub data Design {
  picture: Picture,
  names: List<Text>,
  colors: List<u32>,
  rules: Rules,
  resolution: List<u8>? = none,
}
  where names.size == picture.ink_count(),
    colors.size == picture.ink_count(),
    rules.covered_by.size == picture.ink_count()

pub type Mismatch = unlisted(List<u32>) | half_transparent(u32) | no_ink

pub fn Design.of(take image: Indexed, list: InkList) -> Design fails Mismatch {
  claim if succeeds {
    any inks: List<ListedInk> { result.follows(old image, list, inks) }
  }

  claim if succeeds {
    result.picture.shape == (old image).picture.shape and every x: Int {
      every y: Int {
        if (old image).palette.get(Int((old image).picture.paint_at(x, y)) - 1) is some(color) {
          result.has_color(x, y, color, list)
        }
      }
    }
  }

  spec original = image
  inks = inks_for(used_colors(image, list), list)
  paints = image.palette.map(color => paint_for(color, inks, list))
  var picture = take image.picture
  picture.repaint(paints, inks.size)
  prove every x: Int {
    every y: Int {
      has_its_color(
        picture.paint_at(x, y),
        original.picture.paint_at(x, y),
        original.palette,
        inks,
        list,
      )
    }
  } by {
    pictures.a_used_ink_has_an_area(original.picture, x, y)
  }

  design = Design {
    picture,
    names: inks.map(ink => ink.name),
    colors: inks.map(ink => ink.rgb),
    rules: Rules { covered_by: inks.map(bottom => inks_over(bottom, inks)) },
    resolution: image.resolution,
  }

  prove design.follows(original, list, inks)
  design
}

// Whether a pixel gets the ink of this color, or is bare if the color is paper.
pub spec fn Design.has_color(self, x: Int, y: Int, color: Color, list: InkList) -> Bool {
  paint = @picture.paint_at(x, y)
  if color.alpha == 0 or list.paper.has(color.rgb) { return paint == paper }
  @colors.get(Int(paint) - 1) == color.rgb
}

// Whether its inks are these of the listed ones, with their names, colors and covering rules, and
// each pixel has the ink of its color.
spec fn Design.follows(self, image: Indexed, list: InkList, inks: [ListedInk]) -> Bool {
  @picture.shape == image.picture.shape
    and inks.size == @names.size
    and (every at, ink in inks {
      list.inks.has(ink) and @names[at] == ink.name and @colors[at] == ink.rgb
    })
    and (every top in 0..inks.size {
      every bottom in 0..inks.size {
        @rules.covers(Ink(top), Ink(bottom)) == inks[top].can_cover(inks[bottom])
      }
    })
    and every x: Int {
      every y: Int {
        has_its_color(
          @picture.paint_at(x, y),
          image.picture.paint_at(x, y),
          image.palette,
          inks,
          list,
        )
      }
    }
}

// `drawn` is what the pixel has in the image, whose inks are the palette's colors.
spec fn has_its_color(
  paint: Paint,
  drawn: Paint,
  palette: [Color],
  inks: [ListedInk],
  list: InkList,
) -> Bool {
  if drawn == paper { return paint == paper }
  color = palette.get(drawn - 1) else return false
  if color.alpha == 0 or list.paper.has(color.rgb) { return paint == paper }
  color.alpha == 255 and inks.get(Int(paint) - 1) is some(ink) and ink.rgb == color.rgb
}

// Returns the colors that some pixel has, apart from paper.
fn used_colors(image: Indexed, list: InkList) -> List<Color> {
  claim every index, area in image.picture.areas {
    if area > 0 {
      image.palette.get(index) is some(color) and (is_paper(color, list) or result.has(color))
    }
  }

  var colors = List<Color>()
  for index, area in image.picture.areas {
    if area > 0 and not is_paper(image.palette[index], list) { colors.push(image.palette[index]) }
  }

  colors
}

fn paint_for(color: Color, inks: [ListedInk], list: InkList) -> Paint {
  claim result <= inks.size
  claim if is_paper(color, list) {
    result == paper
  } else if inks.any(ink => ink.rgb == color.rgb) {
    result != paper and inks[result - 1].rgb == color.rgb
  }

  if is_paper(color, list) { return paper }
  inks.find_where(ink => ink.rgb == color.rgb).map(ink => paint_of(Ink(ink))) else paper
}

fn is_paper(color: Color, list: InkList) -> Bool { color.alpha == 0 or list.paper.has(color.rgb) }

// Returns the listed inks that print these colors.
fn inks_for(colors: [Color], list: InkList) -> List<ListedInk> {
  claim if succeeds {
    every ink in result { list.inks.has(ink) }
  }

  claim if succeeds {
    every color in colors {
      color.alpha == 255 and result.any(ink => ink.rgb == color.rgb)
    }
  }

  if colors.first_where(color => color.alpha != 255) is some(color) {
    fail Mismatch.half_transparent(color.rgb)
  }

  needed = Set.of(colors.map(color => color.rgb))
  unlisted = needed.filter(rgb => not list.inks.any(ink => ink.rgb == rgb))
  if not unlisted.is_empty() { fail Mismatch.unlisted(unlisted.keys()) }
  if needed.is_empty() { fail Mismatch.no_ink }
  list.inks.filter(ink => needed.has(ink.rgb))
}

fn inks_over(bottom: ListedInk, inks: [ListedInk]) -> InkSet {
  InkSet.of(InkSet.first(inks.size).list().filter(top => inks[top].can_cover(bottom)))
}
