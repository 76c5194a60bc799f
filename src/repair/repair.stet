// Redraws a planned picture so that none of its ridges is too thin.
part proofs/repair

import ../picture/band { margin }
import ../picture/ink_set
import ../picture/picture { Picture }
import ../picture/tile { Paint, paint_of }
import ../planning/design as designs { Design }
import ../planning/ink_list { InkList }
import ../planning/plan as plans { Plan }
import ../planning/stages { Stages }
import ../png/decode { Color, Indexed }
import ../png/raster { Raster }
import ../scoring/block { Block }
import ./relief { Height, Relief, block_at, ends_at_last }
import ./thicken as thickening

pub table Method | title: Str {
  thicken        | "Thickening"
  trim           | "Trimming"
}

// The first that applies is given.
pub table Refusal | message: Str {
  too_small       | "it's too small to repair, since the ridge exceeds its width or height"
  no_ink          | "trimming leaves no ink, so there's nothing to print"
}

// How the picture of the changes shows a pixel. A shade's position is its index in the palette.
pub table Shade | rgb: u32 | color: Str | meaning: Str {
  changed       | 0xff00ff | "magenta"  | "changed by the repair"
  inked         | 0xcccccc | "gray"     | "inked as you drew it"
  bare          | 0xffffff | "white"    | "bare paper, as you drew it"
}

// `design` is what `print` would be read as, if it were the artist's own picture.
pub type Repair {
  method: Method,
  pub readonly print: Raster,
  pub readonly changes: Raster,
  pub readonly design: Design,
  lost_inks: List<Text>,
}

pub fn Repair.of(plan: Plan, list: InkList, method: Method) -> Repair fails Refusal {
  spec shape = plan.design.picture.shape
  claim (fails :too_small) == (plan.ridge > shape.width or plan.ridge > shape.height)
  claim if succeeds {
    every y in 0..shape.height {
      every x in 0..shape.width {
        result.print.color_at(x, y) is some(color)
          and may_give(method, plan, list, margin(shape) + x, y, color)
          and result.design.has_color(margin(shape) + x, y, color, list)
      }
    }
  }

  (picture, stages) = (plan.design.picture, Stages.of(plan.inks))
  if plan.ridge > min(picture.shape.width, picture.shape.height) { fail Refusal.too_small }

  drawn = Relief.of(picture, stages)
  repaired = match method {
    :thicken => thickening.thicken(drawn, plan.inks.size, plan.ridge)
    :trim => Relief.trimmed(picture, stages, plan.ridge)
  }

  if repaired.heights.all(height => height == 0) { fail Refusal.no_ink }

  colors = colors_by_height(plan, list)
  prove every y in 0..shape.height {
    every x in 0..shape.width {
      colors.get(repaired.height_at(x, y)) is some(color)
        and may_give(method, plan, list, margin(shape) + x, y, color)
    }
  } by {
    a_new_height_is_allowed(
      method,
      plan,
      list,
      colors,
      margin(shape) + x,
      y,
      drawn.height_at(x, y),
      repaired.height_at(x, y),
    )
  }

  print = print_of(repaired, colors)
  prove every y in 0..shape.height {
    every x in 0..shape.width { print.color_at(x, y) == colors.get(repaired.height_at(x, y)) }
  }

  design = design_of(print, plan.design.resolution, list)
  Repair {
    method,
    changes: compare(drawn, repaired),
    lost_inks: plan.design.names.filter(name => not design.names.has(name)),
    print,
    design,
  }
}

// Whether a repair may leave a pixel in this color, judged by the original picture's plan.
spec fn may_give(method: Method, plan: Plan, list: InkList, x: Int, y: Int, color: Color) -> Bool {
  opaque
  picture = plan.design.picture
  match method {
    :thicken => every at, ink in plan.inks {
      if picture.paint_at(x, y) == paint_of(ink) {
        any later in plan.inks[at..] { color == color_of(paint_of(later), plan, list) }
      }
    }
    :trim => color == color_of(picture.paint_at(x, y), plan, list)
      or any inks in Stages.of(plan.inks).remaining {
        Block { picture, inks }.is_fragile(plan.ridge, x, y)
      }
  }
}

spec fn color_of(paint: Paint, plan: Plan, list: InkList) -> Color {
  if plan.design.colors.get(Int(paint) - 1) is some(rgb) {
    Color { rgb }
  } else {
    paper_color(list)
  }
}

// The lines that follow the plan's table, from the blank one on.
pub fn Repair.summary(self) -> Text {
  count = @changes.pixels.count(index => index == Int(Shade.changed)).with_commas()
  var text = "\n{@method.title} changed {count} of {@changes.pixels.size.with_commas()} pixels.\n"
  if not @lost_inks.is_empty() { text.add("No longer printed: {@lost_inks.join(", ")}.\n") }
  text
}

fn paper_color(list: InkList) -> Color {
  list.paper.first().map(rgb => Color { rgb }) else Color { rgb: 0xffffff, alpha: 0 }
}

fn colors_by_height(plan: Plan, list: InkList) -> List<Color> {
  claim are_by_height(result, plan, list)

  [paper_color(list)] + plan.inks.map(ink => Color { rgb: plan.design.colors[ink] })
}

// Its palette has just the colors that are used, so they always fit. A picture of 256 inks has no
// paper, and a repair can't bare any, since the whole block is sturdy at its first stage.
fn print_of(relief: Relief, colors: [Color]) -> Raster {
  claim result.shape == relief.shape and every at, height in relief.heights {
    height < colors.size and result.palette.get(result.pixels[at]) == colors[height]
  }

  var palette = List<Color>(), indexes: List<u8?> = List.filled(colors.size, none)
  var pixels = List.filled(relief.heights.size, u8(0))
  for at, height in relief.heights {
    invariant every known, entry in indexes {
      if entry is some(index) { palette.get(index) == colors[known] }
    }

    pixels[at] = indexes[height] else {
      index = u8.of(palette.size) else panic("a repair bared paper in a picture of 256 inks")
      palette.push(colors[height])
      indexes[height] = index
      index
    }
  }

  Raster { shape: relief.shape, palette, pixels }
}

fn design_of(print: Raster, resolution: [u8]?, list: InkList) -> Design {
  claim every y in 0..print.shape.height {
    every x in 0..print.shape.width {
      if print.color_at(x, y) is some(color) {
        result.has_color(margin(print.shape) + x, y, color, list)
      }
    }
  }

  picture = Picture.pack(print.shape, print.pixels)
  Design.of(Indexed { picture, palette: print.palette, resolution }, list) catch _ {
    panic("a repaired picture doesn't match its inks")
  }
}

fn compare(drawn: Relief, repaired: Relief) -> Raster {
  Raster {
    shape: drawn.shape,
    palette: Shade.all.map(shade => Color { rgb: shade.rgb }),
    pixels: List.filled_by(
      drawn.heights.size,
      at => u8(Int(shade_for(drawn.heights[at], repaired.heights[at]))),
    ),
  }
}

fn shade_for(drawn: Height, repaired: Height) -> Shade {
  if repaired != drawn { :changed } else if drawn == 0 { :bare } else { :inked }
}
