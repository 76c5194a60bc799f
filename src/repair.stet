// Redraws a planned picture so that none of its ridges is too thin.
import ./design as designs { Design }
import ./ink_list { InkList }
import ./picture { Picture }
import ./plan as plans { Plan }
import ./png/decode { Color, Indexed }
import ./png/raster { Raster }
import ./relief { Height, Relief }
import ./stages { Stages }
import ./thicken as thickening

pub table Method | title: Str {
  thicken        | "Thickening"
  trim           | "Trimming"
}

// The first that applies is given.
pub table Refusal | message: Str {
  too_small       | "it's too small to repair, since the ridge exceeds its width or height"
  no_ink          | "trimming leaves no ink, so there's nothing to print"
  too_many_colors | "the repaired picture needs over 256 colors, counting bare paper as one"
}

// How the picture of the changes shows a pixel. A shade's position is its index in the palette.
pub table Shade | rgb: u32 | color: Str | meaning: Str {
  changed       | 0xff00ff | "magenta"  | "changed by the repair"
  inked         | 0xcccccc | "gray"     | "inked as you drew it"
  bare          | 0xffffff | "white"    | "bare paper, as you drew it"
}

// `design` is what `print` would be read as, if it were the artist's own picture.
pub type Repair {
  method: Method,
  pub readonly print: Raster,
  pub readonly changes: Raster,
  pub readonly design: Design,
  lost_inks: List<Text>,
}

pub fn Repair.of(plan: Plan, list: InkList, method: Method) -> Repair fails Refusal {
  (picture, stages) = (plan.design.picture, Stages.of(plan.inks))
  if plan.ridge > min(picture.shape.width, picture.shape.height) { fail Refusal.too_small }

  drawn = Relief.of(picture, stages)
  repaired = match method {
    :thicken => thickening.thicken(drawn, plan.inks.size, plan.ridge)
    :trim => Relief.trimmed(picture, stages, plan.ridge)
  }

  if repaired.heights.all(height => height == 0) { fail Refusal.no_ink }

  print = print_of(repaired, colors_by_height(plan, list))
  design = design_of(print, plan.design.resolution, list)
  Repair {
    method,
    changes: compare(drawn, repaired),
    lost_inks: plan.design.names.filter(name => not design.names.has(name)),
    print,
    design,
  }
}

// The lines that follow the plan's table, from the blank one on.
pub fn Repair.summary(self) -> Text {
  count = @changes.pixels.count(index => index == Int(Shade.changed)).with_commas()
  var text = "\n{@method.title} changed {count} of {@changes.pixels.size.with_commas()} pixels.\n"
  if not @lost_inks.is_empty() { text.add("No longer printed: {@lost_inks.join(", ")}.\n") }
  text
}

fn paper_color(list: InkList) -> Color {
  list.paper.first().map(rgb => Color { rgb }) else Color { rgb: 0xffffff, alpha: 0 }
}

fn colors_by_height(plan: Plan, list: InkList) -> List<Color> {
  [paper_color(list)] + plan.inks.map(ink => Color { rgb: plan.design.colors[ink] })
}

// Its palette has just the colors that are used, so there's room for 256 inks if no paper is bare.
fn print_of(relief: Relief, colors: [Color]) -> Raster fails Refusal {
  var palette = List<Color>(), indexes: List<u8?> = List.filled(colors.size, none)
  var pixels = List.filled(relief.heights.size, u8(0))
  for at, height in relief.heights {
    pixels[at] = indexes[height] else {
      index = u8.of(palette.size) else fail Refusal.too_many_colors
      palette.push(colors[height])
      indexes[height] = index
      index
    }
  }

  Raster { shape: relief.shape, palette, pixels }
}

fn design_of(print: Raster, resolution: [u8]?, list: InkList) -> Design {
  picture = Picture.pack(print.shape, print.pixels)
  Design.of(Indexed { picture, palette: print.palette, resolution }, list) catch _ {
    panic("a repaired picture doesn't match its inks")
  }
}

fn compare(drawn: Relief, repaired: Relief) -> Raster {
  Raster {
    shape: drawn.shape,
    palette: Shade.all.map(shade => Color { rgb: shade.rgb }),
    pixels: List.filled_by(
      drawn.heights.size,
      at => u8(Int(shade_for(drawn.heights[at], repaired.heights[at]))),
    ),
  }
}

fn shade_for(drawn: Height, repaired: Height) -> Shade {
  if repaired != drawn { :changed } else if drawn == 0 { :bare } else { :inked }
}
