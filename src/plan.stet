// Plans a print, and describes the plan in words.
import parallel
import unicode
import ./design { Design }
import ./ink_set { Ink }
import ./order
import ./picture { Plane, Side, count_pixels }
import ./ridges
import ./scoring
import ./stages { Stage }

pub data Plan { design: Design, ridge: Side, inks: List<Ink> }

pub fn Plan.choose(take design: Design, ridge: Side) -> Plan {
  claim if succeeds {
    result.design.rules.allows(result.design.rules.inks(), result.inks)
  }

  // Every ink of the picture is printed, which `stages.printing_gives_the_picture` needs.
  claim if succeeds {
    every ink: Ink {
      result.inks.has(ink) == (ink < result.design.picture.planes.size)
    }
  }

  sets = design.rules.reachable_sets()
  scores = scoring.score_sets(design.tiles, sets, ridge)
  inks = order.cheapest(design.rules, sets, scores)
  Plan { design, ridge, inks }
}

pub fn Plan.stage(self, at: Size) -> Stage { stages.stage_at(@design.picture, @inks, at) }

pub fn Plan.fragile(self, stage: Stage) -> Plane {
  ridges.fragile(@design.picture.shape, stage.raised, @ridge)
}

data Counts { carved: Int, printed: Int, fragile: Int }

pub fn Plan.summary(self) -> Text {
  counts = parallel.filled_by(@inks.size, at => @counts(@stage(at)))
  var rows: List<List<Text>> = [["stage", "ink", "carve", "print", "fragile"]]
  for at, stage in counts {
    rows.push([
      "{at + 1}",
      @design.names[@inks[at]],
      stage.carved.with_commas(),
      stage.printed.with_commas(),
      stage.fragile.with_commas(),
    ])
  }

  rows.push(["", "total", "", "", counts.sum(stage => stage.fragile).with_commas()])
  shape = @design.picture.shape
  title = "A block of {shape.width} by {shape.height} pixels, on which a ridge of {@ridge} holds."
  "{title}\n\n{unicode.format_table(rows, [:right, :left, :right, :right, :right])}"
}

fn Plan.counts(self, stage: Stage) -> Counts {
  Counts {
    carved: count_pixels(stage.carve),
    printed: count_pixels(stage.raised),
    fragile: count_pixels(@fragile(stage)),
  }
}
