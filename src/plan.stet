// Plans a print, and describes the plan in words.
import unicode
import ./design { Design }
import ./ink_set { Ink }
import ./order { Scores }
import ./scoring
import ./shape { Side }
import ./stages { Stages }

pub type Plan {
  pub readonly design: Design,
  pub readonly ridge: Side,
  pub readonly inks: List<Ink>,
  scores: Scores,
}
  claim @design.rules.allows(@design.rules.inks(), @inks)
  claim every ink: Ink { @inks.has(ink) == (ink < @design.picture.ink_count()) }
  claim stages.prints(@inks, @design.picture)

pub fn Plan.choose(take design: Design, ridge: Side) -> Plan {
  claim if succeeds {
    identical(result.design, old design) and result.ridge == ridge
  }

  claim if fails {
    every inks: [Ink] {
      not (old design).rules.allows((old design).rules.inks(), inks)
    }
  }

  sets = design.rules.reachable_sets()
  scores = scoring.score_sets(design.picture, sets, ridge)
  inks = order.cheapest(design.rules, sets, scores)
  proof stages.printing_gives_the_picture(inks, design.picture)
  Plan { design, ridge, inks, scores }
}

data Counts { carved: Int, printed: Int, fragile: Int }

pub fn Plan.summary(self) -> Text {
  counts = @counts()
  var rows: List<List<Text>> = [["stage", "ink", "carve", "print", "fragile"]]
  for at, stage in counts {
    rows.push([
      "{at + 1}",
      @design.names[@inks[at]],
      stage.carved.with_commas(),
      stage.printed.with_commas(),
      stage.fragile.with_commas(),
    ])
  }

  rows.push(["", "total", "", "", counts.sum(stage => stage.fragile).with_commas()])
  shape = @design.picture.shape
  title = "A block of {shape.width} by {shape.height} pixels, on which a ridge of {@ridge} holds."
  "{title}\n\n{unicode.format_table(rows, [:right, :left, :right, :right, :right])}"
}

fn Plan.counts(self) -> List<Counts> {
  var before = @design.picture.shape.width * @design.picture.shape.height
  Stages.of(@inks).remaining.map(inks => {
    printed = @design.picture.area_of(inks)
    Counts { carved: replace(edit before, printed) - printed, printed, fragile: @scores[inks] }
  })
}
