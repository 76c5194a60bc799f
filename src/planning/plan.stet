// Plans a print, and describes the plan in words.
part proofs/plan

import unicode
import ../picture/ink_set { Ink, InkSet }
import ../picture/picture { Picture }
import ../picture/shape { Side }
import ../scoring/block { Block }
import ../scoring/scoring
import ./covering { NoOrder, TooManySets }
import ./design { Design }
import ./order { Scores }
import ./stages { Stages }

pub type Plan {
  pub readonly design: Design,
  pub readonly ridge: Side,
  pub readonly inks: List<Ink>,
  scores: Scores,
}
  claim @design.rules.allows(@design.rules.inks(), @inks)
  claim every ink: Ink { @inks.has(ink) == (ink < @design.picture.ink_count()) }
  claim stages.prints(@inks, @design.picture)
  claim scoring.are_true(@scores, @design.picture, @ridge)
  claim is_least_fragile(@inks, @design, @ridge)

// No order that obeys the covering rules has fewer fragile pixels.
spec fn is_least_fragile(inks: [Ink], design: Design, ridge: Side) -> Bool {
  all = design.rules.inks()
  every other: [Ink] {
    if design.rules.allows(all, other) {
      total_fragile(design.picture, ridge, all, inks)
        <= total_fragile(design.picture, ridge, all, other)
    }
  }
}

// The fragile pixels of each of an order's stages, on a block that starts with `remaining`.
spec fn total_fragile(picture: Picture, ridge: Side, remaining: InkSet, inks: [Ink]) -> Int {
  if inks.size == 0 { return 0 }
  Block { picture, inks: remaining }.fragile_count(ridge)
    + total_fragile(picture, ridge, remaining.without(inks[0]), inks[1..])
}

pub fn Plan.choose(take design: Design, ridge: Side) -> Plan {
  claim if succeeds {
    identical(result.design, old design) and result.ridge == ridge
  }

  claim if fails NoOrder(_) {
    every inks: [Ink] {
      not (old design).rules.allows((old design).rules.inks(), inks)
    }
  }

  claim (fails TooManySets(_)) == (old design).rules.has_more_sets_than(1_048_576)

  sets = design.rules.reachable_sets()
  scores = scoring.score_sets(design.picture, sets, ridge)
  inks = order.cheapest(design.rules, sets, scores)
  proof stages.printing_gives_the_picture(inks, design.picture)
  proof the_cheapest_is_least_fragile(design, ridge, scores, inks)
  Plan { design, ridge, inks, scores }
}

pub fn Plan.is_sturdy(self) -> Bool {
  claim result == every inks in Stages.of(@inks).remaining {
    Block { picture: @design.picture, inks }.fragile_count(@ridge) == 0
  }

  @counts().all(stage => stage.fragile == 0)
}

// A saved plan is known by these, so folders that are already saved depend on their spelling.
pub const opening = "A block of"
pub const headings: List<Text> = ["stage", "ink", "carve", "print", "fragile"]
pub const total_label = "total"

data Counts { carved: Int, printed: Int, fragile: Int }

pub fn Plan.summary(self) -> Text {
  counts = @counts()
  var rows: List<List<Text>> = [headings]
  for at, stage in counts {
    rows.push([
      "{at + 1}",
      @design.names[@inks[at]],
      stage.carved.with_commas(),
      stage.printed.with_commas(),
      stage.fragile.with_commas(),
    ])
  }

  rows.push(["", total_label, "", "", counts.sum(stage => stage.fragile).with_commas()])
  shape = @design.picture.shape
  title = "{opening} {shape.width} by {shape.height} pixels, on which a ridge of {@ridge} holds."
  "{title}\n\n{unicode.format_table(rows, [:right, :left, :right, :right, :right])}"
}

fn Plan.counts(self) -> List<Counts> {
  claim every at, inks in Stages.of(@inks).remaining {
    result.get(at)?.fragile == Block { picture: @design.picture, inks }.fragile_count(@ridge)
  }

  var before = @design.picture.shape.width * @design.picture.shape.height
  Stages.of(@inks).remaining.map(inks => {
    printed = @design.picture.area_of(inks)
    Counts { carved: replace(edit before, printed) - printed, printed, fragile: @scores[inks] }
  })
}
