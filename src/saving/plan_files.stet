// The files in a plan's folder: their names, and what goes in each.
import file_trees { TreeWriter }
import unicode
import ../guides/drawing { Mark }
import ../guides/guide { Guide }
import ../planning/plan { Plan }
import ../planning/stages { Stages }
import ../repair/repair { Repair, Shade }

pub const plan_name = "plan.txt"
pub const repaired_name = "repaired.png"
pub const changes_name = "changes.png"

// The numbers are padded so that the files sort in the order of printing.
pub fn guide_name(stage: Int, last_stage: Int, ink: Str) -> Text {
  "{stage.zero_pad("{last_stage}".size)}-{ink}.png"
}

pub type PlanFiles { plan: read Plan, repair: read Repair?, text: Text, guides: List<Guide> }

pub fn PlanFiles.of(plan: Plan, summary: Str, repair: Repair?) -> PlanFiles {
  // The guides are drawn for this plan's picture, order and ridge.
  claim before guide.draw_all(picture, stages, ridge) {
    identical(picture, plan.design.picture) and stages.order == plan.inks and ridge == plan.ridge
  }

  claim identical(result.plan, plan)
    and identical(result.repair, repair)
    and guide.draw_all returned result.guides
    and plan_text returned result.text

  guides = guide.draw_all(plan.design.picture, Stages.of(plan.inks), plan.ridge)
  PlanFiles { plan, repair, text: plan_text(summary, repair), guides }
}

pub fn PlanFiles.add_to(self, edit tree: TreeWriter) {
  (design, inks) = (@plan.design, @plan.inks)
  tree.add_file(plan_name, fill: add => add(@text))
  for at, drawn in @guides {
    tree.add_file(
      guide_name(at + 1, inks.size, design.names[inks[at]]),
      fill: add => drawn.write(design.picture.shape, design.resolution, add),
    )
  }

  if @repair is some(made) {
    tree.add_file(repaired_name, fill: add => made.print.write(design.resolution, add))
    tree.add_file(changes_name, fill: add => made.changes.write(design.resolution, add))
  }
}

fn plan_text(summary: Str, repair: Repair?) -> Text {
  made = repair else return "{summary}\n{legend()}"
  "{summary}{made.summary()}\n{legend()}\n{repair_legend()}"
}

fn legend() -> Text {
  rows: List<List<Text>> = Mark.all.map(mark => [mark.color, mark.meaning])
  "The guides are already mirrored: each shows the block as you face it.\n"
    + "Print the whole edition in one ink before you carve for the next.\n\n"
    + unicode.format_table(rows, [])
}

fn repair_legend() -> Text {
  rows: List<List<Text>> = Shade.all.map(shade => [shade.color, shade.meaning])
  "{repaired_name} and {changes_name} are not mirrored, so don't carve from them.\n"
    + "{repaired_name} is the print that the guides give, "
    + "and {changes_name} compares it with your picture.\n\n"
    + unicode.format_table(rows, [])
}
