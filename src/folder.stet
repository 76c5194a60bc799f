// Saves a plan as a folder of guides.
import file_trees
import system
import unicode
import ./contents { changes_name, guide_name, plan_name, repaired_name }
import ./drawing { Mark }
import ./guide
import ./plan { Plan }
import ./repair as repairs { Repair, Shade }
import ./stages { Stages }

// Carving can't be undone, so a guide from an earlier plan must never sit beside this plan's. The
// folder has to be new or empty, and it's filled whole or not at all.
pub fn save(to: Path, plan: Plan, summary: Str, repair: Repair?) {
  // The guides are drawn for this plan's picture, order and ridge.
  claim before guide.draw_all(picture, stages, ridge) {
    identical(picture, plan.design.picture) and stages.order == plan.inks and ridge == plan.ridge
  }

  guides = guide.draw_all(plan.design.picture, Stages.of(plan.inks), plan.ridge)
  options = system.TreeOptions {
    max_total_bytes: Size.largest(),
    mode: 0o666,
    allow_empty_target: true,
  }

  file_trees.save_tree_with(to, options, (edit tree) => {
    tree.add_file(plan_name, fill: add => add(plan_text(summary, repair)))
    for at, drawn in guides {
      tree.add_file(
        guide_name(at + 1, plan.inks.size, plan.design.names[plan.inks[at]]),
        fill: add => drawn.write(plan.design.picture.shape, plan.design.resolution, add),
      )
    }

    if repair is some(made) {
      tree.add_file(repaired_name, fill: add => made.print.write(plan.design.resolution, add))
      tree.add_file(changes_name, fill: add => made.changes.write(plan.design.resolution, add))
    }
  })
}

fn plan_text(summary: Str, repair: Repair?) -> Text {
  made = repair else return "{summary}\n{legend()}"
  "{summary}{made.summary()}\n{legend()}\n{repair_legend()}"
}

fn legend() -> Text {
  rows: List<List<Text>> = Mark.all.map(mark => [mark.color, mark.meaning])
  "The guides are already mirrored: each shows the block as you face it.\n"
    + "Print the whole edition in one ink before you carve for the next.\n\n"
    + unicode.format_table(rows, [])
}

fn repair_legend() -> Text {
  rows: List<List<Text>> = Shade.all.map(shade => [shade.color, shade.meaning])
  "repaired.png and changes.png are not mirrored, so don't carve from them.\n"
    + "repaired.png is the print that the guides give, "
    + "and changes.png compares it with your picture.\n\n"
    + unicode.format_table(rows, [])
}
