// Saves a plan as a folder of guides.
import error
import file_trees
import io
import system
import unicode
import ./contents { Contents, Entry, changes_name, guide_name, plan_name, repaired_name }
import ./drawing { Mark }
import ./guide
import ./plan { Plan }
import ./repair as repairs { Repair, Shade }
import ./stages { Stages }

// Permission to replace an earlier plan, so long as that doesn't remove the artist's own picture.
pub data Consent { picture: Path }

pub data HoldsPicture {}
pub data IsWorkingFolder {}

// Carving can't be undone, so a guide from an earlier plan must never sit beside this plan's. The
// folder is filled, or replaced, whole or not at all.
pub fn save(to: Path, plan: Plan, summary: Str, repair: Repair?, consent: Consent?) {
  // The guides are drawn for this plan's picture, order and ridge.
  claim before guide.draw_all(picture, stages, ridge) {
    identical(picture, plan.design.picture) and stages.order == plan.inks and ridge == plan.ridge
  }

  // A replacement's files are made from the same things as a new folder's.
  claim before add_files(_, saved, written, drawn, shown) {
    identical(saved, plan)
      and identical(shown, repair)
      and guide.draw_all returned drawn
      and plan_text returned written
  }

  // Nothing is saved in place of the folder that the artist is working in, even if that's empty.
  claim not file_trees.save_tree_with returned _
    or io.is_same_file(to, working_folder()) returned false

  guides = guide.draw_all(plan.design.picture, Stages.of(plan.inks), plan.ridge)
  text = plan_text(summary, repair)
  options = system.TreeOptions {
    max_total_bytes: Size.largest(),
    mode: 0o666,
    allow_empty_target: true,
  }

  // This is tried first even if it may replace. It can't remove anything, and it puts back a folder
  // that a killed replacement had moved aside.
  file_trees.save_tree_with(to, options, (edit tree) => {
    add_files(edit tree, plan, text, guides, repair)
    keep_working_folder(to)
  }) catch error.Error(e) {
    given = consent else fail e
    if e.code != "exists" or not may_replace(to, given) { fail e }

    replacing = system.TreeOptions { ..options, replace_target: true }
    file_trees.save_tree_with(to, replacing, (edit tree) => {
      add_files(edit tree, plan, text, guides, repair)

      // Writing takes a while, and whatever was added to the old folder meanwhile would be lost.
      _ = may_replace(to, given)
      keep_working_folder(to)
    })
  }
}

// The artist's shell would be left in the old folder, where it can't see the guides. This is the
// last step before a swap, so that the library's own refusals come first.
fn keep_working_folder(path: Path) {
  if io.is_same_file(path, working_folder()) { fail IsWorkingFolder {} }
}

fn working_folder() -> Path { "." }

fn add_files(
  edit tree: file_trees.TreeWriter,
  plan: Plan,
  text: Str,
  guides: [guide.Guide],
  repair: Repair?,
) {
  tree.add_file(plan_name, fill: add => add(text))
  for at, drawn in guides {
    tree.add_file(
      guide_name(at + 1, plan.inks.size, plan.design.names[plan.inks[at]]),
      fill: add => drawn.write(plan.design.picture.shape, plan.design.resolution, add),
    )
  }

  if repair is some(made) {
    tree.add_file(repaired_name, fill: add => made.print.write(plan.design.resolution, add))
    tree.add_file(changes_name, fill: add => made.changes.write(plan.design.resolution, add))
  }
}

// Returns false if there's no full folder to replace, and fails if there's one that has to be kept.
fn may_replace(path: Path, consent: Consent) -> Bool {
  claim if succeeds and result {
    last read_contents(path) returned some(seen) and seen.is_earlier_plan()
  }

  found = read_contents(path) else return false
  if found.flaw() is some(flaw) { fail flaw }
  if holds(path, consent.picture) { fail HoldsPicture {} }
  true
}

fn holds(folder: Path, file: Path) -> Bool {
  // A name such as /dev/fd/63 can lead to a pipe or a removed file, which is in no folder.
  _ = io.real_path(file) catch io.Error { reason: :missing, .. } { return false }
  io.is_within(file, folder)
}

// Returns none unless it's a folder that has something in it. A link to one doesn't count.
fn read_contents(path: Path) -> Contents? {
  // Unlike a stat, a walk refuses a link even if its path ends in a slash.
  file_trees.walk(path, _ => :stop) catch io.Error { reason: :not_folder | :missing, .. } {
    return none
  }

  // If another run replaces it meanwhile, what's read is a folder that's being removed.
  folder = io.Folder.open_to_read(path)
  inode = folder.stat()?.inode
  found = contents_of(folder) catch io.Error { reason: :missing, .. } { fail io.error(path, :busy) }
  if io.stat(path)?.inode != inode { fail io.error(path, :busy) }

  if found.entries.is_empty() { none } else { found }
}

fn contents_of(folder: io.Folder) -> Contents {
  entries =
    folder.list().map(entry => Entry { name: entry.name, is_file: entry.stat.kind == :file })
  has_plan = entries.has(Entry { name: plan_name, is_file: true })
  Contents { entries, plan_text: if has_plan { folder.read(plan_name).utf8_lossy() } else { none } }
}

fn plan_text(summary: Str, repair: Repair?) -> Text {
  made = repair else return "{summary}\n{legend()}"
  "{summary}{made.summary()}\n{legend()}\n{repair_legend()}"
}

fn legend() -> Text {
  rows: List<List<Text>> = Mark.all.map(mark => [mark.color, mark.meaning])
  "The guides are already mirrored: each shows the block as you face it.\n"
    + "Print the whole edition in one ink before you carve for the next.\n\n"
    + unicode.format_table(rows, [])
}

fn repair_legend() -> Text {
  rows: List<List<Text>> = Shade.all.map(shade => [shade.color, shade.meaning])
  "repaired.png and changes.png are not mirrored, so don't carve from them.\n"
    + "repaired.png is the print that the guides give, "
    + "and changes.png compares it with your picture.\n\n"
    + unicode.format_table(rows, [])
}
