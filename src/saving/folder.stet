// Saves a plan as a folder of guides, or says why that folder is refused.
//
// Carving can't be undone, so a guide from an earlier plan must never sit beside this plan's. The
// folder is filled, or replaced, whole or not at all.
import cli
import error
import file_trees
import io
import system
import ../planning/plan { Plan }
import ../repair/repair { Repair }
import ./contents { Contents, Flaw }
import ./plan_files { PlanFiles }

// Permission to replace an earlier plan, so long as that doesn't remove the artist's own picture.
pub data Consent { picture: Path }

// These are in the order that they're looked for, except that the last can come at any step.
pub type Refusal =
  | already_there     // Something is there, and there's no consent or it isn't a folder to replace.
  | not_a_plan(Flaw)  // It has something other than an earlier plan in it.
  | holds_picture     // Replacing it would remove the picture that's being planned.
  | working_folder    // The artist's shell would be left where it can't see the guides.
  | unsaved(Text)     // The system wouldn't save it, for this reason.

// It fails with an io.Error if it can't look at what's there.
pub fn save(out: cli.File, plan: Plan, summary: Str, repair: Repair?, consent: Consent?)
    fails Refusal | io.Error {
  // A new folder and a replacement get the same files, which are made from these things.
  claim before PlanFiles.of(saved, text, shown) {
    identical(saved, plan) and text == summary and identical(shown, repair)
  }

  claim before PlanFiles.add_to(added, _) {
    last PlanFiles.of returned made and identical(made, added)
  }

  // Nothing is saved in place of the folder that the artist is working in, even if that's empty.
  claim not file_trees.save_tree_with returned _
    or io.is_same_file(out.path(), working_folder()) returned false

  if is_dotted_folder(out) { fail Refusal.already_there }

  // This is tried first even if it may replace. It can't remove anything, and it puts back a folder
  // that a killed replacement had moved aside.
  (to, files) = (out.path(), PlanFiles.of(plan, summary, repair))
  write(to, files, replacing: none) catch Refusal.already_there {
    given = consent else fail Refusal.already_there
    found = Contents.read(to) else fail Refusal.already_there
    check_replaceable(found, to, given)
    write(to, files, replacing: given)
  }
}

// Writes the files beside `to`, and then puts them in its place. Unless it's `replacing`, that has
// to be missing or empty.
fn write(to: Path, files: PlanFiles, replacing: Consent?) {
  options = system.TreeOptions {
    max_total_bytes: Size.largest(),
    mode: 0o666,
    allow_empty_target: true,
    replace_target: replacing is not none,
  }

  file_trees.save_tree_with(to, options, (edit tree) => {
    files.add_to(edit tree)

    // Writing takes a while, and whatever was added to the old folder meanwhile would be lost.
    if replacing is some(given) and Contents.read(to) is some(found) {
      check_replaceable(found, to, given)
    }

    // This is the last step before the swap, so that the library's own refusals come first.
    if io.is_same_file(to, working_folder()) { fail Refusal.working_folder }
  }) catch error.Error(e) {
    fail if e.code == "exists" { Refusal.already_there } else { Refusal.unsaved("{e}") }
  }
}

// Fails if a folder that has these things in it has to be kept.
fn check_replaceable(found: Contents, folder: Path, consent: Consent) {
  claim if succeeds { found.is_earlier_plan() }

  if found.flaw() is some(flaw) { fail Refusal.not_a_plan(flaw) }
  if holds(folder, consent.picture) { fail Refusal.holds_picture }
}

fn holds(folder: Path, file: Path) -> Bool {
  // A name such as /dev/fd/63 can lead to a pipe or a removed file, which is in no folder.
  _ = io.real_path(file) catch io.Error { reason: :missing, .. } { return false }
  io.is_within(file, folder)
}

// Whether its last name is . or .., and it's a folder. A new one can't take its place.
fn is_dotted_folder(out: cli.File) -> Bool {
  last_name = out.text().split('/').filter(name => not name.is_empty()).last() else return false
  if last_name is not "." | ".." { return false }

  stat = io.stat(out.path()) catch e {
    // A folder that we may not look at is still there. The limits deny link/.., for one.
    if e.reason is :denied { return true }
    fail Refusal.unsaved("{e}")
  }

  stat?.kind == :folder
}

fn working_folder() -> Path { "." }
