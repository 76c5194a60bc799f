// Saves a plan as a folder of guides.
import error
import file_trees
import io
import system
import ./contents { Contents }
import ./plan { Plan }
import ./plan_files { PlanFiles }
import ./repair { Repair }

// Permission to replace an earlier plan, so long as that doesn't remove the artist's own picture.
pub data Consent { picture: Path }

pub data HoldsPicture {}
pub data IsWorkingFolder {}

// Carving can't be undone, so a guide from an earlier plan must never sit beside this plan's. The
// folder is filled, or replaced, whole or not at all.
pub fn save(to: Path, plan: Plan, summary: Str, repair: Repair?, consent: Consent?) {
  // A new folder and a replacement get the same files, which are made from these things.
  claim before PlanFiles.of(saved, text, shown) {
    identical(saved, plan) and text == summary and identical(shown, repair)
  }

  claim before PlanFiles.add_to(added, _) {
    last PlanFiles.of returned made and identical(made, added)
  }

  // Nothing is saved in place of the folder that the artist is working in, even if that's empty.
  claim not file_trees.save_tree_with returned _
    or io.is_same_file(to, working_folder()) returned false

  files = PlanFiles.of(plan, summary, repair)
  options = system.TreeOptions {
    max_total_bytes: Size.largest(),
    mode: 0o666,
    allow_empty_target: true,
  }

  // This is tried first even if it may replace. It can't remove anything, and it puts back a folder
  // that a killed replacement had moved aside.
  file_trees.save_tree_with(to, options, (edit tree) => {
    files.add_to(edit tree)
    keep_working_folder(to)
  }) catch error.Error(e) {
    given = consent else fail e
    if e.code != "exists" or not may_replace(to, given) { fail e }

    replacing = system.TreeOptions { ..options, replace_target: true }
    file_trees.save_tree_with(to, replacing, (edit tree) => {
      files.add_to(edit tree)

      // Writing takes a while, and whatever was added to the old folder meanwhile would be lost.
      _ = may_replace(to, given)
      keep_working_folder(to)
    })
  }
}

// The artist's shell would be left in the old folder, where it can't see the guides. This is the
// last step before a swap, so that the library's own refusals come first.
fn keep_working_folder(path: Path) {
  if io.is_same_file(path, working_folder()) { fail IsWorkingFolder {} }
}

fn working_folder() -> Path { "." }

// Returns false if there's no full folder to replace, and fails if there's one that has to be kept.
fn may_replace(path: Path, consent: Consent) -> Bool {
  claim if succeeds and result {
    last Contents.read(path) returned some(seen) and seen.is_earlier_plan()
  }

  found = Contents.read(path) else return false
  if found.flaw() is some(flaw) { fail flaw }
  if holds(path, consent.picture) { fail HoldsPicture {} }
  true
}

fn holds(folder: Path, file: Path) -> Bool {
  // A name such as /dev/fd/63 can lead to a pipe or a removed file, which is in no folder.
  _ = io.real_path(file) catch io.Error { reason: :missing, .. } { return false }
  io.is_within(file, folder)
}
