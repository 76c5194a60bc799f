// Reads a folder that's already there, and judges whether it has just an earlier plan in it.
import file_trees
import io
import unicode
import ../planning/plan { headings, opening, total_label }
import ./plan_files { changes_name, guide_name, plan_name, repaired_name }

// A link isn't a file, wherever it leads.
pub data FolderEntry { name: Text, is_file: Bool }

// `plan_text` is none unless plan.txt is there, and is a file.
pub data Contents { entries: List<FolderEntry>, plan_text: Text? }

// Why a folder isn't an earlier plan.
pub type Flaw = no_plan | wrong_plan | stray(name: Text)

// Returns none unless it's a folder that has something in it. A link to one doesn't count.
pub fn Contents.read(path: Path) -> Contents? {
  // Unlike a stat, a walk refuses a link even if its path ends in a slash.
  file_trees.walk(path, _ => :stop) catch io.Error { reason: :not_folder | :missing, .. } {
    return none
  }

  // If another run replaces it meanwhile, what's read is a folder that's being removed.
  folder = io.Folder.open_to_read(path)
  inode = folder.stat()?.inode
  found = contents_of(folder) catch io.Error { reason: :missing, .. } { fail io.error(path, :busy) }
  if io.stat(path)?.inode != inode { fail io.error(path, :busy) }

  if found.entries.is_empty() { none } else { found }
}

fn contents_of(folder: io.Folder) -> Contents {
  entries =
    folder.list().map(entry => FolderEntry { name: entry.name, is_file: entry.stat.kind == :file })
  has_plan = entries.has(FolderEntry { name: plan_name, is_file: true })
  Contents { entries, plan_text: if has_plan { folder.read(plan_name).utf8_lossy() } else { none } }
}

// Some editors start a file with a byte-order mark, and some store ñ as an n and a tilde.
fn Contents.visible_text(self) -> Text? { unicode.nfc(try @plan_text).trim_prefix("\u{feff}") }

fn FolderEntry.visible_name(self) -> Text { unicode.nfc(@name) }

pub spec fn Contents.is_earlier_plan(self) -> Bool {
  @visible_text() is some(text)
    and text.starts_with("A block of")
    and every entry in @entries { belongs(entry, text) }
}

spec fn belongs(entry: FolderEntry, plan_text: Str) -> Bool {
  entry.is_file
    and (entry.visible_name() is "plan.txt" | "repaired.png" | "changes.png"
      or guides_in(plan_text).has(entry.visible_name()))
}

pub fn Contents.flaw(self) -> Flaw? {
  claim (result is none) == @is_earlier_plan()
  claim (result == :no_plan) == (@plan_text is none)
  claim (result == :wrong_plan)
    == (@visible_text() is some(text) and not text.starts_with("A block of"))
  claim if result is some(:stray(name)) and @visible_text() is some(text) {
    (any entry in @entries { entry.name == name and not belongs(entry, text) })
      and every entry in @entries { belongs(entry, text) or name <= entry.name }
  }

  // Whatever a plan.txt says, it can't cost the artist a folder, or any other file but a picture.
  claim if result is none {
    every entry in @entries {
      entry.is_file
        and (entry.visible_name() == "plan.txt" or entry.visible_name().ends_with(".png"))
    }
  }

  text = @visible_text() else return :no_plan
  if not text.starts_with(opening) { return :wrong_plan }

  var names = guides_in(text)
  for name in [plan_name, repaired_name, changes_name] { names.push(name) }
  strays = @entries.filter(entry => not (entry.is_file and names.has(entry.visible_name())))
  first = try strays.min_by(entry => entry.name)
  :stray(first.name)
}

// Folders that only differ in how their accents are stored are judged alike.
pub proof fn storage_never_decides(one: Contents, other: Contents) {
  require one.plan_text is some(text)
    and other.plan_text is some(copied)
    and unicode.nfc(text) == unicode.nfc(copied)
  require one.entries.size == other.entries.size
  require every at, entry in one.entries {
    entry.is_file == other.entries[at].is_file
      and unicode.nfc(entry.name) == unicode.nfc(other.entries[at].name)
  }

  claim one.is_earlier_plan() == other.is_earlier_plan()
}

data Row { stage: Int, ink: Text }

// Only the table counts, since the artist may have written notes around it.
fn guides_in(plan_text: Str) -> List<Text> {
  claim every name in result { name.ends_with(".png") }

  var rows = List<Row>(), is_in_table = false
  for line in plan_text.split('\n') {
    words = line.words().list()
    if not is_in_table {
      is_in_table = words.join(" ") == headings.join(" ")
    } else if words.first() == total_label {
      break
    } else if parse_row(words) is some(row) {
      rows.push(row)
    }
  }

  last = rows.max_by(row => row.stage) else return []
  rows.map(row => guide_name(row.stage, last.stage, row.ink))
}

fn parse_row(words: [Str]) -> Row? {
  [stage, ink, _, _, _, ..] = words else return none
  if words[2..5].any(count => count.replace(",", "").parse_digits(10) is none) { return none }
  Row { stage: try stage.parse_digits(10), ink }
}
