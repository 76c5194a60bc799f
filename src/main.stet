// linocut PICTURE INKS --ridge PIXELS [--repair thicken|trim] [--out FOLDER [--replace]]
import cli
import file_trees
import io
import system
import ./picture/shape { Side }
import ./planning/covering { NoOrder, TooManySets }
import ./planning/design { Design, Mismatch }
import ./planning/ink_list { InkList, color_text }
import ./planning/plan { Plan, opening }
import ./png/decode
import ./repair/repair as repairs { Method, Repair }
import ./saving/contents { Contents, Flaw }
import ./saving/folder { Consent, Refusal }

// Plans a reduction linocut: the order of the inks, and what to carve away before each.
data Options {
  picture: cli.File,  // an indexed PNG, as the print should look
  inks: cli.File,     // the list of inks, and which each can cover
  ridge: Side,        // the thinnest ridge that will hold
  repair: Method?,    // redraw the ridges that won't hold, and plan that picture
  out: cli.File?,     // a new folder for the guides. Without it, the plan is only printed
  replace: Bool,      // let --out name the folder of an earlier plan, whose files are removed
} where not replace or out is not none, "--replace needs --out"

Options is cli.Cli {
  picture as "PICTURE",
  inks as "INKS",
  ridge as "-r --ridge PIXELS",
  repair as "--repair",
  out as "-o --out FOLDER"
}

table Cause    | exit_code: u8 {
  no_order     | 1
  bad_input    | 2
  write_failed | 3
}

data Failure { cause: Cause, message: Text }

// Nothing is written except into a new folder that appears whole or not at all.
claim never uses files except [
  files.read,
  file_trees.save_tree_with,
  file_trees.TreeWriter.add_file,
]

// A power cut can't leave part of a plan.
claim before file_trees.save_tree_with(_, options, _) { options.durable }

// A folder that has anything in it is only replaced if the command line says so, it was found to
// hold an earlier plan, and the artist's picture isn't in it.
claim before file_trees.save_tree_with(to, saving, _) {
  if saving.replace_target {
    last Contents.read(to) returned some(found)
      and found.is_earlier_plan()
      and any cli.read<Options>(_, _, _, _, _) returned options {
        options.replace
          and (io.is_within(options.picture.path(), to) returned false
            or io.real_path(options.picture.path()) failed io.Error { reason: :missing, .. })
      }
  }
}

fn main() -> u8 {
  options = cli.read<Options>("linocut") catch e { return cli.report(e) }
  run(options) catch failure {
    return io.report(failure.cause.exit_code, "linocut: {system.unquoted_line(failure.message)}")
  }

  0
}

fn run(options: Options) fails Failure {
  // The plan is for the artist's own files, or their repair, and it's saved with its own table.
  claim before Plan.choose(planned, ridge) {
    ridge == options.ridge
      and (read_design(options, _) returned planned
        or (last Repair.of returned made and identical(made.design, planned)))
  }

  claim before folder.save(_, saved, text, _, _) {
    Plan.choose returned saved and Plan.summary(saved) returned text
  }

  // A repair is the one that was asked for, and its pictures are saved with its own plan.
  claim before Repair.of(drawn, _, method) {
    Plan.choose returned drawn and options.repair == method
  }

  claim before folder.save(_, saved, _, shown, _) {
    if shown is some(made) { identical(saved.design, made.design) } else { options.repair is none }
  }

  // A repaired plan is checked for fragile pixels before anyone sees it.
  claim before Plan.summary(described) {
    options.repair is none or Plan.is_sturdy(described) returned true
  }

  // A refusal prints no plan and writes nothing.
  claim if fails Failure { cause: :bad_input | :no_order, .. } {
    file_trees.save_tree_with never called and io.with_stdout never called
  }

  // The artist is told the reason that the search gave.
  claim (fails Failure { cause: :no_order, .. }) == (Plan.choose failed NoOrder(_))
  claim if Plan.choose failed TooManySets(_) { fails Failure { cause: :bad_input, .. } }

  list = read_inks(options)
  var plan = choose_plan(read_design(options, list), options.ridge, "picture")
  repair = repair_if_asked(options, plan, list)
  if repair is some(made) {
    plan = choose_plan(made.design, options.ridge, "repaired picture")
    if not plan.is_sturdy() { panic("a repaired plan has fragile pixels") }
  }

  summary = plan.summary()
  if options.out is some(out) { save_guides(options, out, plan, summary, repair) }

  report = summary + (repair?.summary() else "")
  io.with_stdout(add => add(report)) catch e {
    fail Failure { cause: :write_failed, message: "the output is incomplete: {e}" }
  }
}

fn read_inks(options: Options) -> InkList fails Failure {
  text = io.read_text(options.inks.path()) catch e { fail bad_input(e.unquoted()) }
  ink_list.parse(text) catch e {
    fail bad_input("{options.inks.text()}:{e.line_number}: {e.message}")
  }
}

fn read_design(options: Options, list: InkList) -> Design fails Failure {
  file = io.read(options.picture.path()) catch e { fail bad_input(e.unquoted()) }
  image = decode.decode(file) catch e { fail bad_input("{options.picture.text()}: {e.message}") }
  Design.of(image, list) catch e {
    fail bad_input("{options.picture.text()}: {describe_mismatch(e)}")
  }
}

// `subject` is what a refusal calls the design.
fn choose_plan(take design: Design, ridge: Side, subject: Str) -> Plan fails Failure {
  names = design.names
  Plan.choose(design, ridge) catch e {
    fail match e {
      NoOrder(no_order) => Failure { cause: :no_order, message: describe_circle(no_order, names) }
      TooManySets(_) => bad_input(describe_large_search(subject, names.size))
    }
  }
}

fn repair_if_asked(options: Options, plan: Plan, list: InkList) -> Repair? fails Failure {
  method = try options.repair
  Repair.of(plan, list, method) catch e { fail bad_input("{options.picture.text()}: {e.message}") }
}

fn save_guides(options: Options, out: cli.File, plan: Plan, summary: Str, repair: Repair?)
    fails Failure {
  consent = if options.replace { Consent { picture: options.picture.path() } } else { none }
  folder.save(out, plan, summary, repair, consent) catch e {
    reason = match e {
      Refusal(refusal) => describe_refusal(refusal)
      io.Error(failure) => "couldn't check what's in it: {failure.unquoted()}"
    }

    fail Failure { cause: :write_failed, message: "{out.text()}: {reason}" }
  }
}

fn bad_input(message: Str) -> Failure { Failure { cause: :bad_input, message } }

fn describe_mismatch(mismatch: Mismatch) -> Text {
  match mismatch {
    :unlisted(colors) =>
      "no ink or paper is listed for {colors.map(rgb => color_text(rgb)).join(", ")}"
    :half_transparent(rgb) =>
      "{color_text(rgb)} is partly transparent, so it's neither ink nor paper"
    :no_ink => "it's all paper, so there's nothing to print"
  }
}

fn describe_refusal(refusal: Refusal) -> Text {
  match refusal {
    :already_there => "it's already there. Name a new folder, so that two plans can't get mixed up"
    :not_a_plan(flaw) => "it isn't an earlier plan, since {describe_flaw(flaw)}"
    :holds_picture => "replacing it would remove your picture. Copy that out of the folder first"
    :working_folder => "you're working in this folder, so run it from outside"
    :unsaved(reason) => "couldn't save the guides: {reason}"
  }
}

fn describe_flaw(flaw: Flaw) -> Text {
  match flaw {
    :no_plan => "it has no ordinary file named plan.txt"
    :wrong_plan => "its plan.txt doesn't begin with \"{opening}\""
    :stray(name) => "{name} doesn't belong in it"
  }
}

fn describe_circle(no_order: NoOrder, names: [Text]) -> Text {
  circle = no_order.circle.map(ink => names[ink])
  links =
    List.filled_by(circle.size, at => "{circle[at]} can't cover {circle[(at + 1) % circle.size]}")
  "no order obeys the covering rules: {links.join(", and ")}"
}

fn describe_large_search(subject: Str, ink_count: Int) -> Text {
  "the {subject}'s {ink_count} inks can go in too many orders to search. "
    + "Use fewer inks, or stricter covering rules"
}
