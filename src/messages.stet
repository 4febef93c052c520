// Words what the command says on standard error, and chooses its exit code. The faults within one
// file are described where they're found, in input.stet and plists.stet.
import io
import system
import ./earlier { Refusal }
import ./groups { Overlaps }
import ./kerning { is_class_key }
import ./leftover { Leftover, Warning }
import ./missing { MissingMembers, MissingNames }
import ./plists { FileError }
import ./report { both_files }

table Trouble  | exit_code: u8 {
  faulty_input | 1
  cannot_start | 2
  lost_output  | 3
}

pub type Failure { trouble: Trouble, messages: List<Text> }

// Returns the exit code.
pub fn Failure.print(self) -> u8 {
  for message in @messages { print_line(message) }
  @trouble.exit_code
}

fn print_line(message: Str) { Log.line("kernclass: {system.unquoted_line(message)}") }

fn failure(trouble: Trouble, message: Str) -> Failure { Failure { trouble, messages: [message] } }

// These are failures to read the font.

pub fn faults_in(file: Str, problems: [Text]) -> Failure {
  Failure { trouble: :faulty_input, messages: problems.map(problem => "{file}: {problem}") }
}

pub fn missing_names(file: Str, missing: MissingNames) -> Failure {
  faults_in(file, missing.entry_counts.map((name, count) => {
    list = if is_class_key(name) { "the groups" } else { "the glyph list" }
    "{name} isn't in {list} ({count.with_noun("pair", "pairs")})"
  }))
}

pub fn missing_members(file: Str, missing: MissingMembers) -> Failure {
  faults_in(file, missing.listed_in.map((glyph, groups) => {
    "{glyph} isn't in the glyph list (listed in {groups.keys().join(", ")})"
  }))
}

pub fn overlapping_classes(file: Str, overlaps: Overlaps) -> Failure {
  faults_in(file, overlaps.found.map(overlap => {
    "{overlap.glyph} is in both {overlap.first} and {overlap.second}"
  }))
}

pub fn unreadable(error: FileError) -> Failure {
  failure(:cannot_start, "{error.name}: {error.message}")
}

pub fn cannot_look_for_groups(cause: Str) -> Failure { failure(:cannot_start, cause) }

pub fn unchosen_groups(kerning: Str, groups: Str) -> Failure {
  failure(:cannot_start, "{kerning} may go with {groups}: choose its groups with --groups")
}

// These are failures to save the result. `destination` is --out, as it's shown.

pub fn name_taken(destination: Str, is_replaceable: Bool) -> Failure {
  advice = if is_replaceable { "pass --replace, remove it" } else { "remove it" }
  failure(:cannot_start, "{destination} already exists: {advice}, or choose another --out")
}

pub fn cannot_write(destination: Str, cause: Str) -> Failure {
  failure(:lost_output, "couldn't write {destination}: {cause}")
}

pub fn garbled(destination: Str) -> Failure {
  cannot_write(destination, "it didn't read back the same")
}

pub fn lost_report(cause: io.Error) -> Failure {
  failure(:lost_output, "the report is incomplete: {cause}")
}

pub fn will_not_replace(destination: Str, refusal: Refusal) -> Failure {
  failure(:cannot_start, "won't replace {destination}: {refusal_reason(refusal)}")
}

fn refusal_reason(refusal: Refusal) -> Text {
  match refusal {
    :not_a_folder => "it's a file or a link, and not an earlier result"
    :holds_other(name) => "it holds {name}, which isn't part of an earlier result"
    :lacks(name) => "it has no plain file named {name}, and a result has both {both_files}"
    :changed(name) => "{name} has been changed, or wasn't written by this version of kernclass"
    :unreadable(name) => "{name} can't be read, so it may be yours"
    :being_written(name) => "another program has {name} open for writing"
    :mismatched => "its {both_files} come from different results"
    :holds_input(name) => "it holds {name}, which this run reads"
    :cannot_follow(name) => "{name} may be in it, by a link that goes outside the font's folder"
    :cannot_swap => "this disk can't swap two folders in one step"
  }
}

pub fn folder_left(destination: Str, leftover: Leftover) -> Failure {
  failure(:lost_output, leftover_line(leftover, destination))
}

fn leftover_line(leftover: Leftover, destination: Str) -> Text {
  match leftover {
    :kept(place) =>
      "replaced {destination}, but kept the earlier result in {place}, since you were saving in it"
    :not_put_back(staging, cause) => "couldn't write {destination}, and the earlier result "
      + "or what you've just saved may be in {staging.name()} beside it: {cause}"
    :not_removed(staging, cause) => "replaced {destination}, but couldn't remove the earlier "
      + "result from {staging.name()}: {cause}"
  }
}

// This is printed at once, so it comes before the message of the failure that led to it.
pub fn warn(warning: Warning) {
  match warning {
    :draft_not_removed(cause) => Log.line("a draft was left behind: {cause}")
    :saved_work_kept(out, place) => print_line("{saved_in(out)} is in {place}")
    :not_discarded(out, place, cause) =>
      print_line("couldn't remove {place}, which may hold {saved_in(out)}: {cause}")
  }
}

fn saved_in(out: Str) -> Text { "what you saved in {out} during this run" }
