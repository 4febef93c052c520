// Words the report of what the command found, which goes to standard output.
import printf
import ./class_table { ClassTable, Term }
import ./classes { Classes, GivenClasses }
import ./kerning { left_prefix, right_prefix }
import ./layout { groups_plist, kerning_plist }
import ./output { Outcome }
import ./slips { Cause, Findings, Unkerned }

pub const both_files = "{groups_plist} and {kerning_plist}"

pub fn summary(entries_read: Int, condensed: ClassTable, given: GivenClasses) -> List<Text> {
  exception_count = condensed.entries.count((rule, _) => {
    is_singled_out(rule.left, condensed.left) or is_singled_out(rule.right, condensed.right)
  })

  exceptions = exception_count.with_noun("exception", "exceptions")

  [
    "Pairs read:     {entries_read.with_commas()}",
    "Entries:        {condensed.entries.size.with_commas()}, including {exceptions}",
  ] + class_lines(condensed, given)
}

fn class_lines(condensed: ClassTable, given: GivenClasses) -> List<Text> {
  left = "Left classes:   {condensed.left.members.size.with_commas()}"
  right = "Right classes:  {condensed.right.members.size.with_commas()}"
  if given.left.members.is_empty() and given.right.members.is_empty() { return [left, right] }

  changes(left, condensed.left, given.left, left_prefix)
    + changes(right, condensed.right, given.right, right_prefix)
}

// Counts the designer's classes on one side, and lists those that have grown or are new.
fn changes(heading: Str, classes: Classes, given: Classes, prefix: Str) -> List<Text> {
  var lines: List<Text> = ["{heading}, including {given.members.size.with_commas()} of yours"]
  for class in classes.members.keys().sorted() {
    added = classes.members[class].filter(glyph => not given.class_of.has(glyph)).sorted()
    change = if given.members.has(class) { "gains" } else { "is new:" }
    if not added.is_empty() {
      lines.push("  {printable(prefix, class)} {change} {added.join(", ")}")
    }
  }

  lines
}

// Unlike a glyph's name, a class's may hold a control character.
fn printable(prefix: Str, class: Str) -> Text { printf.replace_control_chars("{prefix}{class}") }

// An entry is an exception if it names a glyph that has a class.
fn is_singled_out(term: Term, classes: Classes) -> Bool {
  term is :glyph(glyph) and classes.class_of.has(glyph)
}

pub fn slip_lines(found: Findings) -> List<Text> {
  count = found.left.size + found.right.size + found.pairs.size
  var lines: List<Text> = ["Possible slips: {count.with_commas()}"]
  for slip in found.left { lines.push(unkerned_line(slip, "left", left_prefix)) }
  for slip in found.right { lines.push(unkerned_line(slip, "right", right_prefix)) }
  for slip in found.pairs {
    evidence = "{slip.agreeing} of {slip.neighbors} similar pairs are {slip.usual}"
    lines.push(
      "  {slip.pair.left} {slip.pair.right} is {slip.spacing}, but {evidence} ({slip.cause.hint})"
    )
  }

  lines
}

fn unkerned_line(slip: Unkerned, side: Str, prefix: Str) -> Text {
  evidence = "{slip.kerned_count} of the {slip.class_size} in {printable(prefix, slip.class)}"
  "  {slip.glyph} isn't kerned on the {side}, unlike {evidence} ({Cause.forgotten.hint})"
}

pub fn last_line(outcome: Outcome, destination: Str) -> Text {
  verb = match outcome {
    :created => "Wrote"
    :replaced => "Replaced"
  }

  "{verb} {both_files} in {destination}"
}
