// Writes a class table as the groups.plist and kerning.plist of a UFO 3 font.
import file_details
import grants
import io
import ./class_table { ClassTable, Term }
import ./classes { Classes }
import ./kerning { Spacing, left_prefix, right_prefix }
import ./plists { Entry, Value }

// What plistlib wrote isn't what it was given.
pub data Garbled { name: Text }

// Makes the new folder `name` inside `folder`. One file is no use without the other, so both are
// written in a draft folder, which is renamed when they're ready.
pub fn save(folder: Path, name: Str, condensed: ClassTable) {
  // Nothing that was there before is changed. The first three of these calls fail if their name is
  // taken, and the only thing that's ever moved or removed is a folder that this call created.
  claim never uses files except [
    file_details.make_folder,
    io.save_new,
    io.rename_new,
    io.remove_tree,
    files.read,
  ]
  claim before io.rename_new(from, _, _) { file_details.make_folder(path: from) returned _ }
  claim before io.remove_tree(removed, _) { file_details.make_folder(path: removed) returned _ }

  draft = ".draft-{Random.below(1 << 62).hex(16)}"
  draft_path: Path = "{folder}/{draft}"
  file_details.make_folder(draft_path, mode: 0o777)

  {
    write_and_check(folder, draft, "groups.plist", groups_value(condensed))
    write_and_check(folder, draft, "kerning.plist", kerning_value(condensed))
    io.rename_new(draft_path, "{folder}/{name}")
  } catch failure {
    io.remove_tree(draft_path) catch e { Log.line("a draft was left behind: {e}") }
    fail failure
  }
}

fn write_and_check(folder: Path, draft: Str, name: Str, value: Value) {
  io.save_new("{folder}/{draft}/{name}", plists.to_xml(name, value))
  if plists.read(grants.readable(folder), "{draft}/{name}") != value { fail Garbled { name } }
}

fn groups_value(condensed: ClassTable) -> Value {
  sorted_dict(groups_of(condensed.left, left_prefix) + groups_of(condensed.right, right_prefix))
}

fn groups_of(classes: Classes, prefix: Str) -> List<(Text, Value)> {
  classes.members.map((class, glyphs) => {
    (key_for(:class(class), prefix), Value.array(glyphs.map(glyph => Value.text(glyph))))
  })
}

fn kerning_value(condensed: ClassTable) -> Value {
  var rows = Map<Text, List<(Text, Value)>>()
  for rule, spacing in condensed.entries {
    edit row = rows.get_or_insert(key_for(rule.left, left_prefix), [])
    row.push((key_for(rule.right, right_prefix), number_for(spacing)))
  }

  sorted_dict(rows.map((left, row) => (left, sorted_dict(row))))
}

fn key_for(term: Term, prefix: Str) -> Text {
  match term {
    :glyph(glyph) => glyph
    :class(class) => "{prefix}{class}"
  }
}

fn number_for(spacing: Spacing) -> Value {
  match spacing {
    :whole(units) => :integer(units)
    :real(bits) => :real(F64.from_bits(bits))
  }
}

fn sorted_dict(take entries: List<(Text, Value)>) -> Value {
  entries.sort_by(entry => entry.0[..])
  :dict(entries.map(((key, value)) => Entry { key: :text(key), value }))
}
