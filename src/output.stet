// Writes a class table as the groups.plist and kerning.plist of a UFO 3 font.
must only panic explicitly

import file_details
import grants
import io
import ./class_table { ClassTable, Rule, Term }
import ./classes { Classes }
import ./kerning { Glyph, Pair, Spacing, left_prefix, right_prefix }
import ./plists { Entry, Plists, Value }
import ./ufo

// What plistlib wrote isn't what it was given.
pub data Garbled { name: Text }

// Makes the new folder `name` inside `folder`. One file is no use without the other, so both are
// written in a draft folder, which is renamed when they're ready.
pub fn save(folder: Path, name: Str, condensed: ClassTable) {
  // Nothing that was there before is changed. The first three of these calls fail if their name is
  // taken, and the only thing that's ever moved or removed is a folder that this call created.
  claim never uses files except [
    file_details.make_folder,
    io.save_new,
    io.rename_new,
    io.remove_tree,
    files.read,
  ]
  claim before io.rename_new(from, _, _) { file_details.make_folder(path: from) returned _ }
  claim before io.remove_tree(removed, _) { file_details.make_folder(path: removed) returned _ }

  claim if succeeds { io.rename_new(to: inside(folder, name)) returned _ }

  // The draft gets its name only once its files have been found to have the table's spacing.
  claim before io.rename_new(from, _, _) {
    any fill_draft(_, filled, written) returned _ {
      from == inside(folder, filled) and identical(written, condensed)
    }
  }

  draft = ".draft-{Random.below(1 << 62).hex(16)}"
  draft_path = inside(folder, draft)
  file_details.make_folder(draft_path, mode: 0o777)

  {
    fill_draft(folder, draft, condensed)
    io.rename_new(draft_path, inside(folder, name))
  } catch failure {
    io.remove_tree(draft_path) catch e { Log.line("a draft was left behind: {e}") }
    fail failure
  }
}

fn inside(folder: Path, name: Str) -> Path { "{folder}/{name}" }

fn fill_draft(folder: Path, draft: Str, condensed: ClassTable) {
  // This is about what plistlib finds in the files, and not about what it was sent.
  claim if succeeds {
    any Plists.read(_, groups_name) returned :ok(groups) {
      any Plists.read(_, kerning_name) returned :ok(kerning) {
        groups_name == "{draft}/groups.plist"
          and kerning_name == "{draft}/kerning.plist"
          and stands_for(groups, kerning, condensed)
      }
    }
  }

  files = files_of(condensed)
  groups = write_and_check(folder, draft, "groups.plist", files.groups)
  kerning = write_and_check(folder, draft, "kerning.plist", files.kerning)
  proof equal_files(files, groups, kerning, condensed)
}

proof fn equal_files(files: Files, groups: Value, kerning: Value, condensed: ClassTable) {
  require stands_for(files.groups, files.kerning, condensed)
  require groups == files.groups and kerning == files.kerning
  claim stands_for(groups, kerning, condensed)

  prove every left: Text, right: Text {
    ufo.number_at(ufo.entries(kerning), left, right)
      == ufo.number_at(ufo.entries(files.kerning), left, right)
  } by {
    ufo.equal_kerning_is_alike(kerning, files.kerning, left, right)
  }

  prove every prefix: Text, glyph: Text {
    ufo.class_key(groups, prefix, glyph) == ufo.class_key(files.groups, prefix, glyph)
      and ufo.has_one_class_at_most(groups, prefix, glyph)
        == ufo.has_one_class_at_most(files.groups, prefix, glyph)
  } by {
    ufo.equal_groups_are_alike(groups, files.groups, prefix, glyph)
  }
}

// Returns what it read back.
fn write_and_check(folder: Path, draft: Str, name: Str, value: Value) -> Value {
  io.save_new("{folder}/{draft}/{name}", plists.to_xml(name, value))
  found = plists.read(grants.readable(folder), "{draft}/{name}")
  if found != value { fail Garbled { name } }
  found
}

data Files { groups: Value, kerning: Value }

fn files_of(condensed: ClassTable) -> Files {
  claim stands_for(result.groups, result.kerning, condensed)

  Files { groups: groups_value(condensed), kerning: kerning_value(condensed) }
}

// A font tool that reads these files finds the table's spacing for every pair, and no glyph in two
// classes on one side.
spec fn stands_for(groups: Value, kerning: Value, condensed: ClassTable) -> Bool {
  (every pair: Pair {
    ufo.spacing(groups, kerning, pair) == condensed.spacing(pair)
  })
    and every glyph: Glyph {
      ufo.has_one_class_at_most(groups, left_prefix, glyph)
        and ufo.has_one_class_at_most(groups, right_prefix, glyph)
    }
}

fn groups_value(condensed: ClassTable) -> Value {
  claim lists_classes(ufo.entries(result), condensed.left, left_prefix)
  claim lists_classes(ufo.entries(result), condensed.right, right_prefix)

  sorted_dict(groups_of(condensed.left, left_prefix) + groups_of(condensed.right, right_prefix))
}

fn groups_of(classes: Classes, prefix: Str) -> List<Entry> {
  claim lists_classes(result, classes, prefix)
  claim every group in result { group.key is :text(key) and key.starts_with(prefix) }

  classes.members.map((class, glyphs) => Entry {
    key: :text(key_for(:class(class), prefix)),
    value: :array(glyphs.map(glyph => Value.text(glyph))),
  })
}

// Each glyph is listed under its class's key, and under no other.
spec fn lists_classes(groups: [Entry], classes: Classes, prefix: Str) -> Bool {
  every glyph: Glyph {
    classes.class_of.has(glyph) == (any group in groups { ufo.is_member(group, prefix, glyph) })
      and every group in groups {
        if ufo.is_member(group, prefix, glyph) {
          group.key is :text(key) and is_key_for(key, :class(classes.class_of[glyph]), prefix)
        }
      }
  }
}

fn kerning_value(condensed: ClassTable) -> Value {
  claim every rule: Rule, left: Text, right: Text {
    if is_key_for(left, rule.left, left_prefix) and is_key_for(right, rule.right, right_prefix) {
      ufo.number_at(ufo.entries(result), left, right) == condensed.entries.get(rule)
    }
  }

  var rows = Map<Text, Map<Text, Spacing>>()
  for rule, spacing in condensed.entries {
    invariant every other: Rule, left: Text, right: Text {
      if is_key_for(left, other.left, left_prefix)
          and is_key_for(right, other.right, right_prefix) {
        cell(rows, left, right)
          == if _rest.has(other) { none } else { condensed.entries.get(other) }
      }
    }

    edit row = rows.get_or_insert(key_for(rule.left, left_prefix), Map())
    row[key_for(rule.right, right_prefix)] = spacing
  }

  rows_value(rows)
}

spec fn cell(rows: Map<Text, Map<Text, Spacing>>, left: Str, right: Str) -> Spacing? {
  if rows.has(left) { rows[left].get(right) } else { none }
}

fn rows_value(rows: Map<Text, Map<Text, Spacing>>) -> Value {
  claim every left: Text, right: Text {
    ufo.number_at(ufo.entries(result), left, right) == cell(rows, left, right)
  }

  sorted_dict(rows.map((left, row) => Entry { key: :text(left), value: row_value(row) }))
}

fn row_value(row: Map<Text, Spacing>) -> Value {
  claim every right: Text { ufo.number_in(ufo.entries(result), right) == row.get(right) }

  sorted_dict(row.map((right, spacing) => Entry { key: :text(right), value: number_for(spacing) }))
}

fn key_for(term: Term, prefix: Str) -> Text {
  claim is_key_for(result, term, prefix)

  match term {
    :glyph(glyph) => glyph
    :class(class) => "{prefix}{class}"
  }
}

spec fn is_key_for(key: Str, term: Term, prefix: Str) -> Bool {
  match term {
    :glyph(glyph) => key == glyph
    :class(class) => key.bytes == prefix.bytes + class.bytes
  }
}

fn number_for(spacing: Spacing) -> Value {
  claim ufo.number(result) == spacing

  match spacing {
    :whole(units) => :integer(units)
    :real(bits) => :real(F64.from_bits(bits))
  }
}

fn sorted_dict(take entries: List<Entry>) -> Value {
  claim is_permutation(ufo.entries(result), old entries)

  entries.sort_by(entry => if entry.key is :text(key) { key[..] } else { "" })
  :dict(entries)
}
