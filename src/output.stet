// Writes a class table as the groups.plist and kerning.plist of a UFO 3 font.
import file_details
import grants
import io
import ./class_table { ClassTable, Rule, Term }
import ./classes { Classes }
import ./kerning { Glyph, Pair, Spacing, left_prefix, right_prefix }
import ./plists { Entry, Value }
import ./ufo

// What plistlib wrote isn't what it was given.
pub data Garbled { name: Text }

// Makes the new folder `name` inside `folder`. One file is no use without the other, so both are
// written in a draft folder, which is renamed when they're ready.
pub fn save(folder: Path, name: Str, condensed: ClassTable) {
  // Nothing that was there before is changed. The first three of these calls fail if their name is
  // taken, and the only thing that's ever moved or removed is a folder that this call created.
  claim never uses files except [
    file_details.make_folder,
    io.save_new,
    io.rename_new,
    io.remove_tree,
    files.read,
  ]
  claim before io.rename_new(from, _, _) { file_details.make_folder(path: from) returned _ }
  claim before io.remove_tree(removed, _) { file_details.make_folder(path: removed) returned _ }

  files = files_of(condensed)
  draft = ".draft-{Random.below(1 << 62).hex(16)}"
  draft_path: Path = "{folder}/{draft}"
  file_details.make_folder(draft_path, mode: 0o777)

  {
    write_and_check(folder, draft, "groups.plist", files.groups)
    write_and_check(folder, draft, "kerning.plist", files.kerning)
    io.rename_new(draft_path, "{folder}/{name}")
  } catch failure {
    io.remove_tree(draft_path) catch e { Log.line("a draft was left behind: {e}") }
    fail failure
  }
}

fn write_and_check(folder: Path, draft: Str, name: Str, value: Value) {
  io.save_new("{folder}/{draft}/{name}", plists.to_xml(name, value))
  if plists.read(grants.readable(folder), "{draft}/{name}") != value { fail Garbled { name } }
}

pub data Files { groups: Value, kerning: Value }

pub fn files_of(condensed: ClassTable) -> Files {
  // A font tool that reads them finds the table's spacing for every pair.
  claim every pair: Pair {
    ufo.spacing(result.groups, result.kerning, pair) == condensed.spacing(pair)
  }

  claim every glyph: Glyph {
    ufo.has_one_class_at_most(result.groups, left_prefix, glyph)
      and ufo.has_one_class_at_most(result.groups, right_prefix, glyph)
  }

  Files { groups: groups_value(condensed), kerning: kerning_value(condensed) }
}

fn groups_value(condensed: ClassTable) -> Value {
  claim lists_classes(ufo.entries(result), condensed.left, left_prefix)
  claim lists_classes(ufo.entries(result), condensed.right, right_prefix)

  sorted_dict(groups_of(condensed.left, left_prefix) + groups_of(condensed.right, right_prefix))
}

fn groups_of(classes: Classes, prefix: Str) -> List<Entry> {
  claim lists_classes(result, classes, prefix)
  claim every group in result { group.key is :text(key) and key.starts_with(prefix) }

  classes.members.map((class, glyphs) => Entry {
    key: :text(key_for(:class(class), prefix)),
    value: :array(glyphs.map(glyph => Value.text(glyph))),
  })
}

// Each glyph is listed under its class's key, and under no other.
spec fn lists_classes(groups: [Entry], classes: Classes, prefix: Str) -> Bool {
  every glyph: Glyph {
    classes.class_of.has(glyph) == (any group in groups { ufo.is_member(group, prefix, glyph) })
      and every group in groups {
        if ufo.is_member(group, prefix, glyph) {
          group.key is :text(key) and is_key_for(key, :class(classes.class_of[glyph]), prefix)
        }
      }
  }
}

fn kerning_value(condensed: ClassTable) -> Value {
  claim every rule: Rule, left: Text, right: Text {
    if is_key_for(left, rule.left, left_prefix) and is_key_for(right, rule.right, right_prefix) {
      ufo.number_at(ufo.entries(result), left, right) == condensed.entries.get(rule)
    }
  }

  var rows = Map<Text, Map<Text, Spacing>>()
  for rule, spacing in condensed.entries {
    invariant every other: Rule, left: Text, right: Text {
      if is_key_for(left, other.left, left_prefix)
          and is_key_for(right, other.right, right_prefix) {
        cell(rows, left, right)
          == if _rest.has(other) { none } else { condensed.entries.get(other) }
      }
    }

    edit row = rows.get_or_insert(key_for(rule.left, left_prefix), Map())
    row[key_for(rule.right, right_prefix)] = spacing
  }

  rows_value(rows)
}

spec fn cell(rows: Map<Text, Map<Text, Spacing>>, left: Str, right: Str) -> Spacing? {
  if rows.has(left) { rows[left].get(right) } else { none }
}

fn rows_value(rows: Map<Text, Map<Text, Spacing>>) -> Value {
  claim every left: Text, right: Text {
    ufo.number_at(ufo.entries(result), left, right) == cell(rows, left, right)
  }

  sorted_dict(rows.map((left, row) => Entry { key: :text(left), value: row_value(row) }))
}

fn row_value(row: Map<Text, Spacing>) -> Value {
  claim every right: Text { ufo.number_in(ufo.entries(result), right) == row.get(right) }

  sorted_dict(row.map((right, spacing) => Entry { key: :text(right), value: number_for(spacing) }))
}

fn key_for(term: Term, prefix: Str) -> Text {
  claim is_key_for(result, term, prefix)

  match term {
    :glyph(glyph) => glyph
    :class(class) => "{prefix}{class}"
  }
}

spec fn is_key_for(key: Str, term: Term, prefix: Str) -> Bool {
  match term {
    :glyph(glyph) => key == glyph
    :class(class) => key.bytes == prefix.bytes + class.bytes
  }
}

fn number_for(spacing: Spacing) -> Value {
  claim ufo.number(result) == spacing

  match spacing {
    :whole(units) => :integer(units)
    :real(bits) => :real(F64.from_bits(bits))
  }
}

fn sorted_dict(take entries: List<Entry>) -> Value {
  claim is_permutation(ufo.entries(result), old entries)

  entries.sort_by(entry => if entry.key is :text(key) { key[..] } else { "" })
  :dict(entries)
}
