// Turns a class table into the values of a UFO 3 font's groups.plist and kerning.plist.
must only panic explicitly

import ./class_keys { is_key_for, key_for, lists_classes }
import ./class_table { ClassTable, Rule }
import ./classes { Classes }
import ./groups { Group }
import ./kerning { Glyph, Pair, Spacing, is_class_key, left_prefix, right_prefix }
import ./plists { Entry, Value }
import ./ufo

pub data Files { groups: Value, kerning: Value }

// The table has all the classes, so only the other groups are copied from the old ones.
pub fn files_of(condensed: ClassTable, old_groups: [Group]) -> Files {
  claim are_files_for(result.groups, result.kerning, condensed)
  claim has_every_group(result.groups, condensed, old_groups)

  Files { groups: groups_value(condensed, old_groups), kerning: kerning_value(condensed) }
}

// A font tool that reads these files finds the table's spacing for every pair, and no glyph in two
// classes on one side.
pub spec fn are_files_for(groups: Value, kerning: Value, condensed: ClassTable) -> Bool {
  (every pair: Pair {
    ufo.spacing(groups, kerning, pair) == condensed.spacing(pair)
  })
    and every glyph: Glyph {
      ufo.has_one_class_at_most(groups, left_prefix, glyph)
        and ufo.has_one_class_at_most(groups, right_prefix, glyph)
    }
}

// Each of the table's classes is in this groups.plist, under its name and with its glyphs in order.
// Its other groups are just the old ones, unchanged.
pub spec fn has_every_group(groups: Value, condensed: ClassTable, old_groups: [Group]) -> Bool {
  has_classes(ufo.entries(groups), condensed.left, left_prefix)
    and has_classes(ufo.entries(groups), condensed.right, right_prefix)
    and has_other_groups(ufo.entries(groups), old_groups)
}

spec fn has_classes(listed: [Entry], classes: Classes, prefix: Str) -> Bool {
  every class, glyphs in classes.members {
    any entry in listed {
      entry.key is :text(key)
        and is_key_for(key, :class(class), prefix)
        and ufo.lists(entry.value, glyphs)
    }
  }
}

spec fn has_other_groups(listed: [Entry], old_groups: [Group]) -> Bool {
  (every group in old_groups {
    ufo.is_class_name(group.name) or any entry in listed { group.is_listed_as(entry) }
  })
    and every entry in listed {
      ufo.is_class(entry) or any group in old_groups { group.is_listed_as(entry) }
    }
}

pub proof fn equal_groups(first: Value, second: Value, condensed: ClassTable, old_groups: [Group]) {
  require first == second
  require has_every_group(second, condensed, old_groups)
  claim has_every_group(first, condensed, old_groups)

  prove every at, entry in ufo.entries(first) {
    every glyphs: List<Glyph> {
      ufo.lists(entry.value, glyphs) == ufo.lists(ufo.entries(second)[at].value, glyphs)
    }
  }
}

// Values that are equal to the files stand for the table too.
pub proof fn equal_files(files: Files, groups: Value, kerning: Value, condensed: ClassTable) {
  require are_files_for(files.groups, files.kerning, condensed)
  require groups == files.groups and kerning == files.kerning
  claim are_files_for(groups, kerning, condensed)

  prove every left: Text, right: Text {
    ufo.number_at(ufo.entries(kerning), left, right)
      == ufo.number_at(ufo.entries(files.kerning), left, right)
  } by {
    ufo.equal_kerning_is_alike(kerning, files.kerning, left, right)
  }

  prove every prefix: Text, glyph: Text {
    ufo.class_key(groups, prefix, glyph) == ufo.class_key(files.groups, prefix, glyph)
      and ufo.has_one_class_at_most(groups, prefix, glyph)
        == ufo.has_one_class_at_most(files.groups, prefix, glyph)
  } by {
    ufo.equal_groups_are_alike(groups, files.groups, prefix, glyph)
  }
}

fn groups_value(condensed: ClassTable, old_groups: [Group]) -> Value {
  claim lists_classes(ufo.entries(result), condensed.left, left_prefix)
  claim lists_classes(ufo.entries(result), condensed.right, right_prefix)
  claim has_every_group(result, condensed, old_groups)

  classes =
    class_entries(condensed.left, left_prefix) + class_entries(condensed.right, right_prefix)
  sorted_dict(classes + other_groups(old_groups))
}

fn other_groups(groups: [Group]) -> List<Entry> {
  claim has_other_groups(result, groups)
  claim every entry in result { not ufo.is_class(entry) }

  others = groups.filter(group => not is_class_key(group.name))
  others.map(group => group_entry(group.name, group.glyphs))
}

fn group_entry(key: Str, glyphs: [Glyph]) -> Entry {
  claim ufo.is_text(result.key, key) and ufo.lists(result.value, glyphs)

  Entry { key: :text(key), value: :array(glyphs.map(glyph => Value.text(glyph))) }
}

fn class_entries(classes: Classes, prefix: Str) -> List<Entry> {
  claim lists_classes(result, classes, prefix)
  claim has_classes(result, classes, prefix)
  claim every group in result { group.key is :text(key) and key.starts_with(prefix) }

  classes.members.map((class, glyphs) => group_entry(key_for(:class(class), prefix), glyphs))
}

fn kerning_value(condensed: ClassTable) -> Value {
  claim every rule: Rule, left: Text, right: Text {
    if is_key_for(left, rule.left, left_prefix) and is_key_for(right, rule.right, right_prefix) {
      ufo.number_at(ufo.entries(result), left, right) == condensed.entries.get(rule)
    }
  }

  var rows = Map<Text, Map<Text, Spacing>>()
  for rule, spacing in condensed.entries {
    invariant every other: Rule, left: Text, right: Text {
      if is_key_for(left, other.left, left_prefix)
          and is_key_for(right, other.right, right_prefix) {
        cell(rows, left, right)
          == if _rest.has(other) { none } else { condensed.entries.get(other) }
      }
    }

    edit row = rows.get_or_insert(key_for(rule.left, left_prefix), Map())
    row[key_for(rule.right, right_prefix)] = spacing
  }

  rows_value(rows)
}

spec fn cell(rows: Map<Text, Map<Text, Spacing>>, left: Str, right: Str) -> Spacing? {
  if rows.has(left) { rows[left].get(right) } else { none }
}

fn rows_value(rows: Map<Text, Map<Text, Spacing>>) -> Value {
  claim every left: Text, right: Text {
    ufo.number_at(ufo.entries(result), left, right) == cell(rows, left, right)
  }

  sorted_dict(rows.map((left, row) => Entry { key: :text(left), value: row_value(row) }))
}

fn row_value(row: Map<Text, Spacing>) -> Value {
  claim every right: Text { ufo.number_in(ufo.entries(result), right) == row.get(right) }

  sorted_dict(row.map((right, spacing) => Entry { key: :text(right), value: number_for(spacing) }))
}

fn number_for(spacing: Spacing) -> Value {
  claim ufo.number(result) == spacing

  match spacing {
    :whole(units) => :integer(units)
    :real(bits) => :real(F64.from_bits(bits))
  }
}

fn sorted_dict(take entries: List<Entry>) -> Value {
  claim is_permutation(ufo.entries(result), old entries)

  entries.sort_by(entry => if entry.key is :text(key) { key[..] } else { "" })
  :dict(entries)
}
