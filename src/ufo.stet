// What the property lists of a UFO 3 font mean. Only claims use these definitions, which share no
// code with the program apart from Spacing.of_float, and that has a claim of its own.
import ./kerning { Glyph, Pair, Spacing }
import ./plists { Entry, Value }

pub spec fn entries(value: Value) -> [Entry] {
  if value is :dict(listed) { listed } else { [] }
}

pub spec fn is_text(value: Value, text: Str) -> Bool { value is :text(held) and held == text }

// Looks up a key in a dictionary. If it's repeated the last one wins, as it does in plistlib.
pub spec fn lookup(listed: [Entry], key: Str) -> Value? {
  claim (result is none) == every entry in listed { not is_text(entry.key, key) }
  claim if result is some(found) {
    any entry in listed { is_text(entry.key, key) and identical(entry.value, found) }
  }

  last = listed.last() else return none
  if is_text(last.key, key) { last.value } else { lookup(listed[..listed.size - 1], key) }
}

pub spec fn number(value: Value) -> Spacing? {
  match value {
    :integer(units) => :whole(units)
    :real(real) => Spacing.of_float(real)
    else => none
  }
}

pub spec fn number_in(cells: [Entry], right: Str) -> Spacing? {
  found = lookup(cells, right) else return none
  number(found)
}

// The number that a kerning file's rows have under these two keys.
pub spec fn number_at(rows: [Entry], left: Str, right: Str) -> Spacing? {
  row = lookup(rows, left) else return none
  number_in(entries(row), right)
}

// Whether this entry of groups.plist is a class on the prefix's side, and has the glyph.
pub spec fn is_member(group: Entry, prefix: Str, glyph: Str) -> Bool {
  group.key is :text(key)
    and key.starts_with(prefix)
    and group.value is :array(members)
    and any member in members { is_text(member, glyph) }
}

// The key of the glyph's class, or its own name if it has none.
pub spec fn class_key(groups: Value, prefix: Str, glyph: Str) -> Str {
  group = entries(groups).first_where(each => is_member(each, prefix, glyph)) else return glyph
  if group.key is :text(key) { key } else { glyph }
}

// A pair's spacing in a font that has these files. The most specific entry wins.
pub spec fn spacing(groups: Value, kerning: Value, pair: Pair) -> Spacing {
  rows = entries(kerning)
  left_class = class_key(groups, "public.kern1.", pair.left)
  right_class = class_key(groups, "public.kern2.", pair.right)

  number_at(rows, pair.left, pair.right)
    else number_at(rows, pair.left, right_class)
    else number_at(rows, left_class, pair.right)
    else number_at(rows, left_class, right_class)
    else :whole(0)
}

pub spec fn has_one_class_at_most(groups: Value, prefix: Str, glyph: Str) -> Bool {
  every group in entries(groups) {
    if is_member(group, prefix, glyph) { is_text(group.key, class_key(groups, prefix, glyph)) }
  }
}

// Whether a kerning file uses this name, on either side.
pub spec fn names(rows: [Entry], name: Str) -> Bool {
  any row in rows {
    is_text(row.key, name) or lookup(entries(row.value), name) is not none
  }
}

// Whether a glyph list has this name. It's an array of names, or a dictionary with them as its
// keys.
pub spec fn has_glyph(glyph_list: Value, name: Str) -> Bool {
  match glyph_list {
    :array(items) => any item in items { is_text(item, name) }
    :dict(listed) => any entry in listed { is_text(entry.key, name) }
    else => false
  }
}

// Each glyph that a group lists is in the glyph list.
pub spec fn has_every_member(glyph_list: Value, groups: Value) -> Bool {
  every group in entries(groups) {
    group.value is :array(members)
      and every member in members { member is :text(name) and has_glyph(glyph_list, name) }
  }
}

// Each name in the kerning is a glyph in the list or a class in the groups.
pub spec fn has_every_name(glyph_list: Value, groups: Value, kerning: Value) -> Bool {
  every name: Text {
    if names(entries(kerning), name) {
      has_glyph(glyph_list, name)
        or (is_class_name(name) and lookup(entries(groups), name) is not none)
    }
  }
}

pub spec fn is_class_name(name: Str) -> Bool {
  name.starts_with("public.kern1.") or name.starts_with("public.kern2.")
}

pub spec fn is_class(group: Entry) -> Bool { group.key is :text(name) and is_class_name(name) }

pub spec fn is_glyph_name(name: Str) -> Bool {
  not name.is_empty()
    and not is_class_name(name)
    and every c in name.chars { Int(c) >= 0x20 and not (0x7f <= Int(c) <= 0x9f) }
}

pub spec fn is_name(value: Value) -> Bool { value is :text(name) and is_glyph_name(name) }

pub spec fn is_glyph_list(value: Value) -> Bool {
  match value {
    :array(items) => every item in items { is_name(item) }
    :dict(listed) => every entry in listed { is_name(entry.key) and entry.value is :text(_) }
    else => false
  }
}

// Groups that each have a name of their own, and an array of glyph names.
pub spec fn is_groups(value: Value) -> Bool { value is :dict(listed) and are_groups(listed) }

pub spec fn are_groups(listed: [Entry]) -> Bool {
  every at, entry in listed {
    entry.key is :text(name) and lookup(listed[..at], name) is none and are_names(entry.value)
  }
}

pub spec fn are_names(value: Value) -> Bool {
  value is :array(items) and every item in items { is_name(item) }
}

// Whether this is an array of just these glyphs, in this order.
pub spec fn lists(value: Value, glyphs: [Glyph]) -> Bool {
  value is :array(items)
    and items.size == glyphs.size
    and every at, item in items { is_text(item, glyphs[at]) }
}

// Kerning that has one finite number for each entry, and each class on its own side.
pub spec fn is_kerning(value: Value) -> Bool { value is :dict(rows) and are_rows(rows) }

pub spec fn are_rows(rows: [Entry]) -> Bool {
  every at, row in rows {
    is_new_key(rows[..at], row.key, "public.kern1.")
      and row.value is :dict(cells)
      and are_cells(cells)
  }
}

pub spec fn are_cells(cells: [Entry]) -> Bool {
  every at, cell in cells {
    is_new_key(cells[..at], cell.key, "public.kern2.") and number(cell.value) is not none
  }
}

pub spec fn is_new_key(earlier: [Entry], key: Value, prefix: Str) -> Bool {
  key is :text(name)
    and (is_glyph_name(name) or name.starts_with(prefix))
    and lookup(earlier, name) is none
}

// `==` doesn't tell 0.0 from -0.0, so it takes a proof that equal values mean the same.
pub proof fn equal_kerning_is_alike(first: Value, second: Value, left: Str, right: Str) {
  require first == second
  claim number_at(entries(first), left, right) == number_at(entries(second), left, right)

  equal_lookups(entries(first), entries(second), left)
  if (lookup(entries(first), left), lookup(entries(second), left)) is (some(row), some(other_row)) {
    equal_lookups(entries(row), entries(other_row), right)
    if (lookup(entries(row), right), lookup(entries(other_row), right))
        is (some(found), some(other)) {
      equal_numbers(found, other)
    }
  }
}

proof fn equal_numbers(first: Value, second: Value) {
  require first == second
  claim number(first) == number(second)
}

proof fn equal_lookups(first: [Entry], second: [Entry], key: Str) {
  require first == second
  claim lookup(first, key) == lookup(second, key)

  if first.size > 0 {
    equal_lookups(first[..first.size - 1], second[..second.size - 1], key)
  }
}

pub proof fn equal_groups_are_alike(first: Value, second: Value, prefix: Str, glyph: Str) {
  require first == second
  claim class_key(first, prefix, glyph) == class_key(second, prefix, glyph)
  claim has_one_class_at_most(first, prefix, glyph) == has_one_class_at_most(second, prefix, glyph)

  prove every at, group in entries(first) {
    is_member(group, prefix, glyph) == is_member(entries(second)[at], prefix, glyph)
  }
}
