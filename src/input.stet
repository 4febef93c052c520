// Checks the shape and values of what plistlib read, and turns it into glyphs, groups and kerning.
must only panic explicitly

import ./groups { Group, are_listed_as }
import ./kerning { Glyph, Spacing, is_class_key, left_prefix, right_prefix }
import ./plists { Entry, Value }
import ./ufo

// Everything that's wrong with one file.
pub data Invalid { problems: List<Text> }

// Each names a glyph, or a class on its own side.
pub data Keys { left: Text, right: Text }

pub data KerningFile {
  entries: Map<Keys, Spacing>,
  lefts: Set<Text>,  // This includes a left key that's listed with no entries.
}

pub spec fn KerningFile.has_entries_of(self, value: Value) -> Bool {
  every keys: Keys {
    @entries.get(keys) == ufo.number_at(ufo.entries(value), keys.left, keys.right)
  }
}

pub spec fn KerningFile.names(self, name: Str) -> Bool {
  @lefts.has(name) or any keys, _ in @entries { keys.left == name or keys.right == name }
}

// Reads an array of names, or a dictionary from names to file names, like a UFO's contents.plist.
pub fn glyph_list(value: Value) -> Set<Glyph> {
  claim succeeds == ufo.is_glyph_list(value)

  // The result has the names that the file has, and no others.
  claim if succeeds {
    every name: Glyph { result.has(name) == ufo.has_glyph(value, name) }
  }

  var checker = Checker {}, glyphs = Set<Glyph>()
  match value {
    :array(names) => for at, name in names {
      invariant checker.problems.is_empty() == every item in names[..at] { ufo.is_name(item) }
      invariant if checker.problems.is_empty() {
        every glyph: Glyph {
          glyphs.has(glyph) == any item in names[..at] { ufo.is_text(item, glyph) }
        }
      }

      if checker.glyph(name, "item {at + 1}") is some(glyph) { glyphs.add(glyph) }
    }
    :dict(entries) => for at, entry in entries {
      invariant checker.problems.is_empty()
        == every done in entries[..at] { ufo.is_name(done.key) and done.value is :text(_) }
      invariant if checker.problems.is_empty() {
        every glyph: Glyph {
          glyphs.has(glyph) == any done in entries[..at] { ufo.is_text(done.key, glyph) }
        }
      }

      glyph = checker.glyph(entry.key, "key {at + 1}") else continue
      if entry.value is not :text(_) { checker.mismatch(glyph, "a file name", entry.value) }
      glyphs.add(glyph)
    }
    else => checker.mismatch("top level", "an array of glyph names", value)
  }

  checker.finish()
  glyphs
}

// Reads a dictionary from names to arrays of glyph names.
pub fn group_list(value: Value) -> List<Group> {
  claim succeeds == ufo.is_groups(value)
  claim if succeeds { are_listed_as(result, ufo.entries(value)) }

  var checker = Checker {}, names = Set<Text>(), groups = List<Group>()
  listed = checker.entries(value, "top level")
  for at, entry in listed {
    invariant checker.problems.is_empty() == (value is :dict(_) and ufo.are_groups(listed[..at]))
    invariant if checker.problems.is_empty() {
      are_listed_as(groups, listed[..at]) and every name: Text {
        names.has(name) == (ufo.lookup(listed[..at], name) is not none)
      }
    }

    :text(name) = entry.key else {
      checker.mismatch("key {at + 1}", "a group's name", entry.key)
      continue
    }

    if not checker.is_new(name, edit names, "key {at + 1}") { continue }
    groups.push(Group { name, glyphs: checker.members(entry.value, name) })
  }

  checker.finish()
  groups
}

fn Checker.members(edit self, value: Value, group: Str) -> List<Glyph> {
  claim @problems.is_empty() == ((old @problems).is_empty() and ufo.are_names(value))
  claim if @problems.is_empty() { ufo.lists(value, result) }

  :array(items) = value else {
    @mismatch(group, "an array of glyph names", value)
    return []
  }

  var glyphs = List<Glyph>()
  for at, item in items {
    if @glyph(item, "{group}, item {at + 1}") is some(glyph) { glyphs.push(glyph) }
  }

  glyphs
}

// Reads a dictionary from left keys to dictionaries from right keys to numbers.
pub fn kerning_file(value: Value) -> KerningFile {
  claim succeeds == ufo.is_kerning(value)

  // No entry is lost, changed or made up.
  claim if succeeds { result.has_entries_of(value) }

  claim if succeeds {
    every name: Text { result.names(name) == ufo.names(ufo.entries(value), name) }
  }

  var checker = Checker {}, lefts = Set<Text>(), entries = Map<Keys, Spacing>()
  rows = checker.entries(value, "top level")
  for at, row in rows {
    invariant checker.problems.is_empty() == (value is :dict(_) and ufo.are_rows(rows[..at]))
    invariant if checker.problems.is_empty() {
      every left: Text {
        lefts.has(left) == (ufo.lookup(rows[..at], left) is not none)
      }
    }

    invariant if checker.problems.is_empty() {
      every keys: Keys {
        entries.get(keys) == ufo.number_at(rows[..at], keys.left, keys.right)
      }
    }

    left = checker.new_key(row.key, left_prefix, edit lefts, "key {at + 1}") else continue
    cells = checker.entries(row.value, left)
    checker.add_row(left, cells, edit entries)
  }

  checker.finish()
  file = KerningFile { entries, lefts }
  prove every name: Text { file.names(name) == ufo.names(rows, name) } by {
    same_names(file, rows, name)
  }

  file
}

proof fn same_names(file: KerningFile, rows: [Entry], name: Str) {
  require ufo.are_rows(rows)
  require every left: Text { file.lefts.has(left) == (ufo.lookup(rows, left) is not none) }
  require every keys: Keys {
    file.entries.get(keys) == ufo.number_at(rows, keys.left, keys.right)
  }

  claim file.names(name) == ufo.names(rows, name)

  prove every at, row in rows {
    if row.key is :text(left) and ufo.lookup(ufo.entries(row.value), name) is not none {
      file.entries.has(Keys { left, right: name })
    }
  } by {
    if row.key is :text(left) {
      prove every later in at + 1..rows.size { not ufo.is_text(rows[later].key, left) }
    }
  }
}

fn Checker.add_row(edit self, left: Str, cells: [Entry], edit entries: Map<Keys, Spacing>) {
  claim @problems.is_empty() == ((old @problems).is_empty() and ufo.are_cells(cells))
  claim if @problems.is_empty() {
    every keys: Keys {
      entries.get(keys)
        == if keys.left == left {
          ufo.number_in(cells, keys.right) else (old entries).get(keys)
        } else {
          (old entries).get(keys)
        }
    }
  }

  var rights = Set<Text>()
  for at, cell in cells {
    invariant @problems.is_empty() == ((old @problems).is_empty() and ufo.are_cells(cells[..at]))
    invariant if @problems.is_empty() {
      every right: Text {
        rights.has(right) == (ufo.lookup(cells[..at], right) is not none)
      }
    }

    invariant if @problems.is_empty() {
      every keys: Keys {
        entries.get(keys)
          == if keys.left == left {
            ufo.number_in(cells[..at], keys.right) else (old entries).get(keys)
          } else {
            (old entries).get(keys)
          }
      }
    }

    right = @new_key(cell.key, right_prefix, edit rights, "{left}, key {at + 1}") else continue
    spacing = @spacing(cell.value, "{left} {right}") else continue
    entries[Keys { left, right }] = spacing
  }
}

// Collects problems, so that the designer sees them all in one run. A method that finds one returns
// nothing to work with, and `finish` then fails.
type Checker { problems: List<Text> = [] }

fn Checker.finish(self) {
  if not @problems.is_empty() { fail Invalid { problems: @problems } }
}

fn Checker.refuse(edit self, place: Str, problem: Str) { @problems.push("{place}: {problem}") }

fn Checker.mismatch(edit self, place: Str, expected: Str, found: Value) {
  @refuse(place, "expected {expected}, but found {kind_of(found)}")
}

fn Checker.entries(edit self, value: Value, place: Str) -> List<Entry> {
  if value is :dict(entries) { return entries }
  @mismatch(place, "a dictionary", value)
  []
}

fn Checker.glyph(edit self, value: Value, place: Str) -> Glyph? {
  :text(name) = value else {
    @mismatch(place, "a glyph name", value)
    return none
  }

  problem = name_problem(name) else return name
  @refuse(place, problem)
  none
}

// Reads the name of a glyph, or of a class on the prefix's side.
fn Checker.key(edit self, value: Value, prefix: Str, place: Str) -> Text? {
  if value is :text(key) and is_class_key(key) {
    if key.starts_with(prefix) { return key }
    @refuse(place, "{key} is a class for the other side of a pair")
    return none
  }

  try @glyph(value, place)
}

// Reads a key that mustn't be among those already seen, and adds it to them.
fn Checker.new_key(
  edit self,
  value: Value,
  prefix: Str,
  edit seen: Set<Text>,
  place: Str,
) -> Text? {
  key = try @key(value, prefix, place)
  if @is_new(key, edit seen, place) { key } else { none }
}

fn Checker.is_new(edit self, name: Str, edit seen: Set<Text>, place: Str) -> Bool {
  if seen.has(name) {
    @refuse(place, "{name} is listed more than once")
    return false
  }

  seen.add(name)
  true
}

fn Checker.spacing(edit self, value: Value, place: Str) -> Spacing? {
  match value {
    :integer(units) => return :whole(units)
    :real(number) if Spacing.of_float(number) is some(spacing) => return spacing
    :real(number) => @refuse(place, "{number} isn't a finite number")
    else => @mismatch(place, "a number", value)
  }

  none
}

fn name_problem(name: Str) -> Text? {
  claim (result is none) == ufo.is_glyph_name(name)

  if name.is_empty() { return "a glyph name can't be empty" }
  if name.char_list().any(c => Int(c) is 0..=0x1f | 0x7f..=0x9f) {
    return "a glyph name can't hold a control character"
  }

  if is_class_key(name) {
    return "{name} names a class, and only separate glyphs are read"
  }

  none
}

fn kind_of(value: Value) -> Str {
  match value {
    :text(_) => "a string"
    :integer(_) | :real(_) => "a number"
    :array(_) => "an array"
    :dict(_) => "a dictionary"
    :other(description) => description
  }
}
