// The groups in the designer's groups.plist, and the kerning classes among them.
must only panic explicitly

import ./class_keys { is_key_for, lists_classes }
import ./classes { ClassName, Classes, GivenClasses }
import ./kerning { Glyph, left_prefix, right_prefix }
import ./plists { Entry, Value }
import ./ufo

// A group just as it's listed, with any glyph that's repeated.
pub data Group { name: Text, glyphs: List<Glyph> }

pub spec fn Group.is_listed_as(self, entry: Entry) -> Bool {
  ufo.is_text(entry.key, @name) and ufo.lists(entry.value, @glyphs)
}

// The groups are all those of a groups.plist, and nothing else.
pub spec fn are_listed_as(groups: [Group], listed: [Entry]) -> Bool {
  groups.size == listed.size and every at, group in groups { group.is_listed_as(listed[at]) }
}

// A glyph that two groups put in a class on the same side.
pub data Overlap { glyph: Glyph, first: Text, second: Text }

pub data Overlaps { found: List<Overlap> }

// Fails if a glyph is in two classes on one side.
pub fn classes_in(groups: [Group]) -> GivenClasses {
  claim if succeeds { are_all_among(groups, result.left, result.right) }
  claim if succeeds { account_for_all(groups, result) }
  claim if succeeds {
    every file: Value {
      if are_listed_as(groups, ufo.entries(file)) {
        lists_classes(ufo.entries(file), result.left, left_prefix)
          and lists_classes(ufo.entries(file), result.right, right_prefix)
      }
    }
  }

  var found = List<Overlap>()
  left = classes_under(left_prefix, groups, edit found)
  right = classes_under(right_prefix, groups, edit found)
  if not found.is_empty() { fail Overlaps { found } }
  prove every file: Value {
    if are_listed_as(groups, ufo.entries(file)) {
      lists_classes(ufo.entries(file), left, left_prefix)
        and lists_classes(ufo.entries(file), right, right_prefix)
    }
  } by {
    same_classes(groups, ufo.entries(file), left, left_prefix)

    // The right side holds for the same reason.
    same_classes(groups, ufo.entries(file), right, right_prefix)
  }

  GivenClasses { left, right }
}

// Each group that's a class is among those on its side, under its own name and with all its glyphs.
pub spec fn are_all_among(groups: [Group], left: Classes, right: Classes) -> Bool {
  are_among(groups, left, left_prefix) and are_among(groups, right, right_prefix)
}

spec fn are_among(groups: [Group], classes: Classes, prefix: Str) -> Bool {
  every group in groups {
    if group.name.strip_prefix(prefix) is some(class) {
      classes.members.has(class)
        and every glyph in group.glyphs { classes.class_of.get(glyph) == class }
    }
  }
}

// There's only a class if a group on that side has its name, and a glyph only has one if such a
// group lists it.
pub spec fn account_for_all(groups: [Group], given: GivenClasses) -> Bool {
  account_for(groups, given.left, left_prefix) and account_for(groups, given.right, right_prefix)
}

spec fn account_for(groups: [Group], classes: Classes, prefix: Str) -> Bool {
  (every class, _ in classes.members {
    any group in groups { is_key_for(group.name, :class(class), prefix) }
  })
    and every glyph, _ in classes.class_of {
      any group in groups { group.name.starts_with(prefix) and group.glyphs.has(glyph) }
    }
}

proof fn same_classes(groups: [Group], listed: [Entry], classes: Classes, prefix: Str) {
  require prefix == left_prefix or prefix == right_prefix
  require are_listed_as(groups, listed)
  require are_among(groups, classes, prefix) and account_for(groups, classes, prefix)
  claim lists_classes(listed, classes, prefix)
}

fn classes_under(prefix: Str, groups: [Group], edit overlaps: List<Overlap>) -> Classes {
  claim if overlaps.is_empty() {
    (old overlaps).is_empty()
      and are_among(groups, result, prefix)
      and account_for(groups, result, prefix)
  }

  var classes = Classes.new()
  for at, group in groups {
    invariant if overlaps.is_empty() {
      (old overlaps).is_empty() and are_among(groups[..at], classes, prefix)
    }

    class = group.name.strip_prefix(prefix) else continue
    classes.declare(class)
    spec before = classes
    spec had_none = overlaps.is_empty()
    for done, glyph in group.glyphs {
      invariant classes.includes(before)
      invariant every name, _ in classes.members { before.members.has(name) }
      invariant every member, _ in classes.class_of {
        before.class_of.has(member) or group.glyphs.has(member)
      }

      invariant if overlaps.is_empty() {
        had_none and every member in group.glyphs[..done] { classes.class_of.get(member) == class }
      }

      if not classes.add(glyph, class) and classes.class_of[glyph] != class {
        first = "{prefix}{classes.class_of[glyph]}"
        overlaps.push(Overlap { glyph, first, second: group.name })
      }
    }
  }

  classes
}
