// The groups in the designer's groups.plist, and the kerning classes among them.
must only panic explicitly

import ./classes { ClassName, Classes, GivenClasses }
import ./kerning { Glyph, left_prefix, right_prefix }

// A group just as it's listed, with any glyph that's repeated.
pub data Group { name: Text, glyphs: List<Glyph> }

// A glyph that two groups put in a class on the same side.
pub data Overlap { glyph: Glyph, first: Text, second: Text }

pub data Overlaps { found: List<Overlap> }

// Fails if a glyph is in two classes on one side.
pub fn classes_in(groups: [Group]) -> GivenClasses {
  var found = List<Overlap>()
  left = classes_under(left_prefix, groups, edit found)
  right = classes_under(right_prefix, groups, edit found)
  if not found.is_empty() { fail Overlaps { found } }
  GivenClasses { left, right }
}

fn classes_under(prefix: Str, groups: [Group], edit overlaps: List<Overlap>) -> Classes {
  var classes = Classes.new()
  for group in groups {
    class = group.name.strip_prefix(prefix) else continue
    classes.declare(class)
    for glyph in group.glyphs {
      if not classes.add(glyph, class) and classes.class_of[glyph] != class {
        first = "{prefix}{classes.class_of[glyph]}"
        overlaps.push(Overlap { glyph, first, second: group.name })
      }
    }
  }

  classes
}
