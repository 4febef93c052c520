// The classes on one side of a pair.
import ./kerning { Glyph }

// A class's name, without the prefix that says which side it's on.
pub type ClassName = Text

pub type Classes {
  pub readonly members: Map<ClassName, List<Glyph>>,
  pub readonly class_of: Map<Glyph, ClassName>,
}
  // The two maps say the same thing.
  claim every glyph, class in @class_of { @members.has(class) and @members[class].has(glyph) }
  claim every class, glyphs in @members {
    every glyph in glyphs { @class_of.get(glyph) == class }
  }

pub fn Classes.new() -> Classes { Classes { members: Map(), class_of: Map() } }

// Adds a class with no glyphs, unless there's one of that name.
pub fn Classes.declare(edit self, class: ClassName) {
  if not @members.has(class) { @members[class] = [] }
}

// Puts the glyph in the class, unless it already has one. Returns whether it did.
pub fn Classes.add(edit self, glyph: Glyph, class: ClassName) -> Bool {
  if @class_of.has(glyph) { return false }
  @class_of[glyph] = class
  @members.get_or_insert(class, []).push(glyph)
  true
}

// Each of the other's classes is here too, with all its glyphs.
pub spec fn Classes.includes(self, other: Classes) -> Bool {
  (every class, _ in other.members { @members.has(class) })
    and every glyph, class in other.class_of { @class_of.get(glyph) == class }
}

// The classes that the designer made herself.
pub data GivenClasses { left: Classes = Classes.new(), right: Classes = Classes.new() }

pub proof fn a_glyph_has_at_most_one_class(
  classes: Classes,
  glyph: Glyph,
  first: ClassName,
  second: ClassName,
) {
  require classes.members.has(first) and classes.members[first].has(glyph)
  require classes.members.has(second) and classes.members[second].has(glyph)
  claim first == second
}

test "a glyph stays in the first class that it joins" {
  var classes = Classes.new()
  expect classes.add("A", "A") and classes.add("Aacute", "A")
  expect not classes.add("Aacute", "V") and not classes.add("A", "A")
  expect classes.members.keys() == ["A"] and classes.members["A"] == ["A", "Aacute"]
}
