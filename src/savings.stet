// Checks that each new class of a finished table shortens it. This shares no code with the search,
// so that a mistake in how the search measures a table can't be made here too.
import ./class_table { ClassTable }
import ./classes { ClassName, GivenClasses }
import ./kerning { Glyph, Kerning, Spacing, unkerned }

type Position = left | right

// Whether the table would be longer without any one of the classes that the designer didn't give,
// and also with no classes at all.
pub fn every_new_class_shortens(
  kerning: Kerning,
  condensed: ClassTable,
  given: GivenClasses,
) -> Bool {
  if condensed.left.members.all((class, _) => given.left.members.has(class))
      and condensed.right.members.all((class, _) => given.right.members.has(class)) {
    return true
  }

  condensed.entries.size < kerning.pairs.count((_, spacing) => spacing != unkerned)
    and Position.all.all(position => {
      exempt = if position == :left { given.left } else { given.right }
      savings(kerning, condensed, position)
        .all((class, saved) => saved > 0 or exempt.members.has(class))
    })
}

// For each class on one side, returns how much longer the table would be if that class were broken
// up, and its glyphs' pairs were written in the shortest way. The other classes stay as they are.
fn savings(kerning: Kerning, condensed: ClassTable, position: Position) -> Map<ClassName, Int> {
  own = if position == :left { condensed.left } else { condensed.right }
  others = if position == :left { condensed.right } else { condensed.left }
  var saved = Map<ClassName, Int>.of(own.members.keys(), class => (class, 0))

  // How often each glyph has each spacing against each class on the other side.
  var lines = Map<(Glyph, ClassName), Map<Spacing, Int>>()
  for pair, spacing in kerning.pairs {
    if spacing == unkerned { continue }
    glyph = if position == :left { pair.left } else { pair.right }
    other = if position == :left { pair.right } else { pair.left }
    class = own.class_of.get(glyph) else continue
    match others.class_of.get(other) {
      some(other_class) => lines.get_or_insert((glyph, other_class), Map()).increment(spacing)
      none => saved[class] += 1
    }
  }

  for (glyph, other_class), counts in lines {
    saved[own.class_of[glyph]] += shortest_line(counts.values(), others.members[other_class].size)
  }

  for rule, _ in condensed.entries {
    match if position == :left { rule.left } else { rule.right } {
      :class(class) => saved[class] -= 1
      :glyph(glyph) => if own.class_of.get(glyph) is some(class) { saved[class] -= 1 }
    }
  }

  saved
}

// A glyph against a class takes an entry for each kerned pair, or else one for the whole class and
// an exception for each pair that differs from it.
fn shortest_line(counts: [Int], class_size: Int) -> Int {
  commonest = counts.max() else panic("a line has a kerned pair")
  min(counts.sum(), 1 + class_size - commonest)
}
