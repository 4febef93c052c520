import ./class_table { Rule, Term }
import ./classes { Classes }
import ./helpers { classes_of, kerning_of, pair_at }
import ./kerning { Pair }

fn accepts(
  lines: [Str],
  lefts: [Str],
  rights: [Str],
  proposed: [(Term, Term)],
  given: GivenClasses = GivenClasses {},
) -> Bool {
  kerning = kerning_of(lines)
  entries =
    Map<Rule, Spacing>.of(proposed, ((left, right)) => (Rule { left, right }, Spacing.whole(-80)))
  every_new_class_shortens(
    kerning,
    ClassTable.of(kerning, classes_of(lefts), classes_of(rights), entries),
    given,
  )
}

test "a class that saves one entry is accepted, and so is a table with no classes" {
  expect accepts(["A Aacute / V / -80"], ["A Aacute"], [], [(:class("A"), :glyph("V"))])
  expect accepts(["A / V W / -80"], [], ["V W"], [(:glyph("A"), :class("V"))])
  expect accepts(["A / V W / -80"], [], [], [])
}

test "a class that's unused, has one glyph or breaks even is refused, even beside a good one" {
  lines: List<Str> = ["A Aacute / V W Y / -80", "L / T / -80", "F / T / -70"]
  good = [Term.glyph("V"), :glyph("W"), :glyph("Y")].map(right => (Term.class("A"), right))
  expect accepts(lines, ["A Aacute"], [], good)
  expect not accepts(lines, ["A Aacute", "H I"], [], good)
  expect not accepts(lines, ["A Aacute"], ["H I"], good)
  expect not accepts(lines, ["A Aacute", each("L", "L F")], [], good + [(:class("L"), :glyph("T"))])
}

test "only a class that the designer gave, on that side, needn't save anything" {
  lines: List<Str> = ["A Aacute / V / -80"]
  good = [(Term.class("A"), Term.glyph("V"))]
  given = GivenClasses { left: classes_of(["H I"]) }
  expect accepts(lines, ["H I"], [], [], given)
  expect accepts(lines, ["A Aacute", "H I"], [], good, given)
  expect not accepts(lines, ["A Aacute", "H I"], [], [], given)
  expect not accepts(lines, ["A Aacute", "H I"], ["H I"], good, given)
}

test "two classes that save the same entry are refused" {
  lines: List<Str> = ["A Aacute / V W / -80", "Aacute / W / 0"]
  expect not accepts(lines, ["A Aacute"], ["V W"], [(:class("A"), :class("V"))])
}

test "a table with classes is refused if it's no shorter than the pairs" {
  lines: List<Str> = ["A Aacute / V W / -80"]
  both = (Term.class("A"), Term.class("V"))
  useless = ["B", "C", "D"].map(glyph => (Term.glyph(glyph), Term.glyph(glyph)))
  expect accepts(lines, ["A Aacute"], ["V W"], [both])
  expect not accepts(lines, ["A Aacute"], ["V W"], useless + [both])
}

// Any kerning of three glyphs, with any classes, and with entries that may be good or bad.
type Number = Int where 0 <= it < 3
type Membership = [Number; 3]  // Each glyph is in class 1 or 2, or has 0 for none.

data SmallFont {
  units: [Number; 9],
  left: Membership,
  right: Membership,
  // two glyphs, and whether each stands for its class
  proposed: List<(Number, Bool, Number, Bool)>,
}

fn classes_without(membership: Membership, left_out: Int) -> Classes {
  var classes = Classes.new()
  for glyph, class in membership {
    if class != 0 and class != left_out { _ = classes.add("g{glyph}", "c{class}") }
  }

  classes
}

fn term_for(membership: Membership, glyph: Number, as_class: Bool) -> Term {
  if as_class and membership[glyph] != 0 {
    :class("c{membership[glyph]}")
  } else {
    :glyph("g{glyph}")
  }
}

fn SmallFont.kerning(self) -> Kerning {
  var pairs = Map<Pair, Spacing>()
  for at, units in @units { pairs[pair_at(at / 3, at % 3)] = :whole(units) }
  Kerning { pairs }
}

fn SmallFont.built(self) -> ClassTable {
  var entries = Map<Rule, Spacing>()
  for (left, left_as_class, right, right_as_class) in @proposed {
    rule = Rule {
      left: term_for(@left, left, left_as_class),
      right: term_for(@right, right, right_as_class),
    }

    entries[rule] = :whole(@units[left * 3 + right])
  }

  ClassTable.of(@kerning(), classes_without(@left, 0), classes_without(@right, 0), entries)
}

fn SmallFont.mirrored(self) -> SmallFont {
  var units = @units
  for at in 0..9 { units[at] = @units[at % 3 * 3 + at / 3] }
  proposed = @proposed.map(((left, first, right, second)) => (right, second, left, first))
  SmallFont { units, left: @right, right: @left, proposed }
}

// Builds a table for every choice of entries between the class's glyphs and the right classes.
fn SmallFont.shortest_without(self, class: Int) -> Int {
  built = @built()
  glyphs = built.left.members["c{class}"].map(glyph => Term.glyph(glyph))
  kept =
    built.entries.filter((rule, _) => rule.left != :class("c{class}") and not glyphs.has(rule.left))
  choices = glyphs.flat_map(left => built.right.members.map((right, _) => Rule {
    left,
    right: :class(right),
  }))

  var shortest = Int.max_value()
  for code in 0..3.pow(choices.size) {
    var entries = copy kept
    for at, rule in choices {
      units = code / 3.pow(at) % 3
      if units != 0 { entries[rule] = :whole(units) }
    }

    rival = ClassTable.of(@kerning(), classes_without(@left, class), built.right, entries)
    shortest = min(shortest, rival.entries.size)
  }

  shortest
}

test "a class saves what a search of all the tables without it finds" (font: SmallFont) {
  built = font.built()
  saved = savings(font.kerning(), built, :left)
  expect saved.size == built.left.members.size
  for class in 1..=2 {
    if font.left.has(class) {
      expect saved["c{class}"] == font.shortest_without(class) - built.entries.size
    }
  }
}

test "a right class saves what its mirror image does" (font: SmallFont) {
  // A mirror would swap which of two crossing exceptions wins, so these have only whole classes.
  whole = SmallFont {
    ..font,
    proposed: font.proposed.map(((left, _, right, _)) => (left, true, right, true)),
  }

  mirror = whole.mirrored()
  expect savings(whole.kerning(), whole.built(), :right)
    == savings(mirror.kerning(), mirror.built(), :left)
}
