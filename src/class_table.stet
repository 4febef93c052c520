// Kerning with classes and exceptions, and the proof that it spaces every pair as before.
import ./classes { ClassName, Classes }
import ./kerning { Glyph, Kerning, Pair, Spacing, unkerned }

// One side of an entry.
pub type Term = glyph(Glyph) | class(ClassName)

pub data Rule { left: Term, right: Term }

pub type ClassTable {
  pub readonly left: Classes,
  pub readonly right: Classes,
  pub readonly entries: Map<Rule, Spacing>,
}

// Looks a pair up as UFO 3 does: the most specific entry wins, and a pair with none is unkerned.
pub fn ClassTable.spacing(self, pair: Pair) -> Spacing {
  left = Term.glyph(pair.left)
  right = Term.glyph(pair.right)
  left_class = class_or_glyph(@left, pair.left)
  right_class = class_or_glyph(@right, pair.right)

  @entries.get(Rule { left, right })
    else @entries.get(Rule { left, right: right_class })
    else @entries.get(Rule { left: left_class, right })
    else @entries.get(Rule { left: left_class, right: right_class })
    else unkerned
}

pub fn class_or_glyph(classes: Classes, glyph: Glyph) -> Term {
  if classes.class_of.get(glyph) is some(class) { :class(class) } else { :glyph(glyph) }
}

// A table with just these entries, as the designer's own files have.
pub fn ClassTable.as_written(
  take left: Classes,
  take right: Classes,
  take entries: Map<Rule, Spacing>,
) -> ClassTable {
  ClassTable { left, right, entries }
}

// Lists each pair that an entry reaches, even if its spacing is 0.
pub fn ClassTable.flattened(self) -> Kerning {
  claim every pair: Pair { result.spacing(pair) == @spacing(pair) }

  var pairs = Map<Pair, Spacing>()
  for rule, _ in @entries {
    invariant every pair, spacing in pairs { spacing == @spacing(pair) }
    invariant every done, _ in @entries {
      _rest.has(done) or every pair: Pair {
        if @reaches(done, pair) { pairs.has(pair) }
      }
    }

    @list_all(rule, edit pairs)
  }

  Kerning { pairs }
}

// Lists every pair that the rule reaches.
fn ClassTable.list_all(self, rule: Rule, edit pairs: Map<Pair, Spacing>) {
  claim every pair: Pair {
    pairs.get(pair) == if @reaches(rule, pair) { @spacing(pair) } else { (old pairs).get(pair) }
  }

  lefts = glyphs_of(@left, rule.left)
  rights = glyphs_of(@right, rule.right)
  for row, left in lefts {
    invariant every pair: Pair {
      is_done = lefts[..row].has(pair.left) and rights.has(pair.right)
      pairs.get(pair) == if is_done { @spacing(pair) } else { (old pairs).get(pair) }
    }

    for column, right in rights {
      invariant every pair: Pair {
        is_done = (lefts[..row].has(pair.left) and rights.has(pair.right))
          or (pair.left == left and rights[..column].has(pair.right))
        pairs.get(pair) == if is_done { @spacing(pair) } else { (old pairs).get(pair) }
      }

      pairs[Pair { left, right }] = @spacing(Pair { left, right })
    }
  }
}

// Starts from the proposed entries, and adds an exception for each pair that they get wrong. So a
// poor proposal can make the table longer, but can't change any spacing.
pub fn ClassTable.of(
  kerning: Kerning,
  take left: Classes,
  take right: Classes,
  proposed: Map<Rule, Spacing>,
) -> ClassTable {
  claim every pair: Pair { result.spacing(pair) == kerning.spacing(pair) }
  claim identical(result.left, old left) and identical(result.right, old right)

  var built = ClassTable { left, right, entries: proposed }
  spec draft = built

  // An entry can reach pairs that were never kerned, so check all that it reaches.
  for rule, _ in proposed {
    invariant built.has_classes_of(draft)
    invariant every pair: Pair {
      built.spacing(pair) == kerning.spacing(pair) or built.spacing(pair) == draft.spacing(pair)
    }

    invariant every done, _ in proposed {
      _rest.has(done) or every pair: Pair {
        if draft.reaches(done, pair) { built.spacing(pair) == kerning.spacing(pair) }
      }
    }

    built.correct_all(rule, kerning)
  }

  // A pair that no entry reaches is unkerned so far, which is wrong only if she kerned it.
  for pair, _ in kerning.pairs {
    invariant every other: Pair {
      _rest.has(other) or built.spacing(other) == kerning.spacing(other)
    }

    built.correct(pair, kerning)
  }

  built
}

// Corrects every pair that the rule reaches.
fn ClassTable.correct_all(edit self, rule: Rule, kerning: Kerning) {
  claim @has_classes_of(old self)
  claim every pair: Pair {
    @spacing(pair) == kerning.spacing(pair)
      or (not @reaches(rule, pair) and @spacing(pair) == (old self).spacing(pair))
  }

  lefts = glyphs_of(@left, rule.left)
  rights = glyphs_of(@right, rule.right)
  for row, left in lefts {
    invariant every pair: Pair {
      is_done = lefts[..row].has(pair.left) and rights.has(pair.right)
      @spacing(pair) == if is_done { kerning.spacing(pair) } else { (old self).spacing(pair) }
    }

    @correct_row(left, rights, kerning)
  }
}

fn ClassTable.correct_row(edit self, left: Glyph, rights: [Glyph], kerning: Kerning) {
  claim @has_classes_of(old self)
  claim every pair: Pair {
    is_done = pair.left == left and rights.has(pair.right)
    @spacing(pair) == if is_done { kerning.spacing(pair) } else { (old self).spacing(pair) }
  }

  for right in rights { @correct(Pair { left, right }, kerning) }
}

fn ClassTable.correct(edit self, pair: Pair, kerning: Kerning) {
  claim @has_classes_of(old self)
  claim every other: Pair {
    @spacing(other) == if other == pair { kerning.spacing(pair) } else { (old self).spacing(other) }
  }

  wanted = kerning.spacing(pair)
  if @spacing(pair) != wanted {
    @entries[Rule { left: :glyph(pair.left), right: :glyph(pair.right) }] = wanted
  }
}

fn glyphs_of(classes: Classes, term: Term) -> List<Glyph> {
  claim every glyph: Glyph { result.has(glyph) == term_covers(classes, term, glyph) }

  match term {
    :glyph(glyph) => [glyph]
    :class(class) => classes.members.get(class) else []
  }
}

spec fn term_covers(classes: Classes, term: Term, glyph: Glyph) -> Bool {
  match term {
    :glyph(named) => named == glyph
    :class(class) => classes.class_of.get(glyph) == class
  }
}

spec fn ClassTable.reaches(self, rule: Rule, pair: Pair) -> Bool {
  term_covers(@left, rule.left, pair.left) and term_covers(@right, rule.right, pair.right)
}

spec fn ClassTable.has_classes_of(self, other: ClassTable) -> Bool {
  identical(@left, other.left) and identical(@right, other.right)
}
