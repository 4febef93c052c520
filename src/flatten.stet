// Works out the spacing that the designer's kerning and classes give each separate pair.
import ./class_table { ClassTable, Rule, Term }
import ./classes { GivenClasses }
import ./input { KerningFile }
import ./kerning { Kerning, Spacing, left_prefix, right_prefix }

pub fn flatten(file: KerningFile, given: GivenClasses) -> Kerning {
  ClassTable.as_written(given.left, given.right, rules_in(file)).flattened()
}

fn rules_in(file: KerningFile) -> Map<Rule, Spacing> {
  var rules = Map<Rule, Spacing>()
  for keys, spacing in file.entries {
    rule = Rule {
      left: term_for(keys.left, left_prefix),
      right: term_for(keys.right, right_prefix),
    }

    rules[rule] = spacing
  }

  rules
}

fn term_for(key: Str, prefix: Str) -> Term {
  if key.strip_prefix(prefix) is some(class) { :class(class) } else { :glyph(key) }
}
