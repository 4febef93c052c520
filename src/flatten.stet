// Works out the spacing that the designer's kerning and classes give each separate pair.
import ./class_keys { is_key_for, lists_classes }
import ./class_table { ClassTable, Rule, Term }
import ./classes { GivenClasses }
import ./input { KerningFile, Keys }
import ./kerning { Kerning, Pair, Spacing, left_prefix, right_prefix }
import ./plists { Value }
import ./ufo

pub fn flatten(file: KerningFile, given: GivenClasses) -> Kerning {
  claim every groups: Value, kerning: Value {
    if lists_classes(ufo.entries(groups), given.left, left_prefix)
        and lists_classes(ufo.entries(groups), given.right, right_prefix)
        and file.has_entries_of(kerning) {
      every pair: Pair { result.spacing(pair) == ufo.spacing(groups, kerning, pair) }
    }
  }

  ClassTable.as_written(given.left, given.right, rules_in(file)).flattened()
}

fn rules_in(file: KerningFile) -> Map<Rule, Spacing> {
  claim every rule: Rule, keys: Keys {
    if are_keys_for(keys, rule) { result.get(rule) == file.entries.get(keys) }
  }

  var rules = Map<Rule, Spacing>()
  for keys, spacing in file.entries {
    invariant every other: Rule, named: Keys {
      if are_keys_for(named, other) {
        rules.get(other) == if _rest.has(named) { none } else { file.entries.get(named) }
      }
    }

    rule = Rule {
      left: term_for(keys.left, left_prefix),
      right: term_for(keys.right, right_prefix),
    }

    rules[rule] = spacing
  }

  rules
}

spec fn are_keys_for(keys: Keys, rule: Rule) -> Bool {
  is_key_for(keys.left, rule.left, left_prefix) and is_key_for(keys.right, rule.right, right_prefix)
}

fn term_for(key: Str, prefix: Str) -> Term {
  claim is_key_for(key, result, prefix)

  if key.strip_prefix(prefix) is some(class) { :class(class) } else { :glyph(key) }
}
