// Short ways to write property lists and kerning in tests.
import ./kerning { Kerning, Pair, Spacing }
import ./plists { Entry, Value }

pub fn dict(entries: [(Str, Value)]) -> Value {
  :dict(entries.map(((key, value)) => Entry { key: :text(key), value }))
}

pub fn names(text: Str) -> Value { :array(text.words().map(name => Value.text(name))) }

// Reads lines such as "A Aacute / V W / -80", which kerns four pairs. A later line wins.
pub fn kerning_of(lines: [Str]) -> Kerning {
  var pairs = Map<Pair, Spacing>()
  for line in lines {
    [lefts, rights, amount] = line.split('/').list() else panic("a line has three parts")
    units = amount.trim().to_int() else panic("a line ends with a number")
    for left in lefts.words() {
      for right in rights.words() { pairs[Pair { left, right }] = :whole(units) }
    }
  }

  Kerning { pairs }
}
