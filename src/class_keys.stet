// How a font's files name a class: its key is its side's prefix, and then its name. A glyph's key
// is just its name. The claims on reading and on writing both go by this.
must only panic explicitly

import ./class_table { Term }
import ./classes { Classes }
import ./kerning { Glyph }
import ./plists { Entry }
import ./ufo

pub spec fn is_key_for(key: Str, term: Term, prefix: Str) -> Bool {
  match term {
    :glyph(glyph) => key == glyph
    :class(class) => key.bytes == prefix.bytes + class.bytes
  }
}

pub fn key_for(term: Term, prefix: Str) -> Text {
  claim is_key_for(result, term, prefix)

  match term {
    :glyph(glyph) => glyph
    :class(class) => "{prefix}{class}"
  }
}

// Each glyph is listed under its class's key, and under no other.
pub spec fn lists_classes(groups: [Entry], classes: Classes, prefix: Str) -> Bool {
  every glyph: Glyph {
    classes.class_of.has(glyph) == (any group in groups { ufo.is_member(group, prefix, glyph) })
      and every group in groups {
        if ufo.is_member(group, prefix, glyph) {
          group.key is :text(key) and is_key_for(key, :class(classes.class_of[glyph]), prefix)
        }
      }
  }
}
