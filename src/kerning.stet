// Kerning as the designer made it: an adjustment for each separate pair of glyphs.

// A glyph's name.
pub type Glyph = Text

// An adjustment in font units. Each number has just one form, so `==` compares the numbers. A real
// is kept as its bits, because it's only ever compared and copied, and must come out unchanged.
pub type Spacing = whole(Int) | real(bits: u64)

pub const unkerned: Spacing = :whole(0)

// Returns none for an infinity or NaN.
pub fn Spacing.of_float(number: F64) -> Spacing? {
  if not number.is_finite() { return none }
  if number == number.floor() and number.to_int() is some(units) { return :whole(units) }
  :real(number.bits())
}

// This rounds a whole number beyond 2^53, so it's for hints and not for the table.
pub fn Spacing.to_float(self) -> F64 {
  match self {
    :whole(units) => F64(units)
    :real(bits) => F64.from_bits(bits)
  }
}

pub Spacing is Shown {
  fn text(self) -> Text {
    match self {
      :whole(units) => "{units}"
      :real(bits) => "{F64.from_bits(bits)}"
    }
  }
}

pub data Pair { left: Glyph, right: Glyph }

pub data Kerning { pairs: Map<Pair, Spacing> }

pub fn Kerning.spacing(self, pair: Pair) -> Spacing {
  claim result == if @pairs.has(pair) { @pairs[pair] } else { :whole(0) }

  @pairs.get(pair) else unkerned
}
