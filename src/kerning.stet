// Kerning as the designer made it: an adjustment for each separate pair of glyphs.
must only panic explicitly

// UFO 3 tells a class from a glyph by these prefixes, so no glyph's name may begin with one.
pub const left_prefix = "public.kern1."
pub const right_prefix = "public.kern2."

pub fn is_class_key(name: Str) -> Bool {
  name.starts_with(left_prefix) or name.starts_with(right_prefix)
}

// A glyph's name, which can't be mistaken for a class's key.
pub type Glyph = Text where not it.starts_with(left_prefix) and not it.starts_with(right_prefix)

// An adjustment in font units. Each number has just one form, so `==` compares the numbers. A real
// is kept as its bits, because it's only ever compared and copied, and must come out unchanged.
pub type Spacing = whole(Int) | real(bits: RealBits)

pub type RealBits = u64
  where F64.from_bits(it).is_finite() and whole_units(F64.from_bits(it)) is none

pub const unkerned: Spacing = :whole(0)

// Returns none for an infinity or NaN.
pub fn Spacing.of_float(number: F64) -> Spacing? {
  claim match result {
    some(:whole(units)) => F64(units) == number and number.to_int() == units
    some(:real(bits)) => F64.from_bits(bits) == number
    none => not number.is_finite()
  }

  if not number.is_finite() { return none }
  if whole_units(number) is some(units) { :whole(units) } else { :real(number.bits()) }
}

fn whole_units(number: F64) -> Int? {
  units = try number.to_int()
  if F64(units) == number { units } else { none }
}

// This rounds a whole number beyond 2^53, so it's for hints and not for the table.
pub fn Spacing.to_float(self) -> F64 {
  match self {
    :whole(units) => F64(units)
    :real(bits) => F64.from_bits(bits)
  }
}

pub Spacing is Shown {
  fn text(self) -> Text {
    match self {
      :whole(units) => "{units}"
      :real(bits) => "{F64.from_bits(bits)}"
    }
  }
}

pub data Pair { left: Glyph, right: Glyph }

pub data Kerning { pairs: Map<Pair, Spacing> }

pub fn Kerning.spacing(self, pair: Pair) -> Spacing {
  claim result == if @pairs.has(pair) { @pairs[pair] } else { :whole(0) }

  @pairs.get(pair) else unkerned
}
