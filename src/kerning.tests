test "a whole number is the same spacing however it's written" {
  expect Spacing.of_float(-50.0) == :whole(-50)
  expect Spacing.of_float(-0.0) == unkerned
}

test "every finite number is kept exactly" (number: F64) {
  match Spacing.of_float(number) {
    some(:whole(units)) => expect F64(units) == number
    some(:real(bits)) => expect F64.from_bits(bits) == number
    none => expect number.is_nan() or number.abs() == F64.infinity()
  }
}

test "an infinity or NaN is no spacing" {
  expect Spacing.of_float(F64.infinity()) is none
  expect Spacing.of_float(F64.infinity() - F64.infinity()) is none
}

test "only a number that's exactly an Int becomes one" {
  limit = 9223372036854775808.0
  expect Spacing.of_float(-limit) == :whole(Int.min_value())
  number = each(limit, -limit * 2.0, 0.5, -0.5, 5e-324, 4503599627370495.5)
  expect Spacing.of_float(number) == :real(number.bits())
}

test "a class's key is no glyph's name" {
  expect Glyph.of("public.kern1.A") is none and Glyph.of("public.kern2.") is none
  expect Glyph.of("public.kern1") is not none
}
