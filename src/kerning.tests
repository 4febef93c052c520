test "a whole number is the same spacing however it's written" {
  expect Spacing.of_float(-50.0) == :whole(-50)
  expect Spacing.of_float(-0.0) == unkerned
}

test "every finite number is kept exactly" (number: F64) {
  match Spacing.of_float(number) {
    some(:whole(units)) => expect F64(units) == number
    some(:real(bits)) => expect F64.from_bits(bits) == number
    none => expect number.is_nan() or number.abs() == F64.infinity()
  }
}

test "an infinity or NaN is no spacing" {
  expect Spacing.of_float(F64.infinity()) is none
  expect Spacing.of_float(F64.infinity() - F64.infinity()) is none
}
