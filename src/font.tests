import ./helpers { kerning_of }

test "every missing glyph is reported, on either side, even with a zero or no pairs" {
  file = KerningFile {
    kerning: kerning_of(["A Ghost / V Ghost / -80", "A / v / 0"]),
    lefts: Set.of(["A", "Ghost", "Bare"]),
  }

  confirm_glyphs(file, Set.of(["A", "V", "v", "Ghost", "Bare", "unkerned"]))
  confirm_glyphs(file, Set.of(["A", "V"])) catch missing {
    expect missing.pair_counts.into_list() == [("Ghost", 3), ("Bare", 0), ("v", 1)]
    return
  }

  panic("the missing glyphs weren't reported")
}
