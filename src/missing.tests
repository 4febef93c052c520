import ./helpers { entries_of, groups_of }

test "every missing glyph is reported, on either side, even with a zero or no pairs" {
  file = KerningFile {
    entries: entries_of(["A Ghost / V Ghost / -80", "A / v / 0"]),
    lefts: Set.of(["A", "Ghost", "Bare"]),
  }

  confirm_names(file, Set.of(["A", "V", "v", "Ghost", "Bare", "unkerned"]), [])
  confirm_names(file, Set.of(["A", "V"]), []) catch missing {
    expect missing.entry_counts.into_list() == [("Ghost", 3), ("Bare", 0), ("v", 1)]
    return
  }

  panic("the missing glyphs weren't reported")
}

test "a class has to be defined, and no other group can be kerned" {
  file = KerningFile {
    entries: entries_of(["public.kern1.A / public.kern2.A public.kern2.spare capitals / -80"]),
    lefts: Set.of(["public.kern1.A", "public.kern1.bare"]),
  }

  groups = groups_of(["public.kern1.A: A", "public.kern2.spare:", "capitals: A"])
  expect confirm_names(file, Set.of(["A"]), groups) fails MissingNames {
    entry_counts: Map.of_pairs([("public.kern1.bare", 0), ("public.kern2.A", 1), ("capitals", 1)]),
  }
}
