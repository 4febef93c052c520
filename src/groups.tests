import ./helpers { groups_of }

test "classes keep their glyphs in order, once each, and other groups aren't classes" {
  given = classes_in(groups_of([
    "public.kern1.A: Aacute A Aacute",
    "capitals: A V",
    "public.kern2.A: A",
    "public.kern2.spare:",
    "public.kern1: V",
  ]))

  expect given.left.members.keys() == ["A"] and given.left.members["A"] == ["Aacute", "A"]
  expect given.right.members.keys() == ["A", "spare"] and given.right.members["spare"].is_empty()
}

test "every glyph that's in two classes on one side is reported" {
  expect classes_in(groups_of([
    "public.kern2.V: V W",
    "public.kern1.A: A Aacute",
    "public.kern1.accents: Aacute Agrave",
    "public.kern2.W: W",
  ])) fails Overlaps {
    found: [
      Overlap { glyph: "Aacute", first: "public.kern1.A", second: "public.kern1.accents" },
      Overlap { glyph: "W", first: "public.kern2.V", second: "public.kern2.W" },
    ],
  }
}
