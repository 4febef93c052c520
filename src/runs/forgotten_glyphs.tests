// A glyph that's in a class, and isn't kerned, is reported as a slip.
import server/scenarios { run_command }
import ./scene { TestFont, expect_report, with_font, wrote }

test "a glyph that I forgot to kern is one slip, and comes first" with scenarios {
  sample = TestFont {
    glyphs: "A Aacute Acircumflex Agrave Aring T V o",
    groups: [
      "public.kern1.A: A Aacute Acircumflex Agrave Aring",
      "public.kern1.T: T",
      "public.kern2.spare:",
    ],
    kerning: [
      "A Aacute Acircumflex Agrave / T / -60",
      "A Aacute Acircumflex Agrave / V / -80",
      "Aacute / T / 60",
      "T / o / -70",
    ],
  }

  with_font(sample, () => {
    expect_report("--folder font", [
      "Pairs read:     9",
      "Entries:        6, including 3 exceptions",
      "Left classes:   2, including 2 of yours",
      "Right classes:  1, including 1 of yours",
      "Possible slips: 2",
      "  Aring isn't kerned on the left, unlike 4 of the 5 in public.kern1.A (forgotten?)",
      "  Aacute T is 60, but 3 of 4 similar pairs are -60 (wrong sign?)",
      wrote,
    ])
  })
}

test "unkerned glyphs are listed left before right, and only hide slips on their side"
    with scenarios {
  sample = TestFont {
    glyphs: "A Aacute Agrave Aring V W Y Z",
    groups: ["public.kern2.A: A Aacute Agrave Aring", "public.kern1.V: V W Y Z"],
    kerning: ["V W Y Aring / A Aacute Agrave / -80", "Aring / Agrave / 80"],
  }

  with_font(sample, () => {
    expect run_command("--folder font --dry-run").stdout.lines().last_items(4) == [
      "Possible slips: 3",
      "  Z isn't kerned on the left, unlike 4 of the 5 in public.kern1.V (forgotten?)",
      "  Aring isn't kerned on the right, unlike 3 of the 4 in public.kern2.A (forgotten?)",
      "  Aring Agrave is 80, but 5 of 7 similar pairs are -80 (wrong sign?)",
    ]
  })
}
