import ./helpers { classes_of }

test "the most specific entry wins" {
  looked_up = ClassTable {
    left: classes_of(["T Tbar Tcaron"]),
    right: classes_of(["a aacute atilde"]),
    entries: Map.of_pairs([
      (Rule { left: :class("T"), right: :class("a") }, :whole(1)),
      (Rule { left: :class("T"), right: :glyph("atilde") }, :whole(2)),
      (Rule { left: :glyph("Tbar"), right: :class("a") }, :whole(3)),
      (Rule { left: :glyph("Tbar"), right: :glyph("aacute") }, :whole(0)),
    ]),
  }

  expect looked_up.spacing(Pair { left: "T", right: "a" }) == :whole(1)
  expect looked_up.spacing(Pair { left: "Tcaron", right: "atilde" }) == :whole(2)
  expect looked_up.spacing(Pair { left: "Tbar", right: "atilde" }) == :whole(3)
  expect looked_up.spacing(Pair { left: "Tbar", right: "aacute" }) == unkerned
  expect looked_up.spacing(Pair { left: "a", right: "T" }) == unkerned
}

test "exceptions restore what a proposal changes, including a pair that was never kerned" {
  pairs = Map<Pair, Spacing>.of_pairs([
    (Pair { left: "A", right: "V" }, :whole(-80)),
    (Pair { left: "Aacute", right: "V" }, :whole(-70)),
    (Pair { left: "T", right: "o" }, :whole(-60)),
  ])
  built = ClassTable.of(
    Kerning { pairs },
    classes_of(["A Aacute Aring"]),
    Classes.new(),
    Map.of_pairs([(Rule { left: :class("A"), right: :glyph("V") }, :whole(-80))]),
  )

  expect built.entries == Map.of_pairs([
    (Rule { left: :class("A"), right: :glyph("V") }, :whole(-80)),
    (Rule { left: :glyph("Aacute"), right: :glyph("V") }, :whole(-70)),
    (Rule { left: :glyph("Aring"), right: :glyph("V") }, :whole(0)),
    (Rule { left: :glyph("T"), right: :glyph("o") }, :whole(-60)),
  ])
}
