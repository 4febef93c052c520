import ./groups { classes_in }
import ./helpers { entries_of, groups_of, kerning_of }

fn flattened(groups: [Str], lines: [Str]) -> Kerning {
  flatten(KerningFile { entries: entries_of(lines), lefts: Set() }, classes_in(groups_of(groups)))
}

test "the most specific entry wins, even if it's 0, whatever their order" {
  lines: List<Str> = [
    "public.kern1.T / public.kern2.a / 1",
    "public.kern1.T / atilde / 2",
    "Tbar / public.kern2.a / 0",
    "Tbar / aacute / 4",
  ]

  expect flattened(
    ["public.kern1.T: T Tbar", "public.kern2.a: a aacute atilde"],
    each(lines, lines.reversed()),
  )
    == kerning_of([
      "T / a aacute / 1",
      "T / atilde / 2",
      "Tbar / a atilde / 0",
      "Tbar / aacute / 4",
    ])
}

test "a class only stands for its glyphs on its own side, and an empty one for none" {
  expect flattened(
    ["public.kern1.A: A Aacute", "public.kern2.A:", "V: V W"],
    ["public.kern1.A / A / 5", "V / public.kern2.A / 6", "V / V / 7"],
  ) == kerning_of(["A Aacute / A / 5", "V / V / 7"])
}
