import random
import ./class_table { Term }
import ./helpers { Sample, given_of, glyph_count, kerning_of, pair_at }

fn shown(term: Term) -> Text {
  match term {
    :glyph(glyph) => glyph
    :class(class) => "@{class}"
  }
}

fn entries_for(lines: [Str], groups: [Str] = []) -> List<Text> {
  entries = condense(kerning_of(lines), given_of(groups)).entries
  entries.map((rule, spacing) => "{shown(rule.left)} {shown(rule.right)} {spacing}").sorted()
}

test "accented cousins share a class on each side" {
  expect entries_for(["Aacute A Agrave / W V / -80", "V W / A Aacute Agrave / -75"])
    == ["@A @V -80", "@V @A -75"]
}

test "a class takes the name with the fewest characters, and then the first in sorted order" {
  expect entries_for(["Zh Ж / ab あ / -80"]) == ["@Ж @あ -80"]
  expect entries_for(["Ä AE Á / W V / -80"]) == ["@Á @V -80"]
}

test "a pair that was never kerned gets an exception of zero" {
  expect entries_for(["A Aacute Agrave / V W / -80", "Agrave / W / 0"])
    == ["@A @V -80", "Agrave W 0"]
}

test "a glyph that differs against a whole class takes one exception" {
  expect entries_for([
    "T Tbar Tcaron / a aacute adieresis / -90",
    "T Tbar Tcaron / adieresis / -40",
    "F P V Y / a aacute adieresis / -20",
  ]) == ["@F @a -20", "@T @a -90", "@T adieresis -40"]
}

test "two families that agree on most glyphs, but not on most classes, stay apart" {
  expect entries_for(["a b c d e f g / a b c d e f g / 1", "a f / e f g / 2"])
    == ["@a @a 1", "@a @e 2", "@b @a 1", "@b @e 1"]
}

test "no class is formed where none would help" {
  expect entries_for(["A / V / -80", "T / o / -80", "H / H / 0"]) == ["A V -80", "T o -80"]
  expect entries_for([]).is_empty()
}

fn left_classes_for(lines: [Str], groups: [Str]) -> List<Text> {
  members = condense(kerning_of(lines), given_of(groups)).left.members
  members.map((class, glyphs) => "{class}: {glyphs.join(" ")}").sorted()
}

test "a given class keeps its name and its order, even if it saves nothing" {
  lines: List<Str> = ["A / V / -80", "L / T / -70"]
  groups: List<Str> = ["public.kern1.odd: L H A", "public.kern1.spare:"]
  expect left_classes_for(lines, groups) == ["odd: L H A", "spare: "]
  expect entries_for(lines, groups) == ["A V -80", "L T -70"]
}

test "given classes that are alike aren't merged" {
  expect entries_for(
    ["A Aacute L Lacute / V / -80"],
    ["public.kern1.A: A Aacute", "public.kern1.L: L Lacute"],
  ) == ["@A V -80", "@L V -80"]
}

test "a class of one glyph stands for it in every entry" {
  lines: List<Str> = [
    "T / a aacute agrave / -80",
    "T / agrave / -40",
    "A Aacute Agrave / V / -70",
    "Agrave / V / 0",
    "T / V / 5",
  ]
  groups: List<Str> = [
    "public.kern1.T: T",
    "public.kern1.A: A Aacute Agrave",
    "public.kern2.a: a aacute agrave",
    "public.kern2.V: V",
  ]
  expect entries_for(lines, groups)
    == ["@A @V -70", "@T @V 5", "@T @a -80", "@T agrave -40", "Agrave @V 0"]
}

test "a kerned glyph that's spaced like a whole class joins it, last and sorted" {
  lines: List<Str> = ["Atilde Agrave Aacute A / V W / -80", "H / V / 0"]
  expect left_classes_for(lines, ["public.kern1.mine: Atilde Aacute", "public.kern1.straight: I"])
    == ["mine: Atilde Aacute A Agrave", "straight: I"]
  expect left_classes_for(lines, ["public.kern1.z: A", "public.kern1.y: Atilde", "public.kern1.x:"])
    == ["x: ", "y: Atilde Aacute Agrave", "z: A"]
}

test "a glyph with one odd pair joins a given class, unless a new one is closer" {
  lines: List<Str> = ["V Vdot Vtilde / a e o u y / -80", "Vtilde / a / 80"]
  expect left_classes_for(lines, ["public.kern1.mine: Vdot V"]) == ["mine: Vdot V Vtilde"]

  cousins: List<Str> = [
    "W Wacute Wdot Wgrave / a e o / -80",
    "W Wacute Wdot Wgrave / u y / -60",
    "Wgrave / y / 60",
  ]
  expect left_classes_for(lines + cousins, ["public.kern1.mine: Vdot V"])
    == ["W: W Wacute Wdot Wgrave", "mine: Vdot V Vtilde"]
}

test "a name that's taken on that side is numbered" {
  lines: List<Str> = ["T Tcaron / o / -60"]
  expect left_classes_for(lines, ["public.kern2.T:"]) == ["T: T Tcaron"]
  expect left_classes_for(lines, ["public.kern1.T:"]) == ["T: ", "T_2: T Tcaron"]
  expect left_classes_for(lines, ["public.kern1.T: F", "public.kern1.T_2: P"])
    == ["T: F", "T_2: P", "T_3: T Tcaron"]
  expect left_classes_for(lines + ["T_2 T_2.sc / a / -5"], ["public.kern1.T: F"])
    == ["T: F", "T_2: T_2 T_2.sc", "T_3: T Tcaron"]
}

test "the table is as long as the search measured, and no longer than the pairs" (sample: Sample) {
  kerning = sample.kerning()
  grid = Grid.of(kerning)
  expect condense(kerning).entries.size == grid.length(best_clustering(grid)) <= kerning.pairs.size
}

test "the order of the pairs makes no difference" (sample: Sample) {
  kerning = sample.kerning()
  backward = Kerning { pairs: Map.of_pairs(kerning.pairs.into_list().reversed()) }
  expect condense(backward).entries == condense(kerning).entries
  expect condense(backward).left.members == condense(kerning).left.members
  expect condense(backward).right.members == condense(kerning).right.members
}

test "a left glyph's exception never crosses a right glyph's" (sample: Sample) {
  built = condense(sample.kerning())
  for left, left_class in built.left.class_of {
    for right, right_class in built.right.class_of {
      expect not built.entries.has(Rule { left: :glyph(left), right: :class(right_class) })
        or not built.entries.has(Rule { left: :class(left_class), right: :glyph(right) })
    }
  }
}

// Tries every way to write the pairs of a glyph that has no class, given the other side's classes.
fn fewest_entries_alone(others: Classes, spacing_with: fn(Str) -> Spacing) -> Int {
  var total = 0
  for number in 0..glyph_count {
    other = "g{number}"
    if not others.class_of.has(other) and spacing_with(other) != unkerned { total += 1 }
  }

  for _, glyphs in others.members {
    var fewest = glyphs.count(other => spacing_with(other) != unkerned)
    for units in -1..=2 {
      fewest = min(fewest, 1 + glyphs.count(other => spacing_with(other) != :whole(units)))
    }

    total += fewest
  }

  total
}

fn belongs(term: Term, class: ClassName, glyphs: [Text]) -> Bool {
  term == :class(class) or (term is :glyph(glyph) and glyphs.has(glyph))
}

test "without any one class, even the best table is longer" (sample: Sample) {
  kerning = sample.kerning()
  built = condense(kerning)
  for class, glyphs in built.left.members {
    expect built.entries.count((rule, _) => belongs(rule.left, class, glyphs))
      < glyphs.sum(left => fewest_entries_alone(built.right, right => kerning.spacing(Pair {
        left,
        right,
      })))
  }

  for class, glyphs in built.right.members {
    expect built.entries.count((rule, _) => belongs(rule.right, class, glyphs))
      < glyphs.sum(right => fewest_entries_alone(built.left, left => kerning.spacing(Pair {
        left,
        right,
      })))
  }
}

test "kerning that follows patterns takes no more entries than the patterns" (sample: Sample) {
  tidy = Sample { ..sample, strays: [] }
  expect condense(tidy.kerning()).entries.size <= sample.amounts.count(units => units != 0)
}

type Percent = Int where 0 <= it <= 100

// Noise leaves many classes close to breaking even, where one that's broken up can tip another.
test "every class of a larger and noisier font shortens its table" (seed: u64, noise: Percent) {
  var rng = random.new(seed), pairs = Map<Pair, Spacing>()
  families = List<Int>.filled_by(24, _ => rng.below(8))
  amounts = List<Int>.filled_by(64, _ => max(rng.below(6) - 2, 0))
  for left, row in families {
    for right, column in families {
      units = if rng.below(100) < noise { rng.below(3) } else { amounts[row * 8 + column] }
      pairs[pair_at(left, right)] = :whole(units)
    }
  }

  kerning = Kerning { pairs }
  expect every_new_class_shortens(kerning, condense(kerning), GivenClasses {})
}
