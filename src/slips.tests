import ./class_table { Rule }
import ./condense { condense }
import ./helpers { Sample, given_of, glyph_count, kerning_of, pair_at }

fn slips_in(kerning: Kerning, groups: [Str] = []) -> List<Text> {
  given = given_of(groups)
  find(kerning, condense(kerning, given), given).pairs.map(slip => {
    "{slip.pair.left} {slip.pair.right} {slip.spacing} {slip.usual} {slip.cause}"
  })
}

const tidy: List<Str> = [
  "T Tbar Tcaron / a aacute agrave atilde / -80",
  "T Tbar Tcaron / o oacute ograve / -70",
  "T Tbar Tcaron / period / -100",
  "V / a aacute agrave atilde / -50",
  "F / o oacute ograve / -20",
]

test "each kind of slip is named" {
  expect slips_in(kerning_of(tidy)).is_empty()
  expect slips_in(kerning_of(tidy + ["Tbar / aacute / 80"])) == ["Tbar aacute 80 -80 sign"]
  expect slips_in(kerning_of(tidy + ["Tbar / aacute / -8"])) == ["Tbar aacute -8 -80 digit"]
  expect slips_in(kerning_of(tidy + ["T / period / -1001"])) == ["T period -1001 -100 digit"]
  expect slips_in(kerning_of(tidy + ["V / agrave / -51"])) == ["V agrave -51 -50 nudged"]
  expect slips_in(kerning_of(tidy + ["Tbar / H / -30"])) == ["Tbar H -30 0 stray"]
  expect slips_in(kerning_of(tidy + ["T / o / -33"])) == ["T o -33 -70 unknown"]
}

test "a pair is forgotten only if it isn't listed" {
  var kerning = kerning_of(tidy + ["Tbar / aacute / 0"])
  expect slips_in(kerning) == ["Tbar aacute 0 -80 unknown"]
  kerning.pairs.swap_remove(Pair { left: "Tbar", right: "aacute" })
  expect slips_in(kerning) == ["Tbar aacute 0 -80 forgotten"]
}

test "an exception that's repeated isn't a slip, and doesn't hide one" {
  repeated = tidy + ["T Tbar / atilde / -40"]
  expect slips_in(kerning_of(tidy + ["T Tbar Tcaron / atilde / -40"])).is_empty()
  expect not slips_in(kerning_of(repeated)).any(slip => slip.contains("atilde -40"))
  expect slips_in(kerning_of(tidy + ["T Tbar Tcaron / atilde / -40", "Tbar / a / 80"]))
    == ["Tbar a 80 -80 sign"]
}

test "one neighbor isn't enough to tell which pair is wrong" {
  expect slips_in(kerning_of(["A Aacute / T / -70", "A Aacute / V / -80", "A / V / 80"])).is_empty()
}

test "a slip is found in a given class, and against a class of one glyph" {
  groups: List<Str> = ["public.kern1.A: A Aacute Agrave", "public.kern2.V: V"]
  expect slips_in(kerning_of(["A Agrave / V / -80", "Aacute / V / 80"]), groups)
    == ["Aacute V 80 -80 sign"]
}

fn unkerned_lefts(lines: [Str], class: Str) -> List<Text> {
  kerning = kerning_of(lines)
  given = given_of(["public.kern1.A: {class}"])
  find(kerning, condense(kerning, given), given).left
    .map(slip => { "{slip.glyph} {slip.kerned_count}/{slip.class_size}" })
}

test "a glyph is unkerned if it's 0 throughout that side, and at least half of its class isn't" {
  lines: List<Str> = ["A Aacute / V / -80", "Aring / V / 0", "V / Aring Abreve / -70"]
  expect unkerned_lefts(lines, "Aring A Aacute Abreve") == ["Abreve 2/4", "Aring 2/4"]
  expect unkerned_lefts(lines, "Aring A Aacute Abreve Atilde").is_empty()
  expect unkerned_lefts(lines, "Aring").is_empty()
}

test "newcomers count among the class of an unkerned glyph" {
  expect unkerned_lefts(["A Aacute Abreve Agrave / V / -80"], "A Abreve Aring") == ["Aring 4/5"]
}

fn classmates(classes: Classes, glyph: Glyph) -> List<Glyph> {
  class = classes.class_of.get(glyph) else return []
  classes.members[class].filter(other => other != glyph)
}

test "the slips are those that a plain search of the exceptions finds" (sample: Sample) {
  kerning = sample.kerning()
  condensed = condense(kerning)
  var expected = Set<(Pair, Spacing)>()
  for left in 0..glyph_count {
    for right in 0..glyph_count {
      pair = pair_at(left, right)
      exception = Rule { left: :glyph(pair.left), right: :glyph(pair.right) }
      if not condensed.entries.has(exception) { continue }
      neighbors = classmates(condensed.left, pair.left).map(other => Pair { ..pair, left: other })
        + classmates(condensed.right, pair.right).map(other => Pair { ..pair, right: other })
      spacings = neighbors.map(neighbor => kerning.spacing(neighbor))
      if spacings.has(kerning.spacing(pair)) { continue }
      for usual in spacings {
        agreeing = spacings.count(spacing => spacing == usual)
        if agreeing >= 2 and agreeing > spacings.size / 2 { expected.add((pair, usual)) }
      }
    }
  }

  expect Set.of(
    find(kerning, condensed, GivenClasses {}).pairs.map(slip => (slip.pair, slip.usual))
  ) == expected
}
