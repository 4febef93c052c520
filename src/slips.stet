// Finds the lone exceptions that look like slips. A pair's neighbors are the pairs that it becomes
// when one of its glyphs is swapped for another of the same class. It also finds the glyphs that
// the designer put in a class, and seems to have forgotten to kern.
import ./class_table { ClassTable, Term, class_or_glyph }
import ./classes { ClassName, Classes, GivenClasses }
import ./kerning { Glyph, Kerning, Pair, Spacing, unkerned }
import ./tally { Tally }

// The likeliest mistakes come first, as they do in the report.
pub table Cause | hint: Str {
  sign          | "wrong sign?"
  digit         | "a digit too many or too few?"
  forgotten     | "forgotten?"
  stray         | "wrong glyph?"
  nudged        | "nudged by accident?"
  unknown       | "on purpose?"
}

pub data Slip {
  pair: Pair,
  spacing: Spacing,
  usual: Spacing,
  agreeing: Int,  // the neighbors that have the usual spacing
  neighbors: Int,
  cause: Cause,
}

// A glyph that isn't kerned on one side, though at least half of its class is.
pub data Unkerned { glyph: Glyph, class: ClassName, kerned_count: Int, class_size: Int }

pub data Findings { left: List<Unkerned>, right: List<Unkerned>, pairs: List<Slip> }

// An unkerned glyph is one slip, in place of any for its pairs on that side.
pub fn find(kerning: Kerning, condensed: ClassTable, given: GivenClasses) -> Findings {
  left = unkerned_glyphs(kerning, condensed.left, given.left, pair => pair.left)
  right = unkerned_glyphs(kerning, condensed.right, given.right, pair => pair.right)
  lefts = Set.of(left.map(slip => slip.glyph))
  rights = Set.of(right.map(slip => slip.glyph))

  var pairs = odd_pairs(kerning, condensed)
  pairs.retain(slip => not lefts.has(slip.pair.left) and not rights.has(slip.pair.right))
  Findings { left, right, pairs }
}

fn unkerned_glyphs(
  kerning: Kerning,
  classes: Classes,
  given: Classes,
  glyph_in: fn(Pair) -> Glyph,
) -> List<Unkerned> {
  var kerned = Set<Glyph>(), found = List<Unkerned>()
  for pair, spacing in kerning.pairs {
    if spacing != unkerned { kerned.add(glyph_in(pair)) }
  }

  for class, glyphs in given.members {
    class_size = classes.members[class].size
    kerned_count = classes.members[class].count(glyph => kerned.has(glyph))
    if kerned_count * 2 < class_size { continue }
    for glyph in glyphs {
      if not kerned.has(glyph) {
        found.push(Unkerned { glyph, class, kerned_count, class_size })
      }
    }
  }

  found.sort_by(slip => slip.glyph[..])
  found
}

fn odd_pairs(kerning: Kerning, condensed: ClassTable) -> List<Slip> {
  exceptions = condensed.entries.filter_map((rule, _) => Pair {
    left: try only_glyph(rule.left, condensed.left),
    right: try only_glyph(rule.right, condensed.right),
  })

  rows = lines_through(exceptions, kerning, condensed.right, pair => row_of(pair, condensed))
  columns = lines_through(exceptions, kerning, condensed.left, pair => column_of(pair, condensed))
  var slips = exceptions.filter_map(pair => {
    judge(pair, kerning, rows[row_of(pair, condensed)], columns[column_of(pair, condensed)])
  })

  slips.sort_by(slip => (Int(slip.cause), slip.pair.left[..], slip.pair.right[..]))
  slips
}

// Returns none if the term stands for more than one glyph.
fn only_glyph(term: Term, classes: Classes) -> Glyph? {
  match term {
    :glyph(glyph) => glyph
    :class(class) => if classes.members[class] is [glyph] { glyph } else { none }
  }
}

// The pairs of one glyph with each glyph of a class on the other side, or with one that has no
// class.
data Line { fixed: Glyph, varied: Term }

fn row_of(pair: Pair, condensed: ClassTable) -> Line {
  Line { fixed: pair.left, varied: class_or_glyph(condensed.right, pair.right) }
}

fn column_of(pair: Pair, condensed: ClassTable) -> Line {
  Line { fixed: pair.right, varied: class_or_glyph(condensed.left, pair.left) }
}

// `frequent` has the spacings of at least half of a line's pairs.
data Survey { tally: Tally, frequent: List<Spacing> = [] }

// This goes through the kerning and not along each line, since a large class is mostly unkerned.
fn lines_through(
  pairs: [Pair],
  kerning: Kerning,
  classes: Classes,
  line_of: fn(Pair) -> Line,
) -> Map<Line, Survey> {
  var surveys = Map<Line, Survey>.of(pairs, pair => {
    line = line_of(pair)
    size = if line.varied is :class(class) { classes.members[class].size } else { 1 }
    (line, Survey { tally: Tally.new(size) })
  })

  for pair, spacing in kerning.pairs {
    if edit surveys.get(line_of(pair)) is some(survey) { survey.tally.add(spacing) }
  }

  for _, edit survey in surveys {
    survey.frequent =
      survey.tally.counts.filter((_, count) => count * 2 >= survey.tally.size).keys()
  }

  surveys
}

// A slip shares its spacing with no neighbor, while most of them, and at least two, agree on
// another. The row and the column each count the pair itself once.
fn judge(pair: Pair, kerning: Kerning, row: Survey, column: Survey) -> Slip? {
  spacing = kerning.spacing(pair)
  if row.tally.count(spacing) > 1 or column.tally.count(spacing) > 1 { return none }

  neighbors = row.tally.size + column.tally.size - 2
  for usual in row.frequent + column.frequent {
    agreeing = row.tally.count(usual) + column.tally.count(usual)
    if usual != spacing and agreeing >= 2 and agreeing * 2 > neighbors {
      cause = if kerning.pairs.has(pair) {
        cause_of(spacing.to_float(), usual.to_float())
      } else {
        Cause.forgotten
      }

      return Slip { pair, spacing, usual, agreeing, neighbors, cause }
    }
  }

  none
}

fn cause_of(found: F64, usual: F64) -> Cause {
  if usual == 0.0 { return :stray }
  if found == -usual { return :sign }
  if has_extra_digit(found, usual) or has_extra_digit(usual, found) { return :digit }
  if (found - usual).abs() <= usual.abs() / 10.0 { :nudged } else { :unknown }
}

fn has_extra_digit(long: F64, short: F64) -> Bool {
  short != 0.0 and (long / 10.0).trunc() == short
}
