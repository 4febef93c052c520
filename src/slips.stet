// Finds the lone exceptions that look like slips. A pair's neighbors are the pairs that it becomes
// when one of its glyphs is swapped for another of the same class. It also finds the glyphs that
// the designer put in a class, and seems to have forgotten to kern.
import ./class_table { ClassTable, Term }
import ./classes { ClassName, Classes, GivenClasses }
import ./kerning { Glyph, Kerning, Pair, Spacing, unkerned }
import ./tally { Tally }

// The likeliest mistakes come first, as they do in the report.
pub table Cause | hint: Str {
  sign          | "wrong sign?"
  digit         | "a digit too many or too few?"
  forgotten     | "forgotten?"
  stray         | "wrong glyph?"
  nudged        | "nudged by accident?"
  unknown       | "on purpose?"
}

pub data Slip {
  pair: Pair,
  spacing: Spacing,
  usual: Spacing,
  agreeing: Int,  // the neighbors that have the usual spacing
  neighbors: Int,
  cause: Cause,
}

// A glyph that isn't kerned on one side, though at least half of its class is.
pub data Unkerned { glyph: Glyph, class: ClassName, kerned_count: Int, class_size: Int }

pub data Findings { left: List<Unkerned>, right: List<Unkerned>, pairs: List<Slip> }

// An unkerned glyph is one slip, in place of any for its pairs on that side.
pub fn find(kerning: Kerning, condensed: ClassTable, given: GivenClasses) -> Findings {
  left = unkerned_glyphs(kerning, condensed.left, given.left, pair => pair.left)
  right = unkerned_glyphs(kerning, condensed.right, given.right, pair => pair.right)
  lefts = Set.of(left.map(slip => slip.glyph))
  rights = Set.of(right.map(slip => slip.glyph))

  var pairs = odd_pairs(kerning, condensed)
  pairs.retain(slip => not lefts.has(slip.pair.left) and not rights.has(slip.pair.right))
  Findings { left, right, pairs }
}

fn unkerned_glyphs(
  kerning: Kerning,
  classes: Classes,
  given: Classes,
  glyph_in: fn(Pair) -> Glyph,
) -> List<Unkerned> {
  var kerned = Set<Glyph>(), found = List<Unkerned>()
  for pair, spacing in kerning.pairs {
    if spacing != unkerned { kerned.add(glyph_in(pair)) }
  }

  for class, glyphs in given.members {
    class_size = classes.members[class].size
    kerned_count = classes.members[class].count(glyph => kerned.has(glyph))
    if kerned_count * 2 < class_size { continue }
    for glyph in glyphs {
      if not kerned.has(glyph) {
        found.push(Unkerned { glyph, class, kerned_count, class_size })
      }
    }
  }

  found.sort_by(slip => slip.glyph[..])
  found
}

fn odd_pairs(kerning: Kerning, condensed: ClassTable) -> List<Slip> {
  // Exceptions in the same row or column of a block share its tally.
  var rows = Map<(Glyph, ClassName), Tally>(), columns = Map<(Glyph, ClassName), Tally>()
  var slips = List<Slip>()
  for rule, spacing in condensed.entries {
    left = only_glyph(rule.left, condensed.left) else continue
    right = only_glyph(rule.right, condensed.right) else continue
    row = line_through(edit rows, left, right, condensed.right, other => {
      kerning.spacing(Pair { left, right: other })
    })

    column = line_through(edit columns, right, left, condensed.left, other => {
      kerning.spacing(Pair { left: other, right })
    })

    pair = Pair { left, right }
    if judge(pair, spacing, kerning.pairs.has(pair), row, column) is some(slip) { slips.push(slip) }
  }

  slips.sort_by(slip => (Int(slip.cause), slip.pair.left[..], slip.pair.right[..]))
  slips
}

// Returns none if the term stands for more than one glyph.
fn only_glyph(term: Term, classes: Classes) -> Glyph? {
  match term {
    :glyph(glyph) => glyph
    :class(class) => if classes.members[class] is [glyph] { glyph } else { none }
  }
}

// Tallies the pairs of `fixed` with each glyph in the class of `varied`, or with just that glyph.
fn line_through(
  edit known: Map<(Glyph, ClassName), Tally>,
  fixed: Glyph,
  varied: Glyph,
  classes: Classes,
  spacing_with: fn(Glyph) -> Spacing,
) -> Tally {
  class = classes.class_of.get(varied) else return tally_of([varied], spacing_with)
  known.get_or_insert_by((fixed, class), () => tally_of(classes.members[class], spacing_with))
}

fn tally_of(glyphs: [Glyph], spacing_with: fn(Glyph) -> Spacing) -> Tally {
  var tally = Tally.new(glyphs.size)
  for glyph in glyphs { tally.add(spacing_with(glyph)) }
  tally
}

// A slip shares its spacing with no neighbor, while most of them, and at least two, agree on
// another. The row and the column each count the pair itself once.
fn judge(pair: Pair, spacing: Spacing, is_listed: Bool, row: Tally, column: Tally) -> Slip? {
  if row.count(spacing) > 1 or column.count(spacing) > 1 { return none }

  neighbors = row.size + column.size - 2
  for usual in row.counts.keys() + column.counts.keys() {
    agreeing = row.count(usual) + column.count(usual)
    if usual != spacing and agreeing >= 2 and agreeing * 2 > neighbors {
      cause = if is_listed {
        cause_of(spacing.to_float(), usual.to_float())
      } else {
        Cause.forgotten
      }

      return Slip { pair, spacing, usual, agreeing, neighbors, cause }
    }
  }

  none
}

fn cause_of(found: F64, usual: F64) -> Cause {
  if usual == 0.0 { return :stray }
  if found == -usual { return :sign }
  if has_extra_digit(found, usual) or has_extra_digit(usual, found) { return :digit }
  if (found - usual).abs() <= usual.abs() / 10.0 { :nudged } else { :unknown }
}

fn has_extra_digit(long: F64, short: F64) -> Bool {
  short != 0.0 and (long / 10.0).trunc() == short
}
