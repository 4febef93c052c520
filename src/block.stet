// A block is all the pairs between one cluster of left glyphs and one cluster of right glyphs. No
// entry reaches two blocks, so a table's length is the sum of its blocks' lengths. This chooses the
// entries for one.
import ./cost { Cost, Tallies }
import ./kerning { Spacing, unkerned }
import ./tally { Tally }

// A kerned pair, by the numbers of its glyphs.
pub data Cell { row: Size, column: Size, spacing: Spacing }

// A row's cells, in a form that can be compared with another row's.
pub fn spacings(cells: [Cell]) -> List<(Size, Spacing)> {
  cells.map(cell => (cell.column, cell.spacing))
}

pub data Block { rows: [Size], columns: [Size], cells: [Cell] }

// A block's rows can have exceptions or its columns can, but not both. Where two such exceptions
// crossed, the spacing would depend on which of them a font tool prefers.
pub type Direction = rows | columns

// How to write a block. Each pair that this leaves wrong takes an exception of its own.
pub data Plan {
  base: Spacing,  // for the whole block, which needs no entry if it's unkerned
  direction: Direction,
  lines: List<(Size, Spacing)>,  // exceptions for whole rows or whole columns
  length: Int,                   // all the entries, including those for single pairs
}

// Returns the plan with the fewest entries. A block that's only one glyph across has all of its
// exceptions as lines, so that they can name that glyph's class if it has one to itself.
pub fn Block.plan(self) -> Plan {
  by_rows = @plan_along(:rows)
  by_columns = @plan_along(:columns)
  if by_columns.length < by_rows.length or @rows.size == 1 { by_columns } else { by_rows }
}

fn Block.plan_along(self, direction: Direction) -> Plan {
  lines = @tallies(direction)
  cost = Cost.of(lines)
  base = cost.best_base()

  // Blank lines only matter if they've been outvoted, and then there are few of them.
  glyphs: List<Size> = if base == unkerned { lines.kerned.keys() } else { copy lines.glyphs }
  exceptions = glyphs.filter_map(glyph => (glyph, try exception_for(lines.for_glyph(glyph), base)))
  Plan { base, direction, lines: exceptions, length: cost.length() }
}

fn exception_for(line: Tally, base: Spacing) -> Spacing? {
  commonest = line.commonest()
  is_odd_pair = line.size == 1 and commonest != base
  if line.count(commonest) > 1 + line.count(base) or is_odd_pair { commonest } else { none }
}

pub fn Block.tallies(self, direction: Direction) -> Tallies {
  (glyphs, size) = match direction {
    :rows => (@rows, @columns.size)
    :columns => (@columns, @rows.size)
  }

  var tallies = Map<Size, Tally>()
  for cell in @cells {
    glyph = if direction == :rows { cell.row } else { cell.column }
    tallies.get_or_insert_by(glyph, () => Tally.new(size)).add(cell.spacing)
  }

  // The order settles a tied vote.
  var kerned = tallies.into_list()
  kerned.sort_by_int(((glyph, _)) => glyph)
  Tallies { glyphs, kerned: Map.of_pairs(kerned), blank: Tally.new(size) }
}
