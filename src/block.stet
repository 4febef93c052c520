// A block is all the pairs between one group of left glyphs and one group of right glyphs. No entry
// reaches two blocks, so a table's length is the sum of its blocks' lengths.
import ./kerning { Spacing, unkerned }
import ./tally { Tally, most_voted }

// A kerned pair, by the numbers of its glyphs.
pub data Cell { row: Size, column: Size, spacing: Spacing }

pub data Block { rows: [Size], columns: [Size], cells: [Cell] }

// A block's rows can have exceptions or its columns can, but not both. Where two such exceptions
// crossed, the spacing would depend on which of them a font tool prefers.
pub type Direction = rows | columns

// How to write a block. Each pair that this leaves wrong takes an exception of its own.
pub data Plan {
  base: Spacing,  // for the whole block, which needs no entry if it's unkerned
  direction: Direction,
  lines: List<(Size, Spacing)>,  // exceptions for whole rows or whole columns
  length: Int,                   // all the entries, including those for single pairs
}

// Returns the plan with the fewest entries. A block that's only one glyph across has all of its
// exceptions as lines, so that they can name that glyph's class if it has one to itself.
pub fn Block.plan(self) -> Plan {
  by_rows = @plan_along(:rows)
  by_columns = @plan_along(:columns)
  if by_columns.length < by_rows.length or @rows.size == 1 { by_columns } else { by_rows }
}

// For each of these rows, returns how many more entries there'd be if it were written by itself.
pub fn Block.savings(self, rows: [Size]) -> List<Int> {
  length = @plan().length
  by_row = @cells.group_by(cell => cell.row)

  // Rows that are alike save as much, and most of a block's are.
  var known = Map<List<(Size, Spacing)>, Int>()
  rows.map(row => {
    cells = by_row.get(row) else []
    known.get_or_insert_by(spacings(cells), () => {
      alone = Block { rows: [row], columns: @columns, cells }
      alone.plan().length + @length_without(row) - length
    })
  })
}

fn Block.length_without(self, row: Size) -> Int {
  rows = @rows.filter(other => other != row)
  cells = @cells.filter(cell => cell.row != row)
  Block { rows, columns: @columns, cells }.plan().length
}

// A row's cells, in a form that can be compared with another row's.
pub fn spacings(cells: [Cell]) -> List<(Size, Spacing)> {
  cells.map(cell => (cell.column, cell.spacing))
}

fn Block.plan_along(self, direction: Direction) -> Plan {
  tallies = @tallies(direction)
  base = best_base(tallies)
  var lines = List<(Size, Spacing)>(), length = if base == unkerned { 0 } else { 1 }
  for glyph, tally in tallies {
    commonest = tally.commonest()
    with_base = tally.size - tally.count(base)
    with_own = 1 + tally.size - tally.count(commonest)
    is_odd_pair = tally.size == 1 and commonest != base
    if with_own < with_base or is_odd_pair { lines.push((glyph, commonest)) }
    length += min(with_own, with_base)
  }

  Plan { base, direction, lines, length }
}

fn Block.tallies(self, direction: Direction) -> Map<Size, Tally> {
  (lines, line_size) = match direction {
    :rows => (@rows, @columns.size)
    :columns => (@columns, @rows.size)
  }

  var tallies = Map.of(lines, glyph => (glyph, Tally.new(line_size)))
  for cell in @cells {
    glyph = if direction == :rows { cell.row } else { cell.column }
    tallies[glyph].add(cell.spacing)
  }

  tallies
}

// A line takes one entry fewer if the base is among its commonest spacings, and otherwise the base
// makes no difference to it. So each line votes for those. An unkerned base saves its own entry.
fn best_base(tallies: Map<Size, Tally>) -> Spacing {
  var votes = Map<Spacing, Int>.of_pairs([(unkerned, 1)])
  for _, tally in tallies {
    most = tally.count(tally.commonest())
    for spacing, count in tally.counts {
      if count == most { votes.increment(spacing) }
    }
  }

  most_voted(votes)
}
