// A block is all the pairs between one group of left glyphs and one group of right glyphs. No entry
// reaches two blocks, so a table's length is the sum of its blocks' lengths.
import ./kerning { Spacing, unkerned }
import ./tally { Tally, most_voted }

// A kerned pair, by the numbers of its glyphs.
pub data Cell { row: Size, column: Size, spacing: Spacing }

pub data Block { rows: [Size], columns: [Size], cells: [Cell] }

// A block's rows can have exceptions or its columns can, but not both. Where two such exceptions
// crossed, the spacing would depend on which of them a font tool prefers.
pub type Direction = rows | columns

// How to write a block. Each pair that this leaves wrong takes an exception of its own.
pub data Plan {
  base: Spacing,  // for the whole block, which needs no entry if it's unkerned
  direction: Direction,
  lines: List<(Size, Spacing)>,  // exceptions for whole rows or whole columns
  length: Int,                   // all the entries, including those for single pairs
}

// Returns the plan with the fewest entries. A block that's only one glyph across has all of its
// exceptions as lines, so that they can name that glyph's class if it has one to itself.
pub fn Block.plan(self) -> Plan {
  by_rows = @plan_along(:rows)
  by_columns = @plan_along(:columns)
  if by_columns.length < by_rows.length or @rows.size == 1 { by_columns } else { by_rows }
}

// For each of these rows, returns how many more entries there'd be if it were written by itself.
pub fn Block.savings(self, rows: [Size]) -> List<Int> {
  length = @plan().length
  by_row = @cells.group_by(cell => cell.row)

  // Rows that are alike save as much, and most of a block's are.
  var known = Map<List<(Size, Spacing)>, Int>()
  rows.map(row => {
    cells = by_row.get(row) else []
    known.get_or_insert_by(spacings(cells), () => {
      alone = Block { rows: [row], columns: @columns, cells }
      alone.plan().length + @length_without(row) - length
    })
  })
}

fn Block.length_without(self, row: Size) -> Int {
  rows = @rows.filter(other => other != row)
  cells = @cells.filter(cell => cell.row != row)
  Block { rows, columns: @columns, cells }.plan().length
}

// A row's cells, in a form that can be compared with another row's.
pub fn spacings(cells: [Cell]) -> List<(Size, Spacing)> {
  cells.map(cell => (cell.column, cell.spacing))
}

fn Block.plan_along(self, direction: Direction) -> Plan {
  lines = @lines(direction)
  cost = lines.cost()
  base = most_voted(cost.votes)

  // Blank lines only matter if they've been outvoted, and then there are few of them.
  glyphs: List<Size> = if base == unkerned { lines.kerned.keys() } else { copy lines.glyphs }
  exceptions = glyphs.filter_map(glyph => (glyph, try exception_for(lines.tally(glyph), base)))
  Plan { base, direction, lines: exceptions, length: cost.entries - cost.votes[base] }
}

fn exception_for(line: Tally, base: Spacing) -> Spacing? {
  commonest = line.commonest()
  is_odd_pair = line.size == 1 and commonest != base
  if line.count(commonest) > 1 + line.count(base) or is_odd_pair { commonest } else { none }
}

// A block's rows, or its columns. Most of a large class's may be blank, with no kerned pair. Those
// share a tally, so that the work goes by the cells and not by the size of the class.
data Lines { glyphs: [Size], kerned: Map<Size, Tally>, blank: Tally }

fn Block.lines(self, direction: Direction) -> Lines {
  (glyphs, size) = match direction {
    :rows => (@rows, @columns.size)
    :columns => (@columns, @rows.size)
  }

  var tallies = Map<Size, Tally>()
  for cell in @cells {
    glyph = if direction == :rows { cell.row } else { cell.column }
    tallies.get_or_insert_by(glyph, () => Tally.new(size)).add(cell.spacing)
  }

  // The order settles a tied vote.
  var kerned = tallies.into_list()
  kerned.sort_by_int(((glyph, _)) => glyph)
  Lines { glyphs, kerned: Map.of_pairs(kerned), blank: Tally.new(size) }
}

fn Lines.tally(self, glyph: Size) -> read Tally { @kerned.get(glyph) else @blank }

// A line takes an entry for its commonest spacing, and one for each pair that differs. It takes one
// fewer if the base is among its commonest spacings, so it votes for those. A block's length is its
// `entries` less the base's votes.
data Cost { entries: Int = 0, votes: Map<Spacing, Int> = Map() }

fn Lines.cost(self) -> Cost {
  // The base counts as one more blank line, since it takes an entry unless it's unkerned.
  blank_count = @glyphs.size - @kerned.size + 1
  var cost = Cost { entries: blank_count }
  cost.vote(unkerned, blank_count)
  for _, line in @kerned { cost.add_line(line, times: 1) }
  cost
}

fn Cost.add_line(edit self, line: Tally, times: Int) {
  most = line.count(line.commonest())
  @entries += times * (1 + line.size - most)
  for spacing, count in line.counts {
    if count == most { @vote(spacing, times) }
  }
}

fn Cost.vote(edit self, spacing: Spacing, times: Int) { @votes.get_or_insert(spacing, 0) += times }
