// A block is all the pairs between one group of left glyphs and one group of right glyphs. No entry
// reaches two blocks, so a table's length is the sum of its blocks' lengths.
import ./kerning { Spacing, unkerned }
import ./tally { Tally, most_voted }

// A kerned pair, by the numbers of its glyphs.
pub data Cell { row: Size, column: Size, spacing: Spacing }

pub data Block { rows: [Size], columns: [Size], cells: [Cell] }

// A block's rows can have exceptions or its columns can, but not both. Where two such exceptions
// crossed, the spacing would depend on which of them a font tool prefers.
pub type Direction = rows | columns

// How to write a block. Each pair that this leaves wrong takes an exception of its own.
pub data Plan {
  base: Spacing,  // for the whole block, which needs no entry if it's unkerned
  direction: Direction,
  lines: List<(Size, Spacing)>,  // exceptions for whole rows or whole columns
  length: Int,                   // all the entries, including those for single pairs
}

// Returns the plan with the fewest entries. A block that's only one glyph across has all of its
// exceptions as lines, so that they can name that glyph's class if it has one to itself.
pub fn Block.plan(self) -> Plan {
  by_rows = @plan_along(:rows)
  by_columns = @plan_along(:columns)
  if by_columns.length < by_rows.length or @rows.size == 1 { by_columns } else { by_rows }
}

// How many more entries there'd be if a row were written by itself.
pub data Savings { kerned_rows: Map<Size, Int>, blank_row: Int }

// This works out what each row changes, since planning the block again without it takes too long.
pub fn Block.savings(self) -> Savings {
  require @rows.size > 1

  (rows, columns) = (@lines(:rows), @lines(:columns))
  contests =
    Map<Size, Contest>.of_pairs(columns.kerned.map((glyph, line) => (glyph, Contest.of(line))))
  by_rows = Ranking.of(rows.cost())
  var column_cost = columns.cost()
  length = min(by_rows.cost.length(), column_cost.length())

  // This is without a blank row. Any other row differs from that only at its cells.
  for _, contest in contests { column_cost.remove_pair(contest, unkerned, times: 1) }
  by_columns = Ranking.of(column_cost)

  var kerned_rows = Map<Size, Int>()
  for row, cells in @cells.group_by(cell => cell.row) {
    var change = Cost {}
    for cell in cells {
      change.remove_pair(contests[cell.column], unkerned, times: -1)
      change.remove_pair(contests[cell.column], cell.spacing, times: 1)
    }

    rest = min(by_rows.length_without(rows.tally(row)), by_columns.length_after(change))
    kerned_rows[row] = length_alone(rows.tally(row)) + rest - length
  }

  rest = min(by_rows.length_without(rows.blank), by_columns.cost.length())
  Savings { kerned_rows, blank_row: rest - length }
}

fn length_alone(line: Tally) -> Int {
  line.size - max(line.count(unkerned), line.count(line.commonest()) - 1)
}

// A row's cells, in a form that can be compared with another row's.
pub fn spacings(cells: [Cell]) -> List<(Size, Spacing)> {
  cells.map(cell => (cell.column, cell.spacing))
}

fn Block.plan_along(self, direction: Direction) -> Plan {
  lines = @lines(direction)
  cost = lines.cost()
  base = most_voted(cost.votes)

  // Blank lines only matter if they've been outvoted, and then there are few of them.
  glyphs: List<Size> = if base == unkerned { lines.kerned.keys() } else { copy lines.glyphs }
  exceptions = glyphs.filter_map(glyph => (glyph, try exception_for(lines.tally(glyph), base)))
  Plan { base, direction, lines: exceptions, length: cost.length() }
}

fn exception_for(line: Tally, base: Spacing) -> Spacing? {
  commonest = line.commonest()
  is_odd_pair = line.size == 1 and commonest != base
  if line.count(commonest) > 1 + line.count(base) or is_odd_pair { commonest } else { none }
}

// A block's rows, or its columns. Most of a large class's may be blank, with no kerned pair. Those
// share a tally, so that the work goes by the cells and not by the size of the class.
data Lines { glyphs: [Size], kerned: Map<Size, Tally>, blank: Tally }

fn Block.lines(self, direction: Direction) -> Lines {
  (glyphs, size) = match direction {
    :rows => (@rows, @columns.size)
    :columns => (@columns, @rows.size)
  }

  var tallies = Map<Size, Tally>()
  for cell in @cells {
    glyph = if direction == :rows { cell.row } else { cell.column }
    tallies.get_or_insert_by(glyph, () => Tally.new(size)).add(cell.spacing)
  }

  // The order settles a tied vote.
  var kerned = tallies.into_list()
  kerned.sort_by_int(((glyph, _)) => glyph)
  Lines { glyphs, kerned: Map.of_pairs(kerned), blank: Tally.new(size) }
}

fn Lines.tally(self, glyph: Size) -> read Tally { @kerned.get(glyph) else @blank }

// A line takes an entry for its commonest spacing, and one for each pair that differs. It takes one
// fewer if the base is among its commonest spacings, so it votes for those. A block's length is its
// `entries` less the base's votes.
data Cost { entries: Int = 0, votes: Map<Spacing, Int> = Map() }

fn Lines.cost(self) -> Cost {
  // The base counts as one more blank line, since it takes an entry unless it's unkerned.
  blank_count = @glyphs.size - @kerned.size + 1
  var cost = Cost { entries: blank_count }
  cost.vote(unkerned, blank_count)
  for _, line in @kerned { cost.add_line(line, times: 1) }
  cost
}

fn Cost.add_line(edit self, line: Tally, times: Int) {
  most = line.count(line.commonest())
  @entries += times * (1 + line.size - most)
  for spacing, count in line.counts {
    if count == most { @vote(spacing, times) }
  }
}

fn Cost.vote(edit self, spacing: Spacing, times: Int) { @votes.get_or_insert(spacing, 0) += times }

fn Cost.length(self) -> Int { @entries - @votes[most_voted(@votes)] }

// A line's commonest spacings, and those that are one pair short of that.
data Contest { commonest: Set<Spacing> = Set(), runners_up: List<Spacing> = [] }

fn Contest.of(line: Tally) -> Contest {
  most = line.count(line.commonest())
  var contest = Contest {}
  for spacing, count in line.counts {
    if count == most { contest.commonest.add(spacing) }
    if count == most - 1 { contest.runners_up.push(spacing) }
  }

  contest
}

// Takes a pair with this spacing out of a line that has others. With -1 times, it undoes that.
fn Cost.remove_pair(edit self, line: Contest, spacing: Spacing, times: Int) {
  is_commonest = line.commonest.has(spacing)
  if is_commonest and line.commonest.size == 1 {
    for other in line.runners_up { @vote(other, times) }
  } else {
    @entries -= times
    if is_commonest { @vote(spacing, -times) }
  }
}

// A cost, and its spacings with the most voted first.
data Ranking { cost: Cost, spacings: List<Spacing> }

fn Ranking.of(take cost: Cost) -> Ranking {
  ranked = cost.votes.keys().sorted_by(spacing => -cost.votes[spacing])
  Ranking { cost, spacings: ranked }
}

fn Ranking.length_without(self, line: Tally) -> Int {
  var change = Cost {}
  change.add_line(line, times: -1)
  @length_after(change)
}

// The best base is then a spacing whose votes have changed, or the first of the others.
fn Ranking.length_after(self, take change: Cost) -> Int {
  if @spacings.first_where(spacing => not change.votes.has(spacing)) is some(first) {
    change.vote(first, 0)
  }

  for spacing, edit votes in change.votes { votes += @cost.votes.get(spacing) else 0 }
  @cost.entries + change.length()
}
