// Works out what each row of a block saves by being in it, so that the search can take an idle
// newcomer out of a class. Planning the block again without each row takes too long, so this
// follows just what the row changes in the block's cost.
import ./block { Block }
import ./cost { Cost, line_entries }
import ./kerning { Spacing, unkerned }
import ./tally { Tally }

// How many more entries there'd be if a row were written by itself.
pub data RowWorth { kerned_rows: Map<Size, Int>, blank_row: Int }

// Without the row, the block may be written by rows or by columns. By rows, it loses a whole line.
// By columns, each line loses one pair.
pub fn RowWorth.of(block: Block) -> RowWorth {
  require block.rows.size > 1

  (rows, columns) = (block.tallies(:rows), block.tallies(:columns))
  by_rows = RankedCost.of(Cost.of(rows))
  var column_cost = Cost.of(columns)
  length = min(by_rows.cost.length(), column_cost.length())

  // Any other row differs from a blank one only at its cells, so the columns are costed just once,
  // without a blank row.
  leads = Map<Size, Lead>.of_pairs(columns.kerned.map((glyph, line) => (glyph, Lead.in_line(line))))
  var blank_removed = CostChange {}
  for _, lead in leads { blank_removed.remove_pair(lead, unkerned) }
  blank_removed.apply_to(edit column_cost)
  by_columns = RankedCost.of(column_cost)

  var kerned_rows = Map<Size, Int>()
  for row, cells in block.cells.group_by(cell => cell.row) {
    // At its cells, this row's own pairs go in place of the blank ones.
    var change = CostChange {}, if_blank = CostChange {}
    for cell in cells {
      lead = leads[cell.column]
      change.remove_pair(lead, cell.spacing)
      if_blank.remove_pair(lead, unkerned)
    }

    change.subtract(if_blank)
    line = rows.for_glyph(row)
    rest = min(by_rows.length_after(CostChange.without(line)), by_columns.length_after(change))
    kerned_rows[row] = length_alone(line) + rest - length
  }

  rest = min(by_rows.length_after(CostChange.without(rows.blank)), by_columns.cost.length())
  RowWorth { kerned_rows, blank_row: rest - length }
}

fn length_alone(line: Tally) -> Int {
  line.size - max(line.count(unkerned), line.highest_count() - 1)
}

// The spacings that lead in a line: its commonest, and those that are one pair short of that. No
// others can gain or lose the line's vote when it loses one pair.
data Lead { commonest: Set<Spacing> = Set(), runners_up: List<Spacing> = [] }

fn Lead.in_line(line: Tally) -> Lead {
  most = line.highest_count()
  var lead = Lead {}
  for spacing, count in line.counts {
    if count == most { lead.commonest.add(spacing) }
    if count == most - 1 { lead.runners_up.push(spacing) }
  }

  lead
}

// What's to be added to a Cost. Any of these numbers may be negative.
data CostChange { added_entries: Int = 0, added_votes: Map<Spacing, Int> = Map() }

// A whole line goes, with its entries and its votes.
fn CostChange.without(line: Tally) -> CostChange {
  var change = CostChange { added_entries: -line_entries(line) }
  line.each_commonest(spacing => change.add_votes(spacing, -1))
  change
}

// Takes a pair with this spacing out of a line that has other pairs.
fn CostChange.remove_pair(edit self, lead: Lead, spacing: Spacing) {
  is_commonest = lead.commonest.has(spacing)
  if is_commonest and lead.commonest.size == 1 {
    // As many pairs differ as before, but the runners-up now tie for the lead.
    for other in lead.runners_up { @add_votes(other, 1) }
  } else {
    // One pair fewer differs, and a spacing that shared the lead loses it.
    @added_entries -= 1
    if is_commonest { @add_votes(spacing, -1) }
  }
}

fn CostChange.subtract(edit self, other: CostChange) {
  @added_entries -= other.added_entries
  for spacing, votes in other.added_votes { @add_votes(spacing, -votes) }
}

fn CostChange.add_votes(edit self, spacing: Spacing, votes: Int) {
  @added_votes.get_or_insert(spacing, 0) += votes
}

fn CostChange.apply_to(self, edit cost: Cost) {
  cost.entries += @added_entries
  for spacing, votes in @added_votes { cost.votes.get_or_insert(spacing, 0) += votes }
}

// A cost, and its spacings with the most voted first. With those, the best base after a small
// change can be found without going through all the votes.
data RankedCost { cost: Cost, spacings: List<Spacing> }

fn RankedCost.of(take cost: Cost) -> RankedCost {
  ranked = cost.votes.keys().sorted_by(spacing => -cost.votes[spacing])
  RankedCost { cost, spacings: ranked }
}

// The best base is then the first spacing whose votes are unchanged, or one of those that changed.
fn RankedCost.length_after(self, change: CostChange) -> Int {
  unchanged = @spacings.first_where(spacing => not change.added_votes.has(spacing))
  var most_votes = if unchanged is some(spacing) { @cost.votes[spacing] } else { 0 }
  for spacing, added in change.added_votes {
    most_votes = max(most_votes, (@cost.votes.get(spacing) else 0) + added)
  }

  @cost.entries + change.added_entries - most_votes
}
