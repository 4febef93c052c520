import random
import ./block { plan_of, with_block }

test "a row saves what planning the block again without it shows" (seed: u64) {
  var rng = random.new(seed)
  for height in 2..=7 {
    for width in 1..=6 {
      variety = 2 + rng.below(3)
      matrix = List.filled_by(height, _ => List<Int>.filled_by(width, _ => rng.below(variety)))
      worth = with_block(matrix, block => RowWorth.of(block))
      for row, line in matrix {
        apart = plan_of([line]).length + plan_of(matrix[..row] + matrix[row + 1..]).length
        expect (worth.kerned_rows.get(row) else worth.blank_row) == apart - plan_of(matrix).length
      }
    }
  }
}
