type Amount = Int where 0 <= it <= 2
type Extent = Int where 1 <= it <= 3

pub fn with_block<T: Owned>(matrix: [List<Int>], use_block: fn(Block) -> T) -> T {
  var cells = List<Cell>()
  for row, line in matrix {
    for column, units in line {
      if units != 0 { cells.push(Cell { row, column, spacing: :whole(units) }) }
    }
  }

  rows = List<Size>.filled_by(matrix.size, at => at)
  columns = List<Size>.filled_by(matrix[0].size, at => at)
  use_block(Block { rows, columns, cells })
}

pub fn plan_of(matrix: [List<Int>]) -> Plan { with_block(matrix, block => block.plan()) }

test "a forgotten pair costs one exception" {
  expect plan_of([[-80, -80], [-80, 0]])
    == Plan { base: :whole(-80), direction: :rows, lines: [], length: 2 }
}

test "a column that differs throughout costs one exception" {
  expect plan_of([[-80, -80, -40], [-80, -80, -40], [-80, -80, -40]])
    == Plan { base: :whole(-80), direction: :columns, lines: [(2, :whole(-40))], length: 2 }
}

test "a stray pair is written by itself" {
  expect plan_of([[0, 0], [0, 5]])
    == Plan { base: unkerned, direction: :rows, lines: [], length: 1 }
}

test "a block that's one glyph across has its exceptions as lines" {
  lines: List<(Size, Spacing)> = [(1, unkerned)]
  expect plan_of([[-80, 0, -80]])
    == Plan { base: :whole(-80), direction: :columns, lines, length: 2 }
  expect plan_of([[-80], [0], [-80]])
    == Plan { base: :whole(-80), direction: :rows, lines, length: 2 }
}

// Tries every base, and for each row, no exception and every exception.
fn fewest_by_rows(matrix: [List<Int>]) -> Int {
  var fewest = Int.max_value()
  for base in 0..=2 {
    var length = if base == 0 { 0 } else { 1 }
    for line in matrix {
      var best = line.count(units => units != base)
      for own in 0..=2 { best = min(best, 1 + line.count(units => units != own)) }
      length += best
    }

    fewest = min(fewest, length)
  }

  fewest
}

test "no plan is shorter than the chosen one" (
  amounts: [Amount; 9],
  height: Extent,
  width: Extent,
) {
  rows = List.filled_by(height, row => List<Int>.filled_by(width, at => amounts[row * 3 + at]))
  columns = List.filled_by(width, column => rows.map(row => row[column]))
  expect plan_of(rows).length == min(fewest_by_rows(rows), fewest_by_rows(columns))
}
