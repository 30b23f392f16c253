// A puzzle's grid, and what it takes to solve one.
import error
import server/store

pub const max_side = 25
pub const max_regions = 100
pub const blank = 0

// A square of numbers, from the top row down.
pub type Rows = List<List<Int>>

// A row and a column, both counted from 0.
pub type Cell = (Int, Int)
pub type Region = List<Cell>

// Regions may overlap, as diagonals do, and needn't cover the grid.
pub type Grid { pub readonly clues: Rows, pub readonly regions: List<Region> }
  claim @clues.size <= max_side
  claim every row in @clues { row.size == @clues.size }
  claim every region in @regions {
    every cell in region { 0 <= cell.0 < @clues.size and 0 <= cell.1 < @clues.size }
  }

pub Grid is store.Row

pub table Flaw     | field: Str | message: error.Sentence {
  not_square       | "clues"    | "has to be a square of 1 to 25 rows"
  bad_number       | "clues"    | "can only hold 0 for a blank, and 1 up to the number of rows"
  no_blank         | "clues"    | "needs a blank cell, or testers would see the solution"
  too_many_regions | "regions"  | "can hold at most 100 regions"
  bad_region       | "regions"  | "each needs as many different cells of the grid as a row has"
}

pub fn Grid.new(take clues: Rows, take regions: List<Region>) -> Grid {
  claim if succeeds { result.clues == old clues and result.regions == old regions }
  claim if succeeds { result.clues.any(row => row.has(blank)) }

  side = clues.size
  if not (1 <= side <= max_side and is_square(clues, side)) { fail Flaw.not_square }
  if not clues.all(row => row.all(clue => blank <= clue <= side)) { fail Flaw.bad_number }
  if not clues.any(row => row.has(blank)) { fail Flaw.no_blank }
  if regions.size > max_regions { fail Flaw.too_many_regions }
  if not regions.all(region => is_region(region, side)) { fail Flaw.bad_region }
  Grid { clues, regions }
}

pub fn is_square(rows: Rows, side: Int) -> Bool {
  rows.size == side and rows.all(row => row.size == side)
}

fn is_region(cells: Region, side: Int) -> Bool {
  cells.size == side
    and cells.all(((row, column)) => 0 <= row < side and 0 <= column < side)
    and Set.of(cells).size == side
}

pub fn Grid.side(self) -> Size { @clues.size }

pub fn Grid.is_solved_by(self, answer: Rows) -> Bool {
  claim result == solves(self, answer)

  side = @side()
  if not is_square(answer, side) { return false }
  for line in 0..side {
    invariant every done in 0..line { line_is_right(self, answer, done) }

    for column, clue in @clues[line] {
      if clue != blank and clue != answer[line][column] { return false }
    }

    if not holds_each_once(answer[line], side) { return false }
    if not holds_each_once(answer.map(row => row[line]), side) { return false }
  }

  @regions.all(region => holds_each_once(region.map(cell => answer[cell.0][cell.1]), side))
}

fn holds_each_once(numbers: [Int], side: Size) -> Bool {
  claim result == each_once(numbers, side)

  var counts = List.filled(side, 0)
  for at, number in numbers {
    invariant counts.size == side
    invariant every wanted in 1..=side {
      counts[wanted - 1] == numbers[..at].count(n => n == wanted)
    }

    if 1 <= number <= side { counts[number - 1] += 1 }
  }

  counts.all(count => count == 1)
}

// ## The rules of the puzzle, as the spec gives them

pub spec fn solves(grid: Grid, answer: Rows) -> Bool {
  side = grid.clues.size
  answer.size == side
    and (every row in answer { row.size == side })
    and (every line in 0..side { line_is_right(grid, answer, line) })
    and every region in grid.regions { each_once(region.map(cell => answer[cell.0][cell.1]), side) }
}

// The row with this number keeps its clues, and both it and the column hold every number once.
spec fn line_is_right(grid: Grid, answer: Rows, line: Int) -> Bool {
  side = grid.clues.size
  (every column in 0..side {
    grid.clues[line][column] == 0 or grid.clues[line][column] == answer[line][column]
  })
    and each_once(answer[line], side)
    and each_once(answer.map(row => row[line]), side)
}

spec fn each_once(numbers: [Int], side: Int) -> Bool {
  every wanted in 1..=side { numbers.count(n => n == wanted) == 1 }
}
