// Grids for the tests.
import ./grid { Grid, Region, Rows }

// Reads rows that are written as "12.. 34.. .... ....".
pub fn rows(picture: Str) -> Rows {
  picture.words().map(row => row.bytes.map(c => if c == '.' { 0 } else { Int(c) - Int('0') }))
}

// Writes rows as `rows` reads them.
pub fn picture_of(numbers: Rows) -> Text {
  numbers.map(row => row.map(n => "{n}").join("")).join(" ").replace("0", ".")
}

// The four 2 by 2 boxes of a 4 by 4 grid.
pub fn boxes() -> List<Region> {
  List.filled_by(4, box => List.filled_by(4, i => (box / 2 * 2 + i / 2, box % 2 * 2 + i % 2)))
}

pub fn boxed(clues: Str) -> Grid { Grid(rows(clues), boxes()) }

pub const solution = "1234 3412 2143 4321"

// Both `solution` and `other_solution` solve these clues.
pub const loose_clues = ".2.4 .4.2 2143 432."
pub const other_solution = "3214 1432 2143 4321"

// A quarter turn clockwise.
pub fn rotated(picture: Rows) -> Rows {
  List.filled_by(picture.size, column => picture.reversed().map(row => row[column]))
}

pub fn mirrored(picture: Rows) -> Rows { picture.map(row => row.reversed()) }

// Clues for `solution` that show its first `count` cells. No two counts give the same grid.
pub fn first_cells(count: Int) -> Text {
  cells = solution.replace(" ", "").first_bytes(count).pad_end(16, '.')
  List.filled_by(4, row => copy cells[row * 4..row * 4 + 4]).join(" ")
}

// Each of these letters has a grid of its own. `other_solution` solves T too.
pub fn clues_for(letter: Str) -> Text {
  first_cells("TABCPQRSUV".find_bytes(letter) else panic("no such letter"))
}
