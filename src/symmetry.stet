// Recognizing a grid after it has been rotated or mirrored.
import bytes { Bytes }
import sha256
import ./grid { blank, Cell, Grid, Region, Rows }

// Two grids have the same fingerprint when one is a rotation or a mirror image of the other, in
// both its clues and its regions.
//
// Fingerprints are saved as the record of which grids a tester has had. If you change how they're
// worked out, the saved ones have to be replaced too.
pub type Fingerprint = [u8; 32]

pub fn fingerprint_of(grid: Grid) -> Fingerprint {
  // A grid and its images all have the same eight views, and so the same least one.
  views = Orientation.all.map(orientation => bytes.encode(view(grid, orientation)))
  sha256.sha256(views.min() else panic("there are eight views"))
}

table Orientation | transposes: Bool | flips_rows: Bool | flips_columns: Bool {
  upright         | false            | false            | false
  quarter_turn    | true             | false            | true
  half_turn       | false            | true             | true
  quarter_back    | true             | true             | false
  left_to_right   | false            | false            | true
  top_to_bottom   | false            | true             | false
  main_diagonal   | true             | false            | false
  other_diagonal  | true             | true             | true
}

fn Orientation.move(self, cell: Cell, side: Int) -> Cell {
  (row, column) = if @transposes { (cell.1, cell.0) } else { cell }
  (
    if @flips_rows { side - 1 - row } else { row },
    if @flips_columns { side - 1 - column } else { column },
  )
}

// What a tester would see on the page, whatever order the regions and their cells were listed in.
data View is Bytes { clues: Rows, regions: List<Region> }

fn view(grid: Grid, orientation: Orientation) -> View {
  side = grid.side()
  var clues = List.filled(side, List.filled(side, blank))
  for row in 0..side {
    for column in 0..side {
      (new_row, new_column) = orientation.move((row, column), side)
      clues[new_row][new_column] = grid.clues[row][column]
    }
  }

  var regions =
    grid.regions.map(region => region.map(cell => orientation.move(cell, side)).sorted())
  regions.sort()
  regions.dedup()
  View { clues, regions }
}
