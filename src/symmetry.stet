// Recognizing a grid after it has been rotated or mirrored.
part proofs/symmetry

import bytes { Bytes }
import sha256
import ./grid { blank, Cell, Grid, is_square, max_side, Region, Rows }

// Two grids have the same fingerprint when one is a rotation or a mirror image of the other, in
// both its clues and its regions.
//
// Fingerprints are saved as the record of which grids a tester has had. If you change how they're
// worked out, the saved ones have to be replaced too.
pub type Fingerprint = [u8; 32]

pub fn fingerprint_of(grid: Grid) -> Fingerprint {
  claim never panics

  // A grid and its images all have the same eight views, and so the same least one.
  views = Orientation.all.map(orientation => bytes.encode(view(grid, orientation)))
  sha256.sha256(views.min() else panic("there are eight views"))
}

// A grid and a solution of it, turned together in each of the eight ways.
pub type SolvedViews { views: List<(View, Rows)> }

pub fn SolvedViews.new(grid: Grid, solution: Rows) -> SolvedViews {
  SolvedViews {
    views: Orientation.all.map(turn => (view(grid, turn), moved_numbers(solution, turn))),
  }
}

// The solution, turned in each way that makes its grid look like `target`. A symmetrical grid has
// several, and if it needs no turning, that way is first.
pub fn SolvedViews.lined_up_with(self, target: Grid) -> List<Rows> {
  wanted = view(target, :upright)
  @views.filter_map(((shown, solution)) => if shown == wanted { solution } else { none })
}

// ## What it means to be the same grid, as the spec gives it

pub proof fn images_share_a_fingerprint(a: Grid, b: Grid) {
  claim if is_same_grid(a, b) { fingerprint_of(a) == fingerprint_of(b) }

  prove every turns in 0..4 {
    every mirrors: Bool {
      if is_image(a, b, mirrors, turns) { fingerprint_of(a) == fingerprint_of(b) }
    }
  } by {
    image_has_same_fingerprint(a, b, mirrors, turns)
  }
}

// `b` is `a` after it has been mirrored or not, and then given up to three quarter turns.
pub spec fn is_same_grid(a: Grid, b: Grid) -> Bool {
  opaque
  any turns in 0..4 { is_image(a, b, false, turns) or is_image(a, b, true, turns) }
}

// The regions and their cells may be listed in any order.
spec fn is_image(a: Grid, b: Grid, mirrors: Bool, turns: Int) -> Bool {
  side = a.clues.size
  b.clues.size == side
    and (every row in 0..side {
      every column in 0..side {
        clue_at(b.clues, turned((row, column), side, mirrors, turns)) == a.clues[row][column]
      }
    })
    and (every from in a.regions {
      any to in b.regions { is_turned_region(from, to, side, mirrors, turns) }
    })
    and (every to in b.regions {
      any from in a.regions { is_turned_region(from, to, side, mirrors, turns) }
    })
}

spec fn is_turned_region(from: Region, to: Region, side: Int, mirrors: Bool, turns: Int) -> Bool {
  (every cell in from {
    any image in to { image == turned(cell, side, mirrors, turns) }
  })
    and (every image in to {
      any cell in from { image == turned(cell, side, mirrors, turns) }
    })
}

spec fn turned(cell: Cell, side: Int, mirrors: Bool, turns: Int) -> Cell {
  start = if mirrors { (cell.0, side - 1 - cell.1) } else { cell }
  match turns {
    0 => start
    1 => clockwise(start, side)
    2 => clockwise(clockwise(start, side), side)
    else => clockwise(clockwise(clockwise(start, side), side), side)
  }
}

spec fn clockwise(cell: Cell, side: Int) -> Cell { (cell.1, side - 1 - cell.0) }

spec fn clue_at(clues: Rows, cell: Cell) -> Int? { clues.get(cell.0)?.get(cell.1) }

// ## The eight views of a grid

table Orientation | transposes: Bool | flips_rows: Bool | flips_columns: Bool {
  upright         | false            | false            | false
  quarter_turn    | true             | false            | true
  half_turn       | false            | true             | true
  quarter_back    | true             | true             | false
  left_to_right   | false            | false            | true
  top_to_bottom   | false            | true             | false
  main_diagonal   | true             | false            | false
  other_diagonal  | true             | true             | true
}

fn Orientation.move(self, cell: Cell, side: Int) -> Cell {
  (row, column) = if @transposes { (cell.1, cell.0) } else { cell }
  (
    if @flips_rows { side - 1 - row } else { row },
    if @flips_columns { side - 1 - column } else { column },
  )
}

// What a tester would see on the page, whatever order the regions and their cells were listed in.
data View is Bytes { clues: Rows, regions: List<Region> }

fn view(grid: Grid, orientation: Orientation) -> View {
  claim is_view(result, grid, orientation)

  View { clues: moved_numbers(grid.clues, orientation), regions: moved_regions(grid, orientation) }
}

fn moved_numbers(numbers: Rows, orientation: Orientation) -> Rows {
  require numbers.size <= max_side and is_square(numbers, numbers.size)
  claim has_moved_numbers(result, numbers, orientation)

  side = numbers.size
  var moved = List.filled(side, List.filled(side, blank))
  for row in 0..side {
    for column in 0..side {
      invariant every r in 0..=row {
        every c in 0..side {
          if r < row or c < column {
            clue_at(moved, lands(orientation, (r, c), side)) == numbers[r][c]
          }
        }
      }

      (new_row, new_column) = orientation.move((row, column), side)
      moved[new_row][new_column] = numbers[row][column]
    }
  }

  moved
}

fn moved_regions(grid: Grid, orientation: Orientation) -> List<Region> {
  claim has_moved_regions(result, grid, orientation)

  sorted_once_each(grid.regions.map(region => moved_region(region, orientation, grid.side())))
}

fn sorted_once_each(take regions: List<Region>) -> List<Region> {
  claim result.strictly_sorted((a, b) => a < b)
  claim every region in old regions { result.has(region) }
  claim every region in result { (old regions).has(region) }

  regions.sort()
  proof dedup_leaves_no_ties(regions)
  regions.dedup()
  regions
}

fn moved_region(region: Region, orientation: Orientation, side: Int) -> Region {
  claim is_moved_region(result, region, orientation, side)

  var cells = region.map(cell => orientation.move(cell, side))
  cells.sort()
  cells.dedup()  // No cell is repeated, but a Grid doesn't claim that.
  cells
}
