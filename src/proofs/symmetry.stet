// Why a grid and its images have the same fingerprint. Each view is fixed by the grid and the
// orientation alone, and the eight views of an image pair off with the original's.
part of symmetry

// Where a cell ends up.
spec fn lands(orientation: Orientation, cell: Cell, side: Int) -> Cell {
  (row, column) = if orientation.transposes { (cell.1, cell.0) } else { cell }
  (
    if orientation.flips_rows { side - 1 - row } else { row },
    if orientation.flips_columns { side - 1 - column } else { column },
  )
}

spec fn is_page(clues: Rows, side: Int) -> Bool {
  clues.size == side and every row in clues { row.size == side }
}

spec fn has_moved_numbers(moved: Rows, numbers: Rows, orientation: Orientation) -> Bool {
  side = numbers.size
  is_page(numbers, side) and is_page(moved, side) and every r in 0..side {
    every c in 0..side {
      clue_at(moved, lands(orientation, (r, c), side)) == numbers[r][c]
    }
  }
}

spec fn is_moved_region(
  cells: Region,
  region: Region,
  orientation: Orientation,
  side: Int,
) -> Bool {
  cells.strictly_sorted((a, b) => a < b)
    and (every cell in region {
      any moved in cells { moved == lands(orientation, cell, side) }
    })
    and (every moved in cells {
      any cell in region { moved == lands(orientation, cell, side) }
    })
}

spec fn has_moved_regions(regions: [Region], grid: Grid, orientation: Orientation) -> Bool {
  side = grid.clues.size
  regions.strictly_sorted((a, b) => a < b)
    and (every region in grid.regions {
      any cells in regions { is_moved_region(cells, region, orientation, side) }
    })
    and every cells in regions {
      any region in grid.regions { is_moved_region(cells, region, orientation, side) }
    }
}

spec fn is_view(shown: View, grid: Grid, orientation: Orientation) -> Bool {
  has_moved_numbers(shown.clues, grid.clues, orientation)
    and has_moved_regions(shown.regions, grid, orientation)
}

proof fn dedup_leaves_no_ties(regions: [Region]) {
  require regions.sorted((a, b) => a < b)
  claim regions.deduped().strictly_sorted((a, b) => a < b)

  spec kept = regions.deduped()
  prove every j in 0..kept.size {
    every i in 0..j { kept[i] < kept[j] }
  } by {
    prove not kept[j] < kept[j - 1] and not kept[j - 1] < kept[i] and kept[j] != kept[j - 1]
  }
}

// Mirroring and turning a cell, and then moving it by `second`, is the same as moving it by
// `whole`.
spec fn adds_up(mirrors: Bool, turns: Int, second: Orientation, whole: Orientation) -> Bool {
  lands(second, turned((0, 1), 4, mirrors, turns), 4) == lands(whole, (0, 1), 4)
}

proof fn one_cell_decides(
  mirrors: Bool,
  turns: Int,
  second: Orientation,
  whole: Orientation,
  side: Int,
) {
  require adds_up(mirrors, turns, second, whole)
  claim every cell: Cell {
    lands(second, turned(cell, side, mirrors, turns), side) == lands(whole, cell, side)
  }
}

proof fn orientations_pair_off(mirrors: Bool, turns: Int) {
  claim every second in Orientation.all {
    any whole in Orientation.all { adds_up(mirrors, turns, second, whole) }
  }

  claim every whole in Orientation.all {
    any second in Orientation.all { adds_up(mirrors, turns, second, whole) }
  }
}

proof fn same_clues(
  a: Grid,
  b: Grid,
  mirrors: Bool,
  turns: Int,
  second: Orientation,
  whole: Orientation,
  of_a: Rows,
  of_b: Rows,
) {
  require is_image(a, b, mirrors, turns), adds_up(mirrors, turns, second, whole)
  require has_moved_numbers(of_a, a.clues, whole), has_moved_numbers(of_b, b.clues, second)
  claim of_a == of_b

  spec side = a.clues.size
  prove every row in 0..side { of_a[row] == of_b[row] } by {
    prove every column in 0..side { of_a[row][column] == of_b[row][column] } by {
      spec cell = source(whole, (row, column), side)
      one_cell_decides(mirrors, turns, second, whole, side)
      prove 0 <= cell.0 < side and 0 <= cell.1 < side and lands(whole, cell, side) == (row, column)
    }
  }
}

// Undoes `lands`.
spec fn source(orientation: Orientation, cell: Cell, side: Int) -> Cell {
  row = if orientation.flips_rows { side - 1 - cell.0 } else { cell.0 }
  column = if orientation.flips_columns { side - 1 - cell.1 } else { cell.1 }
  if orientation.transposes { (column, row) } else { (row, column) }
}

proof fn same_region(
  from: Region,
  to: Region,
  side: Int,
  mirrors: Bool,
  turns: Int,
  second: Orientation,
  whole: Orientation,
  of_a: Region,
  of_b: Region,
) {
  require is_turned_region(from, to, side, mirrors, turns), adds_up(mirrors, turns, second, whole)
  require is_moved_region(of_a, from, whole, side), is_moved_region(of_b, to, second, side)
  claim identical(of_a, of_b)

  // Each cell lands in the same place either way, and a set of cells has one sorted order.
  one_cell_decides(mirrors, turns, second, whole, side)
  prove every cell in of_a { of_b.has(cell) }
  same_members_sorted(of_a, of_b, (a, b) => a < b)
}

proof fn same_regions(
  a: Grid,
  b: Grid,
  mirrors: Bool,
  turns: Int,
  second: Orientation,
  whole: Orientation,
  of_a: [Region],
  of_b: [Region],
) {
  require is_image(a, b, mirrors, turns), adds_up(mirrors, turns, second, whole)
  require has_moved_regions(of_a, a, whole), has_moved_regions(of_b, b, second)
  claim identical(of_a, of_b)

  spec side = a.clues.size
  prove every from in a.regions {
    every to in b.regions {
      every x in of_a {
        every y in of_b {
          if is_turned_region(from, to, side, mirrors, turns)
              and is_moved_region(x, from, whole, side)
              and is_moved_region(y, to, second, side) {
            identical(x, y)
          }
        }
      }
    }
  } by {
    same_region(from, to, side, mirrors, turns, second, whole, x, y)
  }

  same_members_sorted(of_a, of_b, (x, y) => x < y)
}

proof fn image_has_same_fingerprint(a: Grid, b: Grid, mirrors: Bool, turns: Int) {
  require is_image(a, b, mirrors, turns)
  claim fingerprint_of(a) == fingerprint_of(b)

  orientations_pair_off(mirrors, turns)
  prove every second in Orientation.all {
    every whole in Orientation.all {
      if adds_up(mirrors, turns, second, whole)
          and view(a, whole) returns of_a
          and view(b, second) returns of_b {
        identical(of_a, of_b)
      }
    }
  } by {
    same_clues(a, b, mirrors, turns, second, whole, view(a, whole).clues, view(b, second).clues)
    same_regions(
      a,
      b,
      mirrors,
      turns,
      second,
      whole,
      view(a, whole).regions,
      view(b, second).regions,
    )
  }
}
