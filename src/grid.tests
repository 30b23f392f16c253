import ./samples { boxed, boxes, loose_clues, other_solution, rows, solution }

const empty = ".... .... .... ...."

test "every answer that follows the rules is accepted" {
  expect boxed(loose_clues).is_solved_by(rows(each(solution, other_solution)))
}

test "an answer has to keep the clues" {
  expect not boxed("1... .... .... ....").is_solved_by(rows(other_solution))
}

test "a repeat in only the rows, only the columns or only the regions is refused" {
  expect not boxed(empty).is_solved_by(rows("1313 2424 3131 4242"))
  expect not boxed(empty).is_solved_by(rows("1234 3412 1234 3412"))

  latin_square = rows("1234 2341 3412 4123")
  expect not boxed(empty).is_solved_by(latin_square)
  expect Grid(rows(empty), []).is_solved_by(latin_square)
}

test "an answer with a blank, a stray number or the wrong shape is refused" {
  answer =
    each(".234 3412 2143 4321", "5234 3452 2543 4325", "1234 3412 2143", "12341 3412 2143 4321", "")
  expect not boxed(empty).is_solved_by(rows(answer))
}

test "regions may overlap" {
  with_diagonal = Grid(rows(empty), boxes() + [[(0, 0), (1, 1), (2, 2), (3, 3)]])
  expect with_diagonal.is_solved_by(rows("1234 3412 4321 2143"))
  expect not with_diagonal.is_solved_by(rows(solution))
}

test "288 of the 576 Latin squares of side 4 fit the boxes" {
  lines = List
    .filled_by(256, n => List.filled_by(4, i => n / 4.pow(i) % 4 + 1))
    .filter(line => Set.of(line).size == 4)
  (plain, with_boxes) = (Grid(rows(empty), []), boxed(empty))
  var latin = 0, fitting = 0
  for a in lines {
    for b in lines {
      for c in lines {
        answer: Rows = [a, b, c, List.filled_by(4, i => 10 - a[i] - b[i] - c[i])]
        if plain.is_solved_by(answer) { latin += 1 }
        if with_boxes.is_solved_by(answer) { fitting += 1 }
      }
    }
  }

  expect (latin, fitting) == (576, 288)
}

test "a flawed grid is refused, with the reason" {
  expect Grid(rows(each("", "1. .", "1.. ...")), []) fails :not_square
  expect Grid(List.filled(26, List.filled(26, 0)), []) fails :not_square
  expect Grid([[each(-1, 3), 0], [0, 0]], []) fails :bad_number
  expect Grid(rows(solution), []) fails :no_blank
  expect Grid(rows(empty), List.filled(101, boxes()[0])) fails :too_many_regions
  expect Grid(rows(".. .."), [[(0, 0)]]) fails :bad_region
  expect Grid(rows(".. .."), [[(0, 0), each((0, 0), (0, 2), (-1, 0))]]) fails :bad_region
}
