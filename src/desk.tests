import ./histories { put_puzzle, put_tester }
import ./samples { first_cells, other_solution, rows, solution }

// The puzzles' ids are "0", "1" and so on, and so are the testers'.
fn desk_with(clue_counts: [Int], tester_count: Size) -> State {
  var state = State()
  for id in 0..tester_count { put_tester(edit state, "{id}") }
  for id, count in clue_counts { put_puzzle(edit state, "{id}", first_cells(count)) }
  state
}

fn solve(edit state: State, tester_id: Str, puzzle_id: Str) {
  expect take_answer(edit state, tester_id, puzzle_id, rows(solution), 10)
}

fn group_count(state: State) -> Int { results.gather(state).groups.size }

test "testers who start together get different puzzles, and their next ones link them all" {
  var state = desk_with([1, 2, 3, 4, 5, 6, 7, 8, 9], 4)
  firsts = List.filled_by(4, tester => hand_out(edit state, "{tester}"))
  expect firsts == ["0", "1", "2", "3"]
  for tester, id in firsts { solve(edit state, "{tester}", id) }
  expect group_count(state) == 4

  for tester in 0..3 {
    solve(edit state, "{tester}", hand_out(edit state, "{tester}"))
    expect group_count(state) == 3 - tester
  }
}

test "a newcomer repeats three solved puzzles, and then takes a fresh one" {
  var state = desk_with([1, 2, 3, 4, 5, 6], 2)
  for _ in 0..5 { solve(edit state, "0", hand_out(edit state, "0")) }
  for expected in ["0", "1", "2", "5", "3", "4"] {
    expect hand_out(edit state, "1") == expected
    solve(edit state, "1", expected)
  }
}

test "two testers who work side by side are linked, though each grid was uploaded twice" {
  var state = desk_with([1, 1, 2, 2, 3, 3, 4, 4], 2)
  for _ in 0..4 {
    held = List.filled_by(2, tester => hand_out(edit state, "{tester}"))
    for tester, id in held { solve(edit state, "{tester}", id) }
  }

  expect group_count(state) == 1
}

type Few = Int where 0 <= it < 3
type Ending = usual_answer | other_answer | wrong_answer | gives_up | taken_back

// Puzzles "1" and "2" are the same grid, and `other_solution` only solves "0".
test "a tester gets each grid once, and is refused only when none is left" (
  turns: List<(Few, Ending)>,
) {
  counts = [0, 5, 5, 6]
  var state = desk_with(counts, 3), had = List.filled(3, Set<Int>()), is_marked = false
  for (tester, ending) in turns {
    left = counts.filter(count => not had[tester].has(count) and not (is_marked and count == 0))
    if left.is_empty() {
      expect hand_out(edit state, "{tester}") fails error.Error { status: 409, .. }
      continue
    }

    id = hand_out(edit state, "{tester}")
    count = counts[id.to_int() else panic("an id is a number")]
    expect left.has(count)
    had[tester].add(count)
    match ending {
      :usual_answer => solve(edit state, "{tester}", id)
      :other_answer => {
        expect take_answer(edit state, "{tester}", id, rows(other_solution), 10) == (count == 0)
        if count == 0 { is_marked = true }
      }
      :wrong_answer => {
        expect not take_answer(edit state, "{tester}", id, rows("1111 2222 3333 4444"), 10)
      }
      :gives_up => give_up(edit state, "{tester}", id)
      :taken_back => take_back(edit state, "{tester}", id)
    }

    expect state.ambiguities.size() == if is_marked { 1 } else { 0 }
  }
}

type OneOfFour = Int where 0 <= it < 4

// The proof of `choose` takes its offers on trust, so this checks them. A turn is a claim or, if
// the tester holds a puzzle, its return, so that claims overlap.
test "if a solve could join a tester to another group, they're given such a puzzle" (
  turns: List<(OneOfFour, Bool)>,
) {
  var state = desk_with([1, 2, 3, 4, 5, 6], 4)
  var had = List.filled(4, Set<Text>()), solved = List.filled(4, Set<Text>())
  for (tester, solves_it) in turns {
    if open_claim(state, "{tester}") is some(held) {
      if solves_it {
        solve(edit state, "{tester}", held)
        solved[tester].add(held)
      } else {
        give_up(edit state, "{tester}", held)
      }
    } else if had[tester].size < 6 {
      var own = copy solved[tester]
      for _ in solved {
        for theirs in solved {
          if theirs.has_any(own) { own.add_all(theirs) }
        }
      }

      links = solved.flat_map(theirs => theirs.difference(own).difference(had[tester]).keys())
      id = hand_out(edit state, "{tester}")
      expect links.is_empty() or links.has(id)
      had[tester].add(id)
    }
  }
}

// The tester solves the puzzle that they hold, or else claims one, if any is left.
fn take_turn(edit state: State, tester_id: Str) {
  if open_claim(state, tester_id) is some(held) {
    solve(edit state, tester_id, held)
  } else if not available_to(state, tester_id).is_empty() {
    _ = hand_out(edit state, tester_id)
  }
}

type ClueCount = Int where 1 <= it <= 8
type Book = List<ClueCount> where 1 <= it.size <= 24

// Equal counts are copies of one grid.
test "testers who solve all that they're given end in one group, whatever the book and the timing" (
  book: Book,
  turns: List<OneOfFour>,
) {
  var state = desk_with(book, 4)
  for tester in turns { take_turn(edit state, "{tester}") }
  for _ in 0..2 * Set.of(book).size {
    for tester in 0..4 { take_turn(edit state, "{tester}") }
  }

  expect group_count(state) == 1
}

// The desks differ only in that on one of them, tester "4" claims puzzles and has each taken back.
test "a claim that was taken back changes nobody else's puzzle" (
  book: Book,
  turns: List<(OneOfFour, Bool)>,
) {
  var state = desk_with(book, 5), undisturbed = desk_with(book, 5)
  for (tester, is_disturbed) in turns {
    if is_disturbed { take_turn(edit state, "4") }
    if open_claim(state, "4") is some(held) { take_back(edit state, "4", held) }
    take_turn(edit state, "{tester}")
    take_turn(edit undisturbed, "{tester}")
    expect open_claim(state, "{tester}") == open_claim(undisturbed, "{tester}")
  }
}
