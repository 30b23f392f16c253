// What happens to the stored data when a tester claims a puzzle, and when they return it or the
// editor takes it back.
import error
import ./access
import ./chains
import ./choosing { Offer }
import ./grid { Rows }
import ./results
import ./state { Ambiguity, Assignment, AssignmentKey, Minutes, Outcome, Puzzle, State }
import ./symmetry
import ./votes

// The id of the puzzle that this tester is working on.
pub fn open_claim(state: State, tester_id: Str) -> Text? {
  (_, assignment) = try state.assignments.find(it => it.open_for, tester_id)
  assignment.puzzle_id
}

// Gives the tester a puzzle whose grid they haven't had, and returns its id.
pub fn hand_out(edit state: State, tester_id: Str) -> Text {
  claim if succeeds {
    state.puzzles.row(result) is some(given)
      and is_new_to(old state, tester_id, given)
      and saves_only(old state, state, tester_id, result, :open)
  }

  // A tester who holds no puzzle is refused only when none is new to them.
  claim if is_free(old state, tester_id) {
    every id: Text {
      if (old state).puzzles.row(id) is some(puzzle) and is_new_to(old state, tester_id, puzzle) {
        succeeds
      }
    }
  }

  claim if fails { identical(state, old state) }

  // Whatever the fingerprints say, no grid that they had before looks like this one.
  claim if succeeds and (old state).is_consistent() and state.puzzles.row(result) is some(given) {
    every key: AssignmentKey {
      if key.0 == tester_id and (old state).grid_given(key) is some(had) {
        not symmetry.is_same_grid(had, given.grid)
      }
    }
  }

  if open_claim(state, tester_id) is not none {
    fail error.conflict("finish your current puzzle first", code: "already_claimed")
  }

  puzzle_id = best_for(state, tester_id, available_to(state, tester_id))
    else fail error.conflict("there's no new puzzle for you", code: "none_left")
  puzzle = state.puzzle(puzzle_id)
  key: AssignmentKey = (tester_id, puzzle.fingerprint)
  prove every earlier: AssignmentKey {
    if state.is_consistent() and earlier.0 == tester_id and state.grid_given(earlier) is some(had) {
      not symmetry.is_same_grid(had, puzzle.grid)
    }
  } by {
    state.tells_grids_apart(earlier, puzzle_id)
  }

  state.save_assignment(key, Assignment { puzzle_id, outcome: :open })
  puzzle_id
}

// The ids of the puzzles that this tester may be given, oldest first.
fn available_to(state: State, tester_id: Str) -> List<Text> {
  claim every id in result {
    state.puzzles.row(id) is some(puzzle) and is_new_to(state, tester_id, puzzle)
  }

  claim every id: Text {
    if state.puzzles.row(id) is some(puzzle) and is_new_to(state, tester_id, puzzle) {
      result.has(id)
    }
  }

  state.puzzles.all().keys().filter(id => {
    puzzle = state.puzzle(id)
    not puzzle.is_withdrawn
      and not state.is_ambiguous(puzzle)
      and not state.assignments.has((tester_id, puzzle.fingerprint))
  })
}

fn best_for(state: State, tester_id: Str, puzzle_ids: [Text]) -> Text? {
  claim if result is some(id) { puzzle_ids.has(id) } else { puzzle_ids.is_empty() }

  so_far = results.gather(state)
  own_place = chains.find_tester(so_far.groups, tester_id)
  tried = puzzle_ids.filter(id => so_far.tally(id).handed_out() > 0)
  tried_grids = Set.of(tried.map(id => state.puzzle(id).fingerprint))
  leads = votes.leads_in_doubt(state, so_far)
  offers = puzzle_ids.map(puzzle_id => {
    tally = so_far.tally(puzzle_id)
    Offer {
      puzzle_id,
      handed_out: tally.handed_out(),
      solves: tally.solves,
      is_in_own_group: own_place is some((group, _)) and group.puzzles.has(puzzle_id),
      is_spare_copy: tally.handed_out() == 0
        and tried_grids.has(state.puzzle(puzzle_id).fingerprint),
      is_held: tally.open > 0,
      lead_in_doubt: leads.get(puzzle_id),
    }
  })

  choosing.choose(offers, so_far.shared_puzzles(tester_id))?.puzzle_id
}

// The puzzle is still being tested, and the tester has had no grid with its fingerprint.
spec fn is_new_to(state: State, tester_id: Str, puzzle: Puzzle) -> Bool {
  state.assignments.row((tester_id, puzzle.fingerprint)) is none
    and state.ambiguities.row(puzzle.fingerprint) is none
    and not puzzle.is_withdrawn
}

// Ends the tester's claim on this puzzle, and returns whether the answer is valid.
pub fn take_answer(
  edit state: State,
  tester_id: Str,
  puzzle_id: Str,
  answer: Rows,
  minutes: Minutes,
) -> Bool {
  claim if succeeds {
    state.puzzles.row(puzzle_id) is some(asked)
      and result == grid.solves(asked.grid, answer)
      and saves_only(
        old state,
        state,
        tester_id,
        puzzle_id,
        if result { :solved(minutes) } else { :wrong(minutes) },
      )
  }

  // An answer of the right shape is always taken from a tester who holds the puzzle.
  claim succeeds
    == (holds(old state, tester_id, puzzle_id)
      and (old state).puzzles.row(puzzle_id) is some(asked)
      and has_side(answer, asked.grid.clues.size))
  claim if fails { identical(state, old state) }

  claim if succeeds and state.puzzles.row(puzzle_id) is some(asked) {
    differs = state.solutions.row(puzzle_id) != some(access.for_editor_only(answer))
    was_marked = (old state).ambiguities.row(asked.fingerprint) is not none
    (state.ambiguities.row(asked.fingerprint) is not none) == (was_marked or (result and differs))
  }

  key = key_of_open_claim(state, tester_id, puzzle_id, :tester)
  puzzle = state.puzzle(puzzle_id)

  // An answer of the wrong shape is a slip in sending it, so the tester may try again.
  if not grid.is_square(answer, puzzle.grid.side()) {
    refusal = error.bad_request("isn't the same size as the grid", code: "bad_answer")
    fail error.with_field(refusal, "answer")
  }

  is_valid = puzzle.grid.is_solved_by(answer)
  outcome: Outcome = if is_valid { :solved(minutes) } else { :wrong(minutes) }
  state.save_assignment(key, Assignment { puzzle_id, outcome })

  found = access.for_editor_only(answer)
  if is_valid and found != state.solution_of(puzzle_id) and not state.is_ambiguous(puzzle) {
    state.ambiguities.insert(puzzle.fingerprint, Ambiguity { puzzle_id, tester_id, answer: found })
  }

  is_valid
}

pub fn give_up(edit state: State, tester_id: Str, puzzle_id: Str) {
  claim succeeds == holds(old state, tester_id, puzzle_id)
  claim if succeeds {
    saves_only(old state, state, tester_id, puzzle_id, :gave_up)
  } else {
    identical(state, old state)
  }

  key = key_of_open_claim(state, tester_id, puzzle_id, :tester)
  state.save_assignment(key, Assignment { puzzle_id, outcome: :gave_up })
}

// The tester has seen the grid, so they still can't be given it again.
pub fn take_back(edit state: State, tester_id: Str, puzzle_id: Str) {
  claim succeeds == holds(old state, tester_id, puzzle_id)
  claim if succeeds {
    saves_only(old state, state, tester_id, puzzle_id, :taken_back)
  } else {
    identical(state, old state)
  }

  // Nobody gains or loses a time or a failure, and all else that grades and votes rest on stays.
  claim every tester: Text {
    every id: Text {
      results.stored_time(state, tester, id) == results.stored_time(old state, tester, id)
        and results.has_failed(state, tester, id) == results.has_failed(old state, tester, id)
    }
  }

  claim identical(state.puzzles, (old state).puzzles)
    and identical(state.testers, (old state).testers)
    and identical(state.ambiguities, (old state).ambiguities)
    and state.easy_setting == (old state).easy_setting

  key = key_of_open_claim(state, tester_id, puzzle_id, :editor)
  state.save_assignment(key, Assignment { puzzle_id, outcome: :taken_back })
}

// Who is ending a claim, and what they're told if it's too late.
table Caller | too_late: error.Sentence {
  tester     | "you've already returned this puzzle"
  editor     | "they've already returned this puzzle"
}

// A puzzle that this tester was never given, or that was taken back, gets 404.
fn key_of_open_claim(
  state: State,
  tester_id: Str,
  puzzle_id: Str,
  caller: Caller,
) -> AssignmentKey {
  key: AssignmentKey = (tester_id, error.found(state.puzzles.get(puzzle_id)).fingerprint)
  assignment = error.found(state.assignments.get(key))
  if assignment.puzzle_id != puzzle_id or assignment.outcome is :taken_back {
    fail error.not_found()
  }

  if assignment.outcome is not :open {
    fail error.conflict(caller.too_late, code: "already_returned")
  }

  key
}

// ## Terms for the claims

spec fn is_free(state: State, tester_id: Str) -> Bool {
  every key: AssignmentKey {
    if key.0 == tester_id { state.assignments.row(key)?.outcome != :open }
  }
}

spec fn holds(state: State, tester_id: Str, puzzle_id: Str) -> Bool {
  state.puzzles.row(puzzle_id) is some(puzzle)
    and state.assignments.row((tester_id, puzzle.fingerprint)) is some(assignment)
    and assignment.puzzle_id == puzzle_id
    and assignment.outcome is :open
}

// This tester's attempt at this puzzle now has this outcome, and no other attempt has changed.
spec fn saves_only(
  was: State,
  now: State,
  tester_id: Str,
  puzzle_id: Str,
  outcome: Outcome,
) -> Bool {
  was.puzzles.row(puzzle_id) is some(puzzle)
    and now.assignments.differs_only_at(was.assignments, (tester_id, puzzle.fingerprint))
    and now.assignments.row((tester_id, puzzle.fingerprint)) is some(assignment)
    and assignment.puzzle_id == puzzle_id
    and assignment.outcome == outcome
}

spec fn has_side(rows: Rows, side: Int) -> Bool {
  rows.size == side and every row in rows { row.size == side }
}
