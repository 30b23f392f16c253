// What happens to the stored data when a tester claims a puzzle.
import error
import ./state { Assignment, State }
import ./symmetry { Fingerprint }

// The puzzle that this tester is working on, and its key among their assignments.
pub data OpenClaim { puzzle_id: Text, fingerprint: Fingerprint }

pub fn open_claim(state: State, tester_id: Str) -> OpenClaim? {
  ((_, fingerprint), assignment) = try state.assignments.find(it => it.open_for, tester_id)
  OpenClaim { puzzle_id: assignment.puzzle_id, fingerprint }
}

// Gives the tester a puzzle whose grid they haven't had, and returns its id.
pub fn hand_out(edit state: State, tester_id: Str) -> Text {
  if open_claim(state, tester_id) is not none {
    fail error.conflict("finish your current puzzle first", code: "already_claimed")
  }

  (puzzle_id, puzzle) = state.puzzles.all().to_list().first_where(((_, offered)) => {
    not state.assignments.has((tester_id, offered.fingerprint))
  }) else fail error.conflict("there's no new puzzle for you", code: "none_left")

  state.assignments.insert((tester_id, puzzle.fingerprint), Assignment {
    puzzle_id,
    outcome: :open,
  })

  puzzle_id
}
