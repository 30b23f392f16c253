// Proves that a tester's replies don't depend on a stored solution. Nothing calls this code.
//
// `POST /claims` is left out, since its choice reads the marks in a loop, where the prover can't
// compare two runs. The two-worlds tests in main.tests cover it.
part of solving

// Add a case for each new route of a tester's.
pub type Call = current | answer(puzzle_id: Text, sent: Returned) | give_up(puzzle_id: Text)

// The editor's solution to a puzzle, or the one that a tester found for a grid.
pub type Secret = uploaded(puzzle_id: Text) | found(fingerprint: Fingerprint)

// Replacing a stored solution makes no difference to the reply, or to the refusal.
pub fn solution_changes_no_reply(
  state: State,
  user_id: Str,
  call: Call,
  secret: Secret,
  other: Rows,
) -> ProofOnly<Bool> fails nothing {
  claim result

  before = ending_of(copy state, user_id, call)
  after = ending_of(with_solution(copy state, secret, other), user_id, call)
  proof_only(identical(before, after))
}

fn with_solution(take state: State, secret: Secret, solution: Rows) -> State {
  stored = access.for_editor_only(solution)
  match secret {
    :uploaded(id) => if state.solutions.has(id) { state.solutions.put(id, stored) }
    :found(fingerprint) => if state.ambiguities.get(fingerprint) is some(mark) {
      state.ambiguities.put(fingerprint, Ambiguity { ..mark, answer: stored })
    }
  }

  state
}

type Ending = shown(Sheet) | replied(Response) | refused(error.Error)

fn ending_of(take state: State, user_id: Str, call: Call) -> Ending {
  // allow(lost-edit): only the reply is compared
  reply_to(edit state, user_id, call) catch refusal { :refused(refusal) }
}

fn reply_to(edit state: State, user_id: Str, call: Call) -> Ending {
  match call {
    :current => :shown(current_sheet(state, user_id))
    :answer(id, sent) => :replied(reply_to_answer(edit state, user_id, id, sent))
    :give_up(id) => :replied(reply_to_give_up(edit state, user_id, id))
  }
}
