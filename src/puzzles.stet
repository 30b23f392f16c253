// The editor's routes for her puzzles.
import error
import json { Json }
import server/http { Created, Reply, Request, Response }
import server/verbs { Verbs }
import ./access { Editor }
import ./grid { Grid, Region, Rows }
import ./state { Ambiguity, database, Minutes, Puzzle, State, Title }
import ./symmetry

pub fn add_routes(edit router: http.Router<Text>) {
  router.write("POST /puzzles", upload)
  router.read("GET /puzzles", list)
  router.read("GET /puzzles/:id", show)
  router.write("DELETE /puzzles/:id", withdraw)
}

data Upload is Json { title: Title, clues: Rows, regions: List<Region>, solution: Rows }

data Summary { id: Text, title: Text, copy_of: Text?, ambiguous: Bool, withdrawn: Bool }
Summary is Json { writes_null = true }

fn upload(editor: Editor, request: Request, new: Upload) -> Response {
  new_grid = Grid(new.clues, new.regions) catch flaw {
    fail error.with_field(error.bad_request(flaw.message, code: "bad_grid"), flaw.field)
  }

  if not new_grid.is_solved_by(new.solution) {
    refusal = error.bad_request("doesn't solve the grid", code: "bad_solution")
    fail error.with_field(refusal, "solution")
  }

  database.write(request, editor, (state, tx) => {
    (id, puzzle) = (tx.new_id(), Puzzle(new.title, new_grid))
    mark_if_it_disagrees(edit state, puzzle, new.solution)
    state.puzzles.insert(id, puzzle)
    state.solutions.insert(id, access.for_editor_only(new.solution))
    Created(summary(state, id, puzzle)).respond()
  })
}

// Marks a new puzzle's grid as ambiguous if an earlier copy of it has a different solution.
fn mark_if_it_disagrees(edit state: State, puzzle: Puzzle, solution: Rows) {
  if state.is_ambiguous(puzzle) { return }
  (puzzle_id, answer) = first_disagreement(state, puzzle, solution) else return
  mark = Ambiguity { puzzle_id, tester_id: none, answer: access.for_editor_only(answer) }
  state.ambiguities.insert(puzzle.fingerprint, mark)
}

// The id of the earliest copy that has a different solution, and `solution` turned that way up.
fn first_disagreement(state: State, puzzle: Puzzle, solution: Rows) -> (Text, Rows)? {
  claim if result is some((id, answer)) {
    state.puzzles.row(id) is some(earlier)
      and earlier.fingerprint == puzzle.fingerprint
      and grid.solves(earlier.grid, answer)
      and state.solutions.row(id) is some(stored)
      and stored != access.for_editor_only(answer)
  }

  views = symmetry.SolvedViews(puzzle.grid, solution)
  for row in state.puzzles.all_with_key(it => it.fingerprint, puzzle.fingerprint) {
    (id, earlier) = (row.key(), row.value())
    for answer in views.lined_up_with(earlier.grid) {
      if access.for_editor_only(answer) == state.solution_of(id) { continue }

      // A mark is for good, so don't take the turning on trust.
      if not earlier.grid.is_solved_by(answer) { panic("a solution turns with its grid") }
      return (id, answer)
    }
  }

  none
}

fn summary(state: State, id: Str, puzzle: Puzzle) -> Summary {
  Summary {
    id,
    title: puzzle.title,
    copy_of: state.copy_of(id, puzzle),
    ambiguous: state.is_ambiguous(puzzle),
    withdrawn: puzzle.is_withdrawn,
  }
}

type PageSize = Int where 1 <= it <= 500
data Wanted is http.Query { from: Text = "", limit: PageSize = 100 }

data Listing { puzzles: List<Summary>, next: Text? }
Listing is Json { writes_null = true }

fn list(_: Editor, request: Request, wanted: Wanted) -> Listing {
  database.read(request, state => {
    page = state.puzzles.all()
      .page(wanted.from, wanted.limit, (id, puzzle) => summary(state, id, puzzle))
    Listing { puzzles: page.items, next: page.next }
  })
}

data Attempt is Json { tester: Text, outcome: Text, minutes: Minutes? = none }

fn attempts_at(state: State, puzzle_id: Str) -> List<Attempt> {
  state.assignments.all_with_key(it => it.puzzle, puzzle_id).filter_map(row => {
    tester = state.tester(row.key().0).name
    match row.value().outcome {
      :open => Attempt { tester, outcome: "open" }
      :solved(minutes) => Attempt { tester, outcome: "solved", minutes }
      :wrong(minutes) => Attempt { tester, outcome: "wrong", minutes }
      :gave_up => Attempt { tester, outcome: "gave_up" }
      :taken_back => none
    }
  })
}

// `puzzle` is the copy of the grid that the tester had, which says which way up `answer` is. If
// there's no tester, it's the copy that a later upload disagreed with.
data OtherSolution { puzzle: Text, tester: Text?, answer: Rows }
OtherSolution is Json { writes_null = true }

data Details {
  id: Text,
  title: Text,
  copy_of: Text?,
  ambiguous: Bool,
  withdrawn: Bool,
  clues: Rows,
  regions: List<Region>,
  solution: Rows,
  other_solution: OtherSolution?,
  attempts: List<Attempt>,
}

Details is Json { writes_null = true }

fn show(editor: Editor, request: Request, id: Str) -> Details {
  database.read(request, state => {
    puzzle = error.found(state.puzzles.get(id))
    Details {
      id,
      title: puzzle.title,
      copy_of: state.copy_of(id, puzzle),
      ambiguous: state.is_ambiguous(puzzle),
      withdrawn: puzzle.is_withdrawn,
      clues: puzzle.grid.clues,
      regions: puzzle.grid.regions,
      solution: access.show_to_editor(editor, state.solution_of(id)),
      other_solution: state.ambiguities.get(puzzle.fingerprint).map(mark => OtherSolution {
        puzzle: mark.puzzle_id,
        tester: mark.tester_id.map(tester_id => state.tester(tester_id).name),
        answer: access.show_to_editor(editor, mark.answer),
      }),
      attempts: attempts_at(state, id),
    }
  })
}

// The puzzle stays on record, since its times still show how fast its testers are.
fn withdraw(editor: Editor, request: Request, id: Str) -> Response {
  database.write(request, editor, (state, _) => {
    if not state.puzzles.update(id, puzzle => { puzzle.is_withdrawn = true }) {
      fail error.not_found()
    }

    http.empty(204)
  })
}
