// The editor's routes for her puzzles.
import error
import json { Json }
import server/http { Created, Reply, Request, Response }
import server/verbs { Verbs }
import ./access { Editor }
import ./grid { Grid, Region, Rows }
import ./state { database, Puzzle, State, Title }

pub fn add_routes(edit router: http.Router<Text>) {
  router.write("POST /puzzles", upload)
  router.read("GET /puzzles", list)
  router.read("GET /puzzles/:id", show)
}

data Upload is Json { title: Title, clues: Rows, regions: List<Region>, solution: Rows }
data Summary is Json { id: Text, title: Text }

fn upload(editor: Editor, request: Request, new: Upload) -> Response {
  new_grid = Grid(new.clues, new.regions) catch flaw {
    fail error.with_field(error.bad_request(flaw.message, code: "bad_grid"), flaw.field)
  }

  if not new_grid.is_solved_by(new.solution) {
    refusal = error.bad_request("doesn't solve the grid", code: "bad_solution")
    fail error.with_field(refusal, "solution")
  }

  puzzle = Puzzle(new.title, new_grid)
  database.write(request, editor, (state, tx) => {
    id = tx.new_id()
    state.puzzles.insert(id, puzzle)
    state.solutions.insert(id, access.for_editor_only(new.solution))
    Created(summary(id, puzzle)).respond()
  })
}

fn summary(id: Str, puzzle: Puzzle) -> Summary { Summary { id, title: puzzle.title } }

type PageSize = Int where 1 <= it <= 500
data Wanted is http.Query { from: Text = "", limit: PageSize = 100 }

data Listing { puzzles: List<Summary>, next: Text? }
Listing is Json { writes_null = true }

fn list(_: Editor, request: Request, wanted: Wanted) -> Listing {
  database.read(request, state => {
    page = state.puzzles.all().page(wanted.from, wanted.limit, (id, puzzle) => summary(id, puzzle))
    Listing { puzzles: page.items, next: page.next }
  })
}

data Details { id: Text, title: Text, clues: Rows, regions: List<Region>, solution: Rows }
Details is Json { writes_null = true }

fn show(editor: Editor, request: Request, id: Str) -> Details {
  database.read(request, state => {
    puzzle = error.found(state.puzzles.get(id))
    Details {
      id,
      title: puzzle.title,
      clues: puzzle.grid.clues,
      regions: puzzle.grid.regions,
      solution: access.show_to_editor(editor, state.solution_of(id)),
    }
  })
}
