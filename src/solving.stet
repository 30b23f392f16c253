// The testers' routes. A tester is shown a grid but not its title, which might hint at how hard it
// is.
import error
import json { Json }
import server/http { Created, Reply, Request, Response, SignedIn }
import server/verbs { Verbs }
import ./access
import ./desk
import ./grid { Region, Rows }
import ./state { database, Minutes, State }

pub fn add_routes(edit router: http.Router<Text>) {
  router.write("POST /claims", claim_puzzle)
  router.read("GET /claims/current", show_current)
  router.write("POST /claims/:id/answer", send_answer)
  router.write("POST /claims/:id/give-up", give_up)
}

data Sheet is Json { id: Text, clues: Rows, regions: List<Region> }

fn sheet(state: State, puzzle_id: Str) -> Sheet {
  puzzle = state.puzzle(puzzle_id)
  Sheet { id: puzzle_id, clues: puzzle.grid.clues, regions: puzzle.grid.regions }
}

fn claim_puzzle(caller: SignedIn<Text>, request: Request) -> Response {
  database.write(request, caller, (state, tx) => {
    access.require_tester(state, tx.user_id)
    puzzle_id = desk.hand_out(edit state, tx.user_id)
    Created(sheet(state, puzzle_id)).respond()
  })
}

fn show_current(caller: SignedIn<Text>, request: Request) -> Sheet {
  database.read(request, state => {
    access.require_tester(state, caller.id)
    sheet(state, error.found(desk.open_claim(state, caller.id)))
  })
}

data Returned is Json { answer: Rows, minutes: Minutes }

// This doesn't say whether the answer was the editor's, since that would tell of her solution.
data Verdict is Json { valid: Bool }

fn send_answer(caller: SignedIn<Text>, request: Request, id: Str, sent: Returned) -> Response {
  database.write(request, caller, (state, tx) => {
    access.require_tester(state, tx.user_id)
    valid = desk.take_answer(edit state, tx.user_id, id, sent.answer, sent.minutes)
    http.json_of(200, Verdict { valid })
  })
}

fn give_up(caller: SignedIn<Text>, request: Request, id: Str) -> Response {
  database.write(request, caller, (state, tx) => {
    access.require_tester(state, tx.user_id)
    desk.give_up(edit state, tx.user_id, id)
    http.empty(204)
  })
}
