// The testers' routes. A tester is shown a grid but not its title, which might hint at how hard it
// is.
part proofs/privacy

import error
import json { Json }
import server/http { Created, Reply, Request, Response, SignedIn }
import server/verbs { Verbs }
import ./access
import ./desk
import ./grid { Region, Rows }
import ./state { Ambiguity, database, Minutes, State }
import ./symmetry { Fingerprint }

pub fn add_routes(edit router: http.Router<Text>) {
  router.write("POST /claims", claim_puzzle)
  router.read("GET /claims/current", show_current)
  router.write("POST /claims/:id/answer", send_answer)
  router.write("POST /claims/:id/give-up", give_up)
}

fn claim_puzzle(caller: SignedIn<Text>, request: Request) -> Response {
  reply = database.write(request, caller, (state, tx) => {
    access.require_tester(state, tx.user_id)
    puzzle_id = desk.hand_out(edit state, tx.user_id)
    Created(sheet(state, puzzle_id)).respond()
  })

  if reply.is_repeat { with_sorted_regions(reply) } else { reply }
}

fn show_current(caller: SignedIn<Text>, request: Request) -> Sheet {
  database.read(request, state => current_sheet(state, caller.id))
}

pub data Returned is Json { answer: Rows, minutes: Minutes }

fn send_answer(caller: SignedIn<Text>, request: Request, id: Str, sent: Returned) -> Response {
  database.write(request, caller, (state, tx) => reply_to_answer(edit state, tx.user_id, id, sent))
}

fn give_up(caller: SignedIn<Text>, request: Request, id: Str) -> Response {
  database.write(request, caller, (state, tx) => reply_to_give_up(edit state, tx.user_id, id))
}

// ## The replies
// The proof in proofs/privacy.stet is about these and not the handlers, so put any new logic here.
// It covers every route above but `POST /claims`.

data Sheet is Json { id: Text, clues: Rows, regions: List<Region> }

fn sheet(state: State, puzzle_id: Str) -> Sheet {
  // The order in which the editor listed the regions or their cells could spell out her solution.
  claim result.regions.is_sorted() and every cells in result.regions { cells.is_sorted() }
  claim state.puzzles.row(puzzle_id) is some(asked)
    and result.clues == asked.grid.clues
    and are_the_same_regions(result.regions, asked.grid.regions)

  puzzle = state.puzzle(puzzle_id)
  Sheet { id: puzzle_id, clues: puzzle.grid.clues, regions: in_reading_order(puzzle.grid.regions) }
}

fn in_reading_order(regions: [Region]) -> List<Region> {
  regions.map(cells => cells.sorted()).sorted()
}

fn current_sheet(state: State, user_id: Str) -> Sheet {
  access.require_tester(state, user_id)
  sheet(state, error.found(desk.open_claim(state, user_id)))
}

// This doesn't say whether the answer was the editor's, since that would tell of her solution.
data AnswerReply is Json { valid: Bool }

fn reply_to_answer(edit state: State, user_id: Str, id: Str, sent: Returned) -> Response {
  access.require_tester(state, user_id)
  valid = desk.take_answer(edit state, user_id, id, sent.answer, sent.minutes)
  http.json_of(200, AnswerReply { valid })
}

fn reply_to_give_up(edit state: State, user_id: Str, id: Str) -> Response {
  access.require_tester(state, user_id)
  desk.give_up(edit state, user_id, id)
  http.empty(204)
}

// ## Replies that an earlier release saved
// The privacy proof doesn't reach this, so it's only tested.

// A repeated claim gets the reply that was saved, whose regions may not have been sorted.
fn with_sorted_regions(take reply: Response) -> Response {
  saved = json.try_decode<Sheet>(reply.bytes()?.utf8() else return reply) else return reply
  regions = in_reading_order(saved.regions)
  if regions == saved.regions { return reply }
  var sorted = Created(Sheet { ..saved, regions }).respond()
  if reply.get_header("x-already-done") is some(value) {
    sorted.set_header("x-already-done", value)
  }

  sorted
}

// ## Terms for the claims

spec fn are_the_same_regions(shown: [Region], listed: [Region]) -> Bool {
  shown.size == listed.size
    and (every region in listed {
      any cells in shown { is_permutation(cells, region) }
    })
    and every cells in shown {
      any region in listed { is_permutation(cells, region) }
    }
}
