import tasks
import server/scenarios { TestClient, kill, start }
import ./grid { Cell }
import ./histories { put_puzzle }
import ./samples { boxed, boxes, loose_clues, mirrored, picture_of, rotated, rows, solution }
import ./scenes {
  add_puzzle, answer, claim_next, log_in_editor, new_tester, puzzle_json, send_puzzle, set_easy,
  tester_id, with_server,
}

test "the editor gets back what she uploaded, even after a crash" with scenarios {
  with_server(() => {
    editor = log_in_editor()
    id = add_puzzle(editor, loose_clues)
    kill()
    start([])
    shown = editor.get("/puzzles/{id}")
    expect shown.json_at("clues") == json.encode(rows(loose_clues))
    expect shown.json_at("regions") == json.encode(boxes())
    expect shown.json_at("solution") == json.encode(rows(solution))
    expect editor.get("/puzzles/unknown").status() == 404
  })
}

test "a flawed grid or a wrong solution is refused, and nothing is saved" with scenarios {
  with_server(() => {
    editor = log_in_editor()
    full = editor.post("/puzzles", puzzle_json(rows(solution), rows(solution)))
    expect full.status() == 400 and full.text_at("error") == "bad_grid"
    expect full.text_at("field") == "clues" and full.contains("needs a blank cell")

    wrong = editor.post("/puzzles", puzzle_json(rows(loose_clues), rows("1234 1432 2143 4321")))
    expect wrong.status() == 400 and wrong.text_at("error") == "bad_solution"
    expect editor.get("/puzzles").int_at("puzzles.size") == 0
  })
}

test "a title has 1 to 200 characters, and a page 1 to 500 puzzles" with scenarios {
  with_server(() => {
    editor = log_in_editor()
    longest = send_puzzle(editor, loose_clues, title: "é".repeat(200))
    for title in ["é".repeat(201), ""] {
      sent = puzzle_json(rows(loose_clues), rows(solution), title)
      expect editor.post("/puzzles", sent).status() == 400
    }

    page = editor.get("/puzzles?limit=500")
    expect page.status() == 200 and page.int_at("puzzles.size") == 1
    expect page.json_at("puzzles.0") == longest.body
    for limit in [0, 501] { expect editor.get("/puzzles?limit={limit}").status() == 400 }
  })
}

test "puzzles are listed in pages, oldest first" with scenarios {
  with_server(() => {
    editor = log_in_editor()
    ids = List.filled_by(3, _ => add_puzzle(editor, loose_clues))
    first = editor.get("/puzzles?limit=2")
    expect [first.text_at("puzzles.0.id"), first.text_at("puzzles.1.id")] == ids[..2]
    last = editor.get("/puzzles?limit=2&from={first.text_at("next")}")
    expect last.text_at("puzzles.0.id") == ids[2] and last.json_at("next") == "null"
  })
}

test "a tester can't upload or look up puzzles" with scenarios {
  with_server(() => {
    editor = log_in_editor()
    (id, ann) = (add_puzzle(editor, loose_clues), new_tester(editor, "ann"))
    expect ann.post("/puzzles", puzzle_json(rows(loose_clues), rows(solution))).status() == 403
    expect ann.get("/puzzles").status() == 403
    expect ann.get("/puzzles/{id}").status() == 403
  })
}

test "a withdrawn puzzle goes to nobody new, and still counts as had" with scenarios {
  with_server(() => {
    editor = log_in_editor()
    id = add_puzzle(editor, loose_clues)
    (ann, bo) = (new_tester(editor, "ann"), new_tester(editor, "bo"))
    _ = claim_next(ann)
    expect ann.delete("/puzzles/{id}").status() == 403
    expect editor.delete("/puzzles/unknown").status() == 404
    expect editor.delete("/puzzles/{id}").status() == 204
    expect editor.get("/puzzles").json_at("puzzles.0.withdrawn") == "true"
    expect editor.get("/running-order").body == `{"groups":[],"unranked":[]}`
    expect bo.post("/claims", "").text_at("error") == "none_left"
    expect answer(ann, id).status() == 200

    again = add_puzzle(editor, loose_clues)
    expect ann.post("/claims", "").text_at("error") == "none_left"
    expect claim_next(bo) == again
  })
}

// ## A grid that's uploaded more than once

const two_way_clues = "1234 3412 .1.3 .3.1"
const first_way = "1234 3412 2143 4321"
const second_way = "1234 3412 4123 2341"
const rotated_clues = "..31 3142 ..13 1324"

fn expect_mark(editor: TestClient, id: Str, puzzle_id: Str, tester: Str?, found: Rows) {
  shown = editor.get("/puzzles/{id}")
  expect shown.json_at("ambiguous") == "true"
  expect shown.text_at("other_solution.puzzle") == puzzle_id
  expect shown.json_at("other_solution.tester")
    == (tester.map(name => json.quote(name)) else "null")
  expect shown.json_at("other_solution.answer") == json.encode(found)
}

test "a grid that's uploaded with two solutions is ambiguous at once, and after a crash"
    with scenarios {
  with_server(() => {
    editor = log_in_editor()
    ann = new_tester(editor, "ann")
    replies = [first_way, second_way].map(way => send_puzzle(editor, two_way_clues, way))
    expect replies.map(reply => reply.json_at("ambiguous")) == ["false", "true"]

    ids = replies.map(reply => reply.text_at("id"))
    for _ in 0..2 {
      order = editor.get("/running-order")
      for at, id in ids {
        expect order.text_at("unranked.{at}.id") == id
        expect order.text_at("unranked.{at}.reason") == "ambiguous"
        expect_mark(editor, id, ids[0], none, rows(second_way))
      }

      refusal = ann.post("/claims", "")
      expect refusal.status() == 409 and refusal.text_at("error") == "none_left"
      kill()
      start([])
    }
  })
}

test "a rotated upload is compared with a withdrawn one, and is shown that way up" with scenarios {
  with_server(() => {
    editor = log_in_editor()
    (id, ann) = (add_puzzle(editor, two_way_clues, first_way), new_tester(editor, "ann"))
    expect answer(ann, claim_next(ann), first_way).body == `{"valid":true}`
    expect editor.delete("/puzzles/{id}").status() == 204

    reply = send_puzzle(editor, rotated_clues, "2431 3142 4213 1324")
    expect reply.json_at("ambiguous") == "true"
    expect_mark(editor, reply.text_at("id"), id, none, rows(second_way))
  })
}

test "copies that agree aren't marked, and an upload leaves a tester's mark as it is"
    with scenarios {
  with_server(() => {
    editor = log_in_editor()
    for _ in 0..2 { _ = add_puzzle(editor, two_way_clues, first_way) }
    _ = add_puzzle(editor, rotated_clues, "4231 3142 2413 1324")
    expect editor.get("/puzzles").body.count(`"ambiguous":false`) == 3

    ann = new_tester(editor, "ann")
    held = claim_next(ann)
    expect answer(ann, held, second_way).body == `{"valid":true}`
    latest = add_puzzle(editor, two_way_clues, second_way)
    expect_mark(editor, latest, held, "ann", rows(second_way))
  })
}

test "of two solutions that are uploaded at once, the later one marks the grid" with scenarios {
  with_server(() => {
    (editor, ways) = (log_in_editor(), [first_way, second_way])
    replies =
      simulate(only: [], () => tasks.map_index(2, i => send_puzzle(editor, two_way_clues, ways[i])))
    expect replies.map(reply => reply.json_at("ambiguous")).sorted() == ["false", "true"]

    later = if replies[0].json_at("ambiguous") == "true" { 0 } else { 1 }
    earlier_id = replies[1 - later].text_at("id")
    expect_mark(editor, earlier_id, earlier_id, none, rows(ways[later]))
  })
}

test "the same solution sent twice marks a grid that lines up with itself another way"
    with scenarios {
  with_server(() => {
    editor = log_in_editor()
    first = send_puzzle(editor, "1... .... .... ....", first_way)
    expect first.json_at("ambiguous") == "false"
    second = add_puzzle(editor, "1... .... .... ....", first_way)
    expect_mark(editor, second, first.text_at("id"), none, rows("1324 2413 3142 4231"))
  })
}

// Earlier releases saved such pairs with no mark.
test "among saved copies that already disagree, the earliest that differs is named" {
  var state = State()
  for at, way in [first_way, second_way, second_way] {
    put_puzzle(edit state, "{at}", two_way_clues, way)
  }

  puzzle = Puzzle("A puzzle", boxed(two_way_clues))
  expect first_disagreement(state, puzzle, rows(first_way)) == some(("1", rows(first_way)))
  expect first_disagreement(state, puzzle, rows(second_way)) == some(("0", rows(second_way)))
}

// A slow model of an upload. Each region is a picture of its own, so that it turns as the clues do.
data Page { clues: Rows, regions: List<Rows>, solution: Rows }

fn Page.redrawn(self, turn: fn(Rows) -> Rows) -> Page {
  Page { clues: turn(@clues), regions: @regions.map(turn), solution: turn(@solution) }
}

fn Page.images(self) -> List<Page> {
  var found = List<Page>(), page = copy self
  for _ in 0..4 {
    found.push(page)
    found.push(page.redrawn(mirrored))
    page = page.redrawn(rotated)
  }

  found
}

// This page's solution, turned in each way that makes its grid the same as the other's.
fn Page.solutions_over(self, other: Page) -> List<Rows> {
  @images()
    .filter(image => image.clues == other.clues and Set.of(image.regions) == Set.of(other.regions))
    .map(image => image.solution)
}

fn Page.to_json(self) -> Text {
  cells: List<Cell> = List.filled_by(16, i => (i / 4, i % 4))
  json.object()
    .put("title", "A puzzle")
    .put("clues", @clues)
    .put("regions", @regions.map(picture => cells.filter(cell => picture[cell.0][cell.1] == 1)))
    .put("solution", @solution)
    .finish()
}

// `half_turn` lines up with itself in two ways, and only its first solution looks the same in both.
// `corner` also does, but `corner_and_box` has a region that only lines up in one.
table Sample     | clues: Str            | box_count: Size | other_way: Str {
  two_way        | two_way_clues         | 4               | second_way
  no_boxes       | two_way_clues         | 0               | second_way
  half_turn      | "12.. .... .... ..21" | 4               | "1243 3412 2134 4321"
  corner         | "1... .... .... ...." | 4               | second_way
  corner_and_box | "1... .... .... ...." | 1               | second_way
}

type Turn = Int where 0 <= it < 8
data Sent { sample: Sample, is_other_way: Bool, turn: Turn, is_withdrawn: Bool }

fn Sent.page(self) -> Page {
  pictures = [
    "..11 ..11 .... ....",
    "11.. 11.. .... ....",
    ".... .... 11.. 11..",
    ".... .... ..11 ..11",
  ]
  upright = Page {
    clues: rows(@sample.clues),
    regions: pictures[..@sample.box_count].map(picture => rows(picture)),
    solution: rows(if @is_other_way { @sample.other_way } else { first_way }),
  }

  upright.images()[@turn]
}

// A mark names an upload by its position, and may show any of `answers`.
data ModelMark { at: Size, answers: List<Rows> }

// The first upload of this grid to disagree with an earlier one decides the mark.
fn model_mark(pages: [Page], wanted: Page) -> ModelMark? {
  for later, page in pages {
    if page.solutions_over(wanted).is_empty() { continue }
    for at, earlier in pages[..later] {
      answers = page.solutions_over(earlier).filter(turned => turned != earlier.solution)
      if not answers.is_empty() { return ModelMark { at, answers } }
    }
  }

  none
}

type Uploads = List<Sent> where it.size <= 12

test "uploads mark a grid exactly when two of them disagree, however they're lined up" (
  uploads: Uploads,
) with scenarios {
  with_server(() => {
    editor = log_in_editor()
    pages = uploads.map(sent => sent.page())
    var ids = List<Text>()
    for at, page in pages {
      reply = editor.post("/puzzles", page.to_json())
      expect reply.json_at("ambiguous") == "{model_mark(pages[..at + 1], page) is not none}"
      ids.push(reply.text_at("id"))
      if uploads[at].is_withdrawn { expect editor.delete("/puzzles/{ids[at]}").status() == 204 }
    }

    for at, page in pages {
      shown = editor.get("/puzzles/{ids[at]}")
      if model_mark(pages, page) is some(mark) {
        found = json.decode<Rows>(shown.json_at("other_solution.answer"))
        expect mark.answers.has(found)
        expect_mark(editor, ids[at], ids[mark.at], none, found)
      } else {
        expect shown.json_at("ambiguous") == "false" and shown.json_at("other_solution") == "null"
      }
    }
  })
}

// Expects each puzzle in this list of a reply to have the `copy_of` that's given for its id.
fn expect_copies(reply: scenarios.Reply, list: Str, copy_of: Map<Text, Text>) {
  for at in 0..reply.int_at("{list}.size") {
    expect copy_of.get(reply.text_at("{list}.{at}.id"))
      == some(reply.json_at("{list}.{at}.copy_of"))
  }
}

test "wherever the editor sees a puzzle, it names the earliest upload of its grid" (
  uploads: Uploads,
) with scenarios {
  with_server(() => {
    editor = log_in_editor()
    ann = new_tester(editor, "ann")
    pages = uploads.map(sent => sent.page())
    var ids = List<Text>(), copy_of = Map<Text, Text>()
    for at, page in pages {
      reply = editor.post("/puzzles", page.to_json())
      earliest = pages[..at].find_where(earlier => not page.solutions_over(earlier).is_empty())
      expected = earliest.map(first => json.quote(ids[first])) else "null"
      expect reply.json_at("copy_of") == expected
      ids.push(reply.text_at("id"))
      copy_of[ids[at]] = expected
      if uploads[at].is_withdrawn { expect editor.delete("/puzzles/{ids[at]}").status() == 204 }
    }

    // Ann solves one, if any is left, so that it's ranked.
    claimed = ann.post("/claims", "")
    if claimed.status() == 201 {
      id = claimed.text_at("id")
      filled = pages[ids.find(id) else panic("not uploaded")].solution
      expect answer(ann, id, picture_of(filled), 5).body == `{"valid":true}`
      expect_copies(editor.get("/running-order"), "groups.0.puzzles", copy_of)
    }

    for id, expected in copy_of {
      expect editor.get("/puzzles/{id}").json_at("copy_of") == expected
    }

    expect_copies(editor.get("/puzzles"), "puzzles", copy_of)
    expect_copies(editor.get("/running-order"), "unranked", copy_of)
    expect_copies(set_easy(editor, tester_id(editor, "ann"), "10", 1), "in_doubt", copy_of)
  })
}
