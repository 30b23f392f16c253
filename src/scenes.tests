// Steps for the tests that run the real server on a simulated network, disk and clock.
import json
import server/scenarios { Reply, TestClient, anonymous, as_user, start }
import ./grading { Hundredths }
import ./grid { Region, Rows }
import ./main
import ./samples { boxes, clues_for, rows, solution }

pub fn with_server(scene: fn()) {
  editor = ["EDITOR_NAME=edith", "EDITOR_PASSWORD=edith password"]
  scenarios.run(main.main, settings: editor, scene)
}

pub fn restart_with_editor(name: Str) {
  start(["EDITOR_NAME={name}", "EDITOR_PASSWORD={name} password"])
}

pub fn credentials(name: Str) -> Text {
  json.object().put("name", name).put("password", "{name} password").finish()
}

pub fn log_in(name: Str) -> TestClient {
  as_user(name).with_login(anonymous().post("/login", credentials(name)))
}

pub fn log_in_editor() -> TestClient { log_in("edith") }

pub fn new_tester(editor: TestClient, name: Str) -> TestClient {
  expect editor.post("/testers", credentials(name)).status() == 201
  log_in(name)
}

fn place_in(roster: Reply, name: Str) -> Int {
  for at in 0..roster.int_at("testers.size") {
    if roster.text_at("testers.{at}.name") == name { return at }
  }

  panic("no such tester")
}

pub fn tester_id(editor: TestClient, name: Str) -> Text {
  roster = editor.get("/testers")
  roster.text_at("testers.{place_in(roster, name)}.id")
}

// The id of the puzzle that the roster says this tester holds.
pub fn holding(editor: TestClient, name: Str) -> Text? {
  roster = editor.get("/testers")
  json.decode<Text?>(roster.json_at("testers.{place_in(roster, name)}.holding"))
}

pub fn take_from(editor: TestClient, name: Str, puzzle_id: Str) -> Reply {
  editor.delete("/testers/{tester_id(editor, name)}/claims/{puzzle_id}")
}

pub fn set_easy(editor: TestClient, tester: Str, minutes: Str, places: Int) -> Reply {
  editor.put(
    "/easy-section",
    "\{\"tester\":\"{tester}\",\"minutes\":{minutes},\"places\":{places}}",
  )
}

pub fn puzzle_json(
  clues: Rows,
  solved: Rows,
  title: Str = "A puzzle",
  regions: List<Region> = boxes(),
) -> Text {
  json.object()
    .put("title", title)
    .put("clues", clues)
    .put("regions", regions)
    .put("solution", solved)
    .finish()
}

pub fn send_puzzle(
  editor: TestClient,
  clues: Str,
  solved: Str = solution,
  title: Str = "A puzzle",
) -> Reply {
  reply = editor.post("/puzzles", puzzle_json(rows(clues), rows(solved), title))
  expect reply.status() == 201
  reply
}

// Returns the new puzzle's id.
pub fn add_puzzle(editor: TestClient, clues: Str, solved: Str = solution) -> Text {
  send_puzzle(editor, clues, solved).text_at("id")
}

// The same, for a puzzle whose title is a letter, which says what its clues are.
pub fn add_lettered(editor: TestClient, letter: Str) -> Text {
  send_puzzle(editor, clues_for(letter), title: letter).text_at("id")
}

// Returns the id of the puzzle that the tester is given.
pub fn claim_next(tester: TestClient) -> Text { tester.post("/claims", "").text_at("id") }

// Whole minutes are sent with no decimal point, as a person would write them.
pub fn answer(
  tester: TestClient,
  id: Str,
  filled: Str = solution,
  minutes: Hundredths = 10,
) -> Reply {
  written = minutes.text().without_trailing_zeros()
  body = "\{\"answer\":{json.encode(rows(filled))},\"minutes\":{written}}"
  tester.post("/claims/{id}/answer", body)
}

pub fn solve_next(tester: TestClient, expected_id: Str, minutes: Hundredths) {
  expect claim_next(tester) == expected_id
  expect answer(tester, expected_id, minutes: minutes).status() == 200
}
