import tasks
import server/scenarios { Reply, TestClient, anonymous, kill, start }
import ./histories { state_after }
import ./samples { first_cells, other_solution, rows, solution }
import ./scenes {
  answer, claim_next, log_in, log_in_editor, new_tester, puzzle_json, set_easy, tester_id,
  with_server,
}

// Each title is a letter, and has a grid of its own. `other_solution` solves T too.
const titles = "TPQRSUV"

fn upload(editor: TestClient, title: Str) -> Text {
  clues = first_cells(titles.find_bytes(title) else panic("no such title"))
  editor.post("/puzzles", puzzle_json(rows(clues), rows(solution), title)).text_at("id")
}

const ann_minutes = [4, 5, 6, 10]

// A new tester solves P, Q, R and S at a multiple of Ann's times, unless `fail_p` returns P.
fn solve_all(
  editor: TestClient,
  ids: [Text],
  name: Str,
  slowness: Int,
  fail_p: fn(TestClient) -> Bool,
) {
  tester = new_tester(editor, name)
  for _ in ids {
    id = claim_next(tester)
    at = ids.find(id) else panic("not uploaded")
    if at == 0 and fail_p(tester) { continue }
    expect answer(tester, id, minutes: ann_minutes[at] * slowness).status() == 200
  }
}

// Returns the ids of P, Q, R and S.
fn usual_desk(editor: TestClient, names: [Str] = ["ann", "bob", "cy"]) -> List<Text> {
  ids = ["P", "Q", "R", "S"].map(title => upload(editor, title))
  for at, name in names { solve_all(editor, ids, name, at + 1, _ => false) }
  ids
}

fn set_to(editor: TestClient, name: Str = "bob", minutes: Str = "10", places: Int = 3) -> Reply {
  reply = set_easy(editor, tester_id(editor, name), minutes, places)
  expect reply.status() == 200 and reply.body == editor.get("/easy-section").body
  reply
}

// Writes each puzzle with its minutes, and its votes for and against, as in "P (8, 3, 0)".
fn listed(reply: Reply, list: Str) -> Text {
  List
    .filled_by(reply.int_at("{list}.size"), at => {
      fields = ["minutes", "for", "against"].map(field => reply.json_at("{list}.{at}.{field}"))
      "{reply.text_at("{list}.{at}.title")} ({fields.join(", ").replace(".00", "")})"
    })
    .join(" ")
}

fn expect_report(editor: TestClient, easy: Str, in_doubt: Str, not_easy: Str, short_by: Int) {
  reply = editor.get("/easy-section")
  expect listed(reply, "easy") == easy
  expect listed(reply, "in_doubt") == in_doubt
  expect listed(reply, "not_easy") == not_easy
  expect reply.int_at("short_by") == short_by
}

fn expect_usual_report(editor: TestClient) {
  expect_report(editor, "P (8, 3, 0) Q (10, 3, 0)", "", "R (12, 0, 3) S (20, 0, 3)", 1)
}

test "puzzles are judged at the yardstick's pace, and the setting outlasts a restart"
    with scenarios {
  with_server(() => {
    editor = log_in_editor()
    ids = usual_desk(editor)
    reply = set_to(editor)
    expect_usual_report(editor)
    expect reply.text_at("tester") == tester_id(editor, "bob")
    expect reply.json_at("minutes") == "10.00" and reply.int_at("places") == 3
    expect reply.json_at("easy.0")
      == `{"id":"` + ids[0] + `","title":"P","for":3,"against":0,"minutes":8.00}`

    kill()
    start([])
    expect editor.get("/easy-section").body == reply.body

    _ = set_to(editor, minutes: "9.99")
    expect_report(editor, "P (8, 3, 0)", "", "Q (10, 0, 3) R (12, 0, 3) S (20, 0, 3)", 2)
  })
}

test "the running order keeps its own pace, and a dismissed yardstick still counts" with scenarios {
  with_server(() => {
    editor = log_in_editor()
    ids = usual_desk(editor)
    order = editor.get("/running-order")
    _ = set_to(editor, "ann")
    expect_report(editor, "P (4, 3, 0) Q (5, 3, 0) R (6, 3, 0) S (10, 3, 0)", "", "", 0)
    expect editor.get("/running-order").body == order.body
    expect List.filled_by(4, at => order.json_at("groups.0.puzzles.{at}.minutes"))
      == ["8.00", "10.00", "12.00", "20.00"]

    expect editor.delete("/testers/{tester_id(editor, "ann")}").status() == 204
    for id in ids[..2] { expect editor.delete("/puzzles/{id}").status() == 204 }
    expect_report(editor, "R (6, 3, 0) S (10, 3, 0)", "", "", 1)
    expect set_to(editor, "ann", places: 1_000).int_at("short_by") == 998
  })
}

test "an easy puzzle survives one failure, and a second puts it in doubt" with scenarios {
  with_server(() => {
    editor = log_in_editor()
    ids = usual_desk(editor)
    _ = set_to(editor)
    solve_all(
      editor,
      ids,
      "dee",
      1,
      dee => dee.post("/claims/{ids[0]}/give-up", "").status() == 204,
    )
    expect_report(editor, "P (8, 3, 1) Q (10, 4, 0)", "", "R (12, 0, 4) S (20, 0, 4)", 1)

    solve_all(editor, ids, "eve", 1, eve => {
      answer(eve, ids[0], "1111 2222 3333 4444").body == `{"valid":false}`
    })

    expect_report(editor, "Q (10, 5, 0)", "P (8, 3, 2)", "R (12, 0, 5) S (20, 0, 5)", 2)
  })
}

test "a tester who isn't measured has no vote, and as the yardstick leaves nobody one"
    with scenarios {
  with_server(() => {
    editor = log_in_editor()
    (ids, cy) = (usual_desk(editor, ["ann", "bob"]), new_tester(editor, "cy"))
    expect claim_next(cy) == ids[0]
    _ = answer(cy, ids[0], minutes: 1)
    _ = set_to(editor)
    expect_report(editor, "", "P (8, 2, 0) Q (10, 2, 0)", "R (12, 0, 2) S (20, 0, 2)", 3)

    _ = set_to(editor, "cy")
    expect_report(editor, "", "P (1, 0, 0) Q (1.25, 0, 0) R (1.50, 0, 0) S (2.50, 0, 0)", "", 3)
  })
}

test "a puzzle outside her group has no minutes, and an ambiguous one is in no list"
    with scenarios {
  with_server(() => {
    editor = log_in_editor()
    ids = usual_desk(editor)
    _ = set_to(editor)
    for id in ids { expect editor.delete("/puzzles/{id}").status() == 204 }
    (t, _) = (upload(editor, "T"), upload(editor, "U"))
    (ann, dee) = (log_in("ann"), new_tester(editor, "dee"))
    expect claim_next(dee) == t
    _ = answer(dee, t, minutes: 1)
    expect_report(editor, "", "T (null, 0, 0) U (null, 0, 0)", "", 3)

    expect claim_next(ann) == t
    expect answer(ann, t, other_solution).body == `{"valid":true}`
    expect_report(editor, "", "U (null, 0, 0)", "", 3)
  })
}

fn solve_next(tester: TestClient, expected_id: Str, minutes: Int) {
  expect claim_next(tester) == expected_id
  expect answer(tester, expected_id, minutes: minutes).status() == 200
}

// Leaves T, U and V in doubt with one solve each, and returns the ids of T and U.
fn desk_with_doubts(editor: TestClient) -> (Text, Text) {
  _ = usual_desk(editor)
  _ = set_to(editor)
  (t, u, ann) = (upload(editor, "T"), upload(editor, "U"), log_in("ann"))
  solve_next(ann, t, 15)
  solve_next(ann, u, 3)
  solve_next(log_in("bob"), upload(editor, "V"), 40)
  expect listed(editor.get("/easy-section"), "in_doubt") == "U (6, 1, 0) T (30, 0, 1) V (40, 0, 1)"
  (t, u)
}

test "testers are sent to the likeliest puzzle in doubt that nobody is holding" with scenarios {
  with_server(() => {
    editor = log_in_editor()
    (t, u) = desk_with_doubts(editor)
    (bob, cy) = (log_in("bob"), log_in("cy"))
    expect claim_next(bob) == u
    solve_next(cy, t, 45)
    _ = answer(bob, u, minutes: 6)
    solve_next(cy, u, 9)
    easy = "U (6, 3, 0) P (8, 3, 0) Q (10, 3, 0)"
    expect_report(editor, easy, "V (40, 0, 1)", "R (12, 0, 3) S (20, 0, 3) T (30, 0, 2)", 0)
  })
}

test "doubt makes no difference once the section is full, or the setting is cleared"
    with scenarios {
  clears = each(false, true)
  with_server(() => {
    editor = log_in_editor()
    (t, _) = desk_with_doubts(editor)
    _ = if clears { editor.delete("/easy-section") } else { set_to(editor, places: 2) }
    expect claim_next(log_in("bob")) == t
  })
}

test "testers who claim at once are sent to different puzzles in doubt" with scenarios {
  with_server(() => {
    editor = log_in_editor()
    (t, u) = desk_with_doubts(editor)
    testers = [log_in("bob"), log_in("cy")]
    given = simulate(only: [], () => tasks.map_index(2, at => claim_next(testers[at])))
    expect given.sorted() == [t, u]
  })
}

test "only the editor has the setting, and a bad one changes nothing" with scenarios {
  with_server(() => {
    editor = log_in_editor()
    (ids, bob) = (usual_desk(editor), tester_id(editor, "bob"))
    expect editor.get("/easy-section").status() == 404
    expect editor.delete("/easy-section").status() == 204
    usual = set_to(editor)

    for places in [0, 1_001] { expect set_easy(editor, bob, "9", places).status() == 400 }
    for minutes in ["0", "3.333", "100000.01"] {
      expect set_easy(editor, bob, minutes, 2).status() == 400
    }

    expect editor.put("/easy-section", `{"minutes":9,"places":2}`).status() == 400
    expect set_easy(editor, ids[0], "9", 2).status() == 400
    for (caller, status) in [(log_in("ann"), 403), (anonymous(), 401)] {
      expect caller.get("/easy-section").status() == status
      expect set_easy(caller, bob, "9", 2).status() == status
      expect caller.delete("/easy-section").status() == status
    }

    expect editor.get("/easy-section").body == usual.body
    expect_usual_report(editor)

    expect editor.delete("/easy-section").status() == 204
    kill()
    start([])
    expect editor.get("/easy-section").status() == 404
  })
}

test "her group's puzzles come first, as in the running order, and then the rest by upload" {
  state = state_after(
    [
      ("di", "a", :solved(9)),
      ("di", "b", :solved(2)),
      ("ann", "c", :solved(1)),
      ("ann", "d", :solved(9)),
      ("ann", "f", :solved(5)),
      ("bo", "c", :gave_up),
      ("cy", "c", :gave_up),
      ("bo", "e", :gave_up),
      ("cy", "e", :gave_up),
    ],
    ["a", "b", "c", "d", "e", "f"],
  )
  shown = report(state, EasySetting { yardstick_id: "ann", minutes: 10, places: 1 })
  expect shown.in_doubt.map(puzzle => puzzle.id) == ["f", "d", "a", "b"]
  expect shown.not_easy.map(puzzle => puzzle.id) == ["c", "e"]
}

test "a grade that's halfway between two hundredths is rounded as its vote is" {
  k = each(1..=12)
  state = state_after([
    ("ann", "a", :solved(4)),
    ("bo", "a", :solved(Minutes.units(800 * k))),
    ("bo", "b", :solved(Minutes.units(2_001 * k))),
  ])
  shown = report(state, EasySetting { yardstick_id: "ann", minutes: 10, places: 1 })
  expect shown.in_doubt[1].minutes == some(10.01)
}
