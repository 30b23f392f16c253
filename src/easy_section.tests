import tasks
import server/scenarios { Reply, TestClient, anonymous, kill, start }
import ./histories { state_after }
import ./samples { first_cells, mirrored, other_solution, rows, solution }
import ./scenes {
  add_lettered, answer, claim_next, log_in, log_in_editor, new_tester, puzzle_json, set_easy,
  solve_next, take_from, tester_id, with_server,
}
import ./state { Outcome }

// Ann's times for P, Q, R and S.
const ann_minutes: [Hundredths] = [4, 5, 6, 10]

// Ann solves P, Q, R and S, and then Bob takes twice as long and Cy three times. Returns their ids.
fn usual_desk(editor: TestClient, names: [Str] = ["ann", "bob", "cy"]) -> List<Text> {
  ids = ["P", "Q", "R", "S"].map(letter => add_lettered(editor, letter))
  for place, name in names {
    tester = new_tester(editor, name)
    for at, id in ids { solve_next(tester, id, ann_minutes[at] * (place + 1)) }
  }

  ids
}

fn set_to(editor: TestClient, name: Str = "bob", minutes: Str = "10", places: Int = 3) -> Reply {
  reply = set_easy(editor, tester_id(editor, name), minutes, places)
  expect reply.status() == 200 and reply.body == editor.get("/easy-section").body
  reply
}

// Writes each puzzle with its minutes, and its votes for and against, as in "P (8, 3, 0)".
fn listed(reply: Reply, list: Str) -> Text {
  List
    .filled_by(reply.int_at("{list}.size"), at => {
      fields = ["minutes", "for", "against"].map(field => reply.json_at("{list}.{at}.{field}"))
      "{reply.text_at("{list}.{at}.title")} ({fields.join(", ").replace(".00", "")})"
    })
    .join(" ")
}

fn expect_report(editor: TestClient, easy: Str, in_doubt: Str, not_easy: Str, short_by: Int) {
  reply = editor.get("/easy-section")
  expect listed(reply, "easy") == easy
  expect listed(reply, "in_doubt") == in_doubt
  expect listed(reply, "not_easy") == not_easy
  expect reply.int_at("short_by") == short_by
}

fn expect_usual_report(editor: TestClient) {
  expect_report(editor, "P (8, 3, 0) Q (10, 3, 0)", "", "R (12, 0, 3) S (20, 0, 3)", 1)
}

test "puzzles are judged at the yardstick's pace, and the setting outlasts a restart"
    with scenarios {
  with_server(() => {
    editor = log_in_editor()
    ids = usual_desk(editor)
    reply = set_to(editor)
    expect_usual_report(editor)
    expect reply.text_at("tester") == tester_id(editor, "bob")
    expect reply.json_at("minutes") == "10.00" and reply.int_at("places") == 3
    expect reply.json_at("easy.0")
      == `{"id":"` + ids[0] + `","title":"P","copy_of":null,"for":3,"against":0,"minutes":8.00}`

    kill()
    start([])
    expect editor.get("/easy-section").body == reply.body

    _ = set_to(editor, minutes: "9.99")
    expect_report(editor, "P (8, 3, 0)", "", "Q (10, 0, 3) R (12, 0, 3) S (20, 0, 3)", 2)
  })
}

test "the running order keeps its own pace, and a dismissed yardstick still counts" with scenarios {
  with_server(() => {
    editor = log_in_editor()
    ids = usual_desk(editor)
    order = editor.get("/running-order")
    _ = set_to(editor, "ann")
    expect_report(editor, "P (4, 3, 0) Q (5, 3, 0) R (6, 3, 0) S (10, 3, 0)", "", "", 0)
    expect editor.get("/running-order").body == order.body
    expect List.filled_by(4, at => order.json_at("groups.0.puzzles.{at}.minutes"))
      == ["8.00", "10.00", "12.00", "20.00"]

    expect editor.delete("/testers/{tester_id(editor, "ann")}").status() == 204
    for id in ids[..2] { expect editor.delete("/puzzles/{id}").status() == 204 }
    expect_report(editor, "R (6, 3, 0) S (10, 3, 0)", "", "", 1)
    expect set_to(editor, "ann", places: 1_000).int_at("short_by") == 998
  })
}

test "an easy puzzle survives one failure, and a second puts it in doubt" with scenarios {
  with_server(() => {
    editor = log_in_editor()
    ids = usual_desk(editor)
    _ = set_to(editor)
    dee = new_tester(editor, "dee")
    expect dee.post("/claims/{claim_next(dee)}/give-up", "").status() == 204
    for at in 1..4 { solve_next(dee, ids[at], ann_minutes[at]) }
    expect_report(editor, "P (8, 3, 1) Q (10, 4, 0)", "", "R (12, 0, 4) S (20, 0, 4)", 1)

    eve = new_tester(editor, "eve")
    expect answer(eve, claim_next(eve), "1111 2222 3333 4444").body == `{"valid":false}`
    for at in 1..4 { solve_next(eve, ids[at], ann_minutes[at]) }
    expect_report(editor, "Q (10, 5, 0)", "P (8, 3, 2)", "R (12, 0, 5) S (20, 0, 5)", 2)
  })
}

test "a tester who isn't measured has no vote, and as the yardstick leaves nobody one"
    with scenarios {
  with_server(() => {
    editor = log_in_editor()
    (ids, cy) = (usual_desk(editor, ["ann", "bob"]), new_tester(editor, "cy"))
    expect claim_next(cy) == ids[0]
    _ = answer(cy, ids[0], minutes: 1)
    _ = set_to(editor)
    expect_report(editor, "", "P (8, 2, 0) Q (10, 2, 0)", "R (12, 0, 2) S (20, 0, 2)", 3)

    _ = set_to(editor, "cy")
    expect_report(editor, "", "P (1, 0, 0) Q (1.25, 0, 0) R (1.50, 0, 0) S (2.50, 0, 0)", "", 3)
  })
}

test "a puzzle outside her group has no minutes, and an ambiguous one is in no list"
    with scenarios {
  with_server(() => {
    editor = log_in_editor()
    ids = usual_desk(editor)
    _ = set_to(editor)
    for id in ids { expect editor.delete("/puzzles/{id}").status() == 204 }
    (t, _) = (add_lettered(editor, "T"), add_lettered(editor, "U"))
    (ann, dee) = (log_in("ann"), new_tester(editor, "dee"))
    expect claim_next(dee) == t
    _ = answer(dee, t, minutes: 1)
    expect_report(editor, "", "T (null, 0, 0) U (null, 0, 0)", "", 3)

    expect claim_next(ann) == t
    expect answer(ann, t, other_solution).body == `{"valid":true}`
    expect_report(editor, "", "U (null, 0, 0)", "", 3)
  })
}

// Leaves T, U and V in doubt with one solve each, and returns the ids of T and U.
fn desk_with_doubts(editor: TestClient) -> (Text, Text) {
  _ = usual_desk(editor)
  _ = set_to(editor)
  (t, u, ann) = (add_lettered(editor, "T"), add_lettered(editor, "U"), log_in("ann"))
  solve_next(ann, t, 15)
  solve_next(ann, u, 3)
  solve_next(log_in("bob"), add_lettered(editor, "V"), 40)
  expect listed(editor.get("/easy-section"), "in_doubt") == "U (6, 1, 0) T (30, 0, 1) V (40, 0, 1)"
  (t, u)
}

test "testers are sent to the likeliest puzzle in doubt that nobody is holding" with scenarios {
  with_server(() => {
    editor = log_in_editor()
    (t, u) = desk_with_doubts(editor)
    (bob, cy) = (log_in("bob"), log_in("cy"))
    expect claim_next(bob) == u
    solve_next(cy, t, 45)
    _ = answer(bob, u, minutes: 6)
    solve_next(cy, u, 9)
    easy = "U (6, 3, 0) P (8, 3, 0) Q (10, 3, 0)"
    expect_report(editor, easy, "V (40, 0, 1)", "R (12, 0, 3) S (20, 0, 3) T (30, 0, 2)", 0)
  })
}

test "doubt makes no difference once the section is full, or the setting is cleared"
    with scenarios {
  clears = each(false, true)
  with_server(() => {
    editor = log_in_editor()
    (t, _) = desk_with_doubts(editor)
    _ = if clears { editor.delete("/easy-section") } else { set_to(editor, places: 2) }
    expect claim_next(log_in("bob")) == t
  })
}

test "testers who claim at once are sent to different puzzles in doubt" with scenarios {
  with_server(() => {
    editor = log_in_editor()
    (t, u) = desk_with_doubts(editor)
    testers = [log_in("bob"), log_in("cy")]
    given = simulate(only: [], () => tasks.map_index(2, at => claim_next(testers[at])))
    expect given.sorted() == [t, u]
  })
}

test "a puzzle in doubt that's taken back has no new vote, and isn't held" with scenarios {
  with_server(() => {
    editor = log_in_editor()
    _ = usual_desk(editor)
    _ = set_to(editor)
    (t, u, ann) = (add_lettered(editor, "T"), add_lettered(editor, "U"), log_in("ann"))
    solve_next(ann, t, 3)
    solve_next(ann, u, 15)
    (before, order) = (editor.get("/easy-section"), editor.get("/running-order"))
    expect listed(before, "in_doubt") == "T (6, 1, 0) U (30, 0, 1)"

    expect claim_next(log_in("bob")) == t
    expect take_from(editor, "bob", t).status() == 204
    expect editor.get("/easy-section").body == before.body
    expect editor.get("/running-order").body == order.body
    expect claim_next(log_in("cy")) == t
  })
}

test "only the editor has the setting, and a bad one changes nothing" with scenarios {
  with_server(() => {
    editor = log_in_editor()
    (ids, bob) = (usual_desk(editor), tester_id(editor, "bob"))
    expect editor.get("/easy-section").status() == 404
    expect editor.delete("/easy-section").status() == 204
    usual = set_to(editor)

    for places in [0, 1_001] { expect set_easy(editor, bob, "9", places).status() == 400 }
    for minutes in ["0", "3.333", "100000.01"] {
      expect set_easy(editor, bob, minutes, 2).status() == 400
    }

    expect editor.put("/easy-section", `{"minutes":9,"places":2}`).status() == 400
    expect set_easy(editor, ids[0], "9", 2).status() == 400
    for (caller, status) in [(log_in("ann"), 403), (anonymous(), 401)] {
      expect caller.get("/easy-section").status() == status
      expect set_easy(caller, bob, "9", 2).status() == status
      expect caller.delete("/easy-section").status() == status
    }

    expect editor.get("/easy-section").body == usual.body
    expect_usual_report(editor)

    expect editor.delete("/easy-section").status() == 204
    kill()
    start([])
    expect editor.get("/easy-section").status() == 404
  })
}

test "a mistyped time makes nothing easy, and it takes three chains to outvote it" with scenarios {
  with_server(() => {
    editor = log_in_editor()
    first_ids = ["A", "B", "C"].map(letter => add_lettered(editor, letter))
    for name in ["ann", "bob"] {
      tester = new_tester(editor, name)
      for id in first_ids { solve_next(tester, id, 10) }
    }

    for id in first_ids { expect editor.delete("/puzzles/{id}").status() == 204 }
    ids = ["P", "Q", "R", "S"].map(letter => add_lettered(editor, letter))
    for name in ["cy", "dee", "eve"] {
      tester = new_tester(editor, name)
      for id in ids { solve_next(tester, id, 40) }
    }

    _ = set_to(editor, "ann", places: 4)

    ann = log_in("ann")
    solve_next(ann, ids[0], 4)
    expect_report(editor, "", "P (4, 1, 0) Q (4, 0, 0) R (4, 0, 0) S (4, 0, 0)", "", 4)

    solve_next(ann, ids[1], 40)
    in_doubt = "P (12.65, 1, 0) Q (12.65, 0, 1) R (12.65, 0, 0) S (12.65, 0, 0)"
    expect_report(editor, "", in_doubt, "", 4)

    solve_next(ann, ids[2], 40)
    expect_report(editor, "", "", "P (40, 1, 3) Q (40, 0, 4) R (40, 0, 4) S (40, 0, 3)", 4)
  })
}

test "a puzzle that's shown over the limit is in doubt, whatever its votes for" with scenarios {
  with_server(() => {
    editor = log_in_editor()
    ids = ["A", "B", "C", "P"].map(letter => add_lettered(editor, letter))
    for name in ["ann", "bob", "cy"] {
      tester = new_tester(editor, name)
      for id in ids {
        solve_next(tester, id, if id == ids[3] { 9 } else { 20 })
      }
    }

    for id in ids[1..3] { expect editor.delete("/puzzles/{id}").status() == 204 }
    for name in ["dee", "eve", "flo", "gus"] {
      tester = new_tester(editor, name)
      solve_next(tester, ids[0], 20)
      solve_next(tester, ids[3], 60)
    }

    _ = set_to(editor, "ann", "10", 2)
    expect_report(editor, "", "P (23.24, 3, 0)", "A (7.75, 0, 3)", 2)
    _ = set_to(editor, "ann", "23.23", 2)
    expect_report(editor, "A (7.75, 3, 0)", "P (23.24, 3, 0)", "", 1)
    _ = set_to(editor, "ann", "23.24", 2)
    expect_report(editor, "A (7.75, 3, 0) P (23.24, 3, 0)", "", "", 0)

    // While it's in doubt it goes out ahead of A, which has been handed out as often.
    _ = set_to(editor, "ann", "23.23", 2)
    hal = new_tester(editor, "hal")
    more = ["Q", "R", "S"].map(letter => add_lettered(editor, letter))
    for id in more { solve_next(log_in("ann"), id, 20) }
    for id in more { solve_next(hal, id, 20) }
    expect claim_next(hal) == ids[3]
  })
}

// Leaves P and a copy of it both easy, with two places to fill, and returns their ids.
fn desk_with_easy_copies(editor: TestClient) -> (Text, Text) {
  names = ["ann", "bob", "cy", "dee", "eve", "flo"]
  ids = ["A", "B", "C"].map(letter => add_lettered(editor, letter))
  for name in names {
    tester = new_tester(editor, name)
    for id in ids { solve_next(tester, id, 20) }
  }

  _ = set_to(editor, "ann", places: 2)
  (p, p2) = (add_lettered(editor, "P"), add_lettered(editor, "P"))
  testers = names.map(name => log_in(name))
  held = testers.map(tester => claim_next(tester))
  expect held.sorted() == [p, p, p, p2, p2, p2]
  for at, tester in testers { expect answer(tester, held[at], minutes: 5).status() == 200 }
  (p, p2)
}

const too_long = "A (20, 0, 6) B (20, 0, 6) C (20, 0, 6)"

test "two easy copies of a grid fill one place, and the later one names the earlier"
    with scenarios {
  with_server(() => {
    editor = log_in_editor()
    (p, p2) = desk_with_easy_copies(editor)
    for _ in 0..2 {
      expect_report(editor, "P (5, 3, 0) P (5, 3, 0)", "", too_long, 1)
      shown = editor.get("/easy-section")
      expect shown.json_at("easy.0.copy_of") == "null" and shown.text_at("easy.1.copy_of") == p
      kill()
      start([])
    }

    expect editor.delete("/puzzles/{p}").status() == 204
    expect_report(editor, "P (5, 3, 0)", "", too_long, 1)
    shown = editor.get("/easy-section")
    expect shown.text_at("easy.0.id") == p2 and shown.text_at("easy.0.copy_of") == p

    turned = puzzle_json(mirrored(rows(first_cells(4))), mirrored(rows(solution)))
    expect editor.post("/puzzles", turned).text_at("copy_of") == p
    one_more_clue = puzzle_json(rows(first_cells(5)), rows(solution))
    expect editor.post("/puzzles", one_more_clue).json_at("copy_of") == "null"
  })
}

test "testers are still sent to puzzles in doubt while only a copy would fill the section"
    with scenarios {
  with_server(() => {
    editor = log_in_editor()
    _ = desk_with_easy_copies(editor)
    (t, u, ann) = (add_lettered(editor, "T"), add_lettered(editor, "U"), log_in("ann"))
    solve_next(ann, t, 15)
    solve_next(ann, u, 3)
    expect claim_next(log_in("bob")) == u
  })
}

test "puzzles with the same grade are in order of upload, and a slightly gentler one is first"
    with scenarios {
  (bob_on_r, titles_in_order): (Hundredths, Str) = each((16, "PQR"), (15.99, "PRQ"))
  with_server(() => {
    editor = log_in_editor()
    (ann, bob, p) =
      (new_tester(editor, "ann"), new_tester(editor, "bob"), add_lettered(editor, "P"))
    solve_next(ann, p, 5)
    solve_next(bob, p, 10)
    (q, r) = (add_lettered(editor, "Q"), add_lettered(editor, "R"))
    expect claim_next(ann) == q and claim_next(bob) == r
    expect answer(ann, q, minutes: 8).status() == 200
    expect answer(bob, r, minutes: bob_on_r).status() == 200

    (order, shown) = (editor.get("/running-order"), set_to(editor, "ann"))
    for at, title in titles_in_order.char_list() {
      expect order.text_at("groups.0.puzzles.{at}.title") == "{title}"
      expect order.json_at("groups.0.puzzles.{at}.minutes")
        == if at == 0 { "7.07" } else { "11.31" }
      expect shown.text_at("in_doubt.{at}.title") == "{title}"
      expect shown.json_at("in_doubt.{at}.minutes") == if at == 0 { "5.00" } else { "8.00" }
    }
  })
}

// ## The desk's known limits, which README lists

test "where several paces fit equally well, a verdict can turn on which tester was added first"
    with scenarios {
  is_dee_first = each(false, true)
  times: List<(Str, List<Hundredths>)> = [
    ("ann", [10, 10, 8, 10]),
    ("bob", [6, 10, 5, 10]),
    ("cy", [15, 15, 8, 6]),
    ("dee", [15, 6, 5, 8]),
  ]
  with_server(() => {
    editor = log_in_editor()
    rows_in_order = if is_dee_first { [times[3]] + times[..3] } else { times }
    testers = rows_in_order.map(((name, _)) => new_tester(editor, name))
    for puzzle, letter in ["P", "Q", "R", "S"] {
      id = add_lettered(editor, letter)
      for at, tester in testers { solve_next(tester, id, rows_in_order[at].1[puzzle]) }
    }

    _ = set_to(editor, "ann", places: 4)
    if is_dee_first {
      expect_report(editor, "R (5.55, 4, 0) S (9.61, 3, 1) P (10, 3, 1) Q (10, 3, 1)", "", "", 0)
    } else {
      in_doubt = "P (10.40, 2, 2) Q (10.40, 2, 2)"
      expect_report(editor, "R (5.77, 4, 0) S (9.61, 3, 1)", in_doubt, "", 2)
    }
  })
}

test "the yardstick can be outvoted, and copies don't share their votes" with scenarios {
  with_server(() => {
    editor = log_in_editor()
    ids = ["A", "B", "C", "P"].map(letter => add_lettered(editor, letter))
    testers = ["ann", "bob", "cy", "dee"].map(name => new_tester(editor, name))
    for tester in testers {
      for id in ids[..3] { solve_next(tester, id, 20) }
      solve_next(tester, ids[3], if tester.name == "ann" { 60 } else { 9 })
    }

    _ = set_to(editor, "ann", places: 2)
    not_easy = "A (20, 0, 4) B (20, 0, 4) C (20, 0, 4)"
    expect_report(editor, "P (9, 3, 1)", "", not_easy, 1)

    (q, q2) = (add_lettered(editor, "Q"), add_lettered(editor, "Q"))
    held = testers.map(tester => claim_next(tester))
    expect held.sorted() == [q, q, q2, q2]
    for at, tester in testers { expect answer(tester, held[at], minutes: 5).status() == 200 }
    expect_report(editor, "P (9, 3, 1)", "Q (5, 2, 0) Q (5, 2, 0)", not_easy, 1)
    for tester in testers {
      refusal = tester.post("/claims", "")
      expect refusal.status() == 409 and refusal.text_at("error") == "none_left"
    }
  })
}

test "a puzzle that beat everyone is not yet solved, and not easy" with scenarios {
  with_server(() => {
    editor = log_in_editor()
    p = add_lettered(editor, "P")
    for name in ["ann", "bob", "cy"] {
      tester = new_tester(editor, name)
      expect claim_next(tester) == p and tester.post("/claims/{p}/give-up", "").status() == 204
    }

    order = editor.get("/running-order")
    expect order.json_at("groups") == "[]" and order.int_at("unranked.size") == 1
    expect order.text_at("unranked.0.id") == p
    expect order.text_at("unranked.0.reason") == "not_yet_solved"
    _ = set_to(editor, "ann", places: 1)
    expect_report(editor, "", "", "P (null, 0, 3)", 1)
  })
}

// ## The report, with no server

test "her group's puzzles come first, as in the running order, and then the rest by upload" {
  state = state_after(
    [
      ("di", "a", :solved(9)),
      ("di", "b", :solved(2)),
      ("ann", "c", :solved(1)),
      ("ann", "d", :solved(9)),
      ("ann", "f", :solved(5)),
      ("bo", "c", :gave_up),
      ("cy", "c", :gave_up),
      ("bo", "e", :gave_up),
      ("cy", "e", :gave_up),
    ],
    ["a", "b", "c", "d", "e", "f"],
  )
  shown = report(state, EasySetting { yardstick_id: "ann", minutes: 10, places: 1 })
  expect shown.in_doubt.map(puzzle => puzzle.id) == ["f", "d", "a", "b"]
  expect shown.not_easy.map(puzzle => puzzle.id) == ["c", "e"]
}

test "a grade that's halfway between two hundredths is rounded as its vote is" {
  k = each(1..=12)
  state = state_after([
    ("ann", "a", :solved(4)),
    ("bo", "a", :solved(Minutes.units(800 * k))),
    ("bo", "b", :solved(Minutes.units(2_001 * k))),
  ])
  shown = report(state, EasySetting { yardstick_id: "ann", minutes: 10, places: 1 })
  expect shown.in_doubt[1].minutes == some(10.01)
}

// Di is ten million times as fast as Ann, and four testers with no vote are that much faster again.
test "a puzzle whose grade is too large to write is in doubt, whatever its votes for" {
  ids: List<Str> = ["a", "b", "c", "d", "e", "f", "g", "h", "p"]
  var attempts = List<(Str, Str, Outcome)>()
  for name in ["ann", "bo", "cy"] {
    for id in ids[..4] { attempts.push((name, id, :solved(100_000))) }
    attempts.push((name, "p", :solved(5)))
  }

  for at, name in ["ed", "flo", "gus", "hal"] {
    attempts.extend([("di", ids[at], Outcome.solved(0.01)), ("di", ids[at + 4], :solved(100_000))])
    attempts.extend([(name, ids[at + 4], Outcome.solved(0.01)), (name, "p", :solved(100_000))])
  }

  setting = EasySetting { yardstick_id: "ann", minutes: 10, places: 1 }
  shown = report(state_after(attempts, ids), setting)
  expect shown.in_doubt.last()
    is some(Judged { id: "p", in_favor: 3, against: 0, minutes: none, .. })
  expect shown.easy.is_empty() and shown.short_by == 1
}
