import random
import tasks
import server/scenarios { Reply, TestClient, anonymous, kill, start }
import ./desk
import ./histories { assign, meet_fate, put_puzzle, put_tester, state_after }
import ./samples { first_cells, mirrored, other_solution, rows, solution }
import ./scenes {
  add_lettered, answer, claim_next, log_in, log_in_editor, new_tester, puzzle_json, set_easy,
  solve_next, take_from, tester_id, with_server,
}
import ./state { Assignment, Outcome }

// Ann's times for P, Q, R and S.
const ann_minutes: [Hundredths] = [4, 5, 6, 10]

// Ann solves P, Q, R and S, and then Bob takes twice as long and Cy three times. Returns their ids.
fn usual_desk(editor: TestClient, names: [Str] = ["ann", "bob", "cy"]) -> List<Text> {
  ids = ["P", "Q", "R", "S"].map(letter => add_lettered(editor, letter))
  for place, name in names {
    tester = new_tester(editor, name)
    for at, id in ids { solve_next(tester, id, ann_minutes[at] * (place + 1)) }
  }

  ids
}

fn set_to(editor: TestClient, name: Str = "bob", minutes: Str = "10", places: Int = 3) -> Reply {
  reply = set_easy(editor, tester_id(editor, name), minutes, places)
  expect reply.status() == 200 and reply.body == editor.get("/easy-section").body
  reply
}

// Writes each puzzle with its minutes, and its votes for and against, as in "P (8, 3, 0)".
fn listed(reply: Reply, list: Str) -> Text {
  List
    .filled_by(reply.int_at("{list}.size"), at => {
      fields = ["minutes", "for", "against"].map(field => reply.json_at("{list}.{at}.{field}"))
      "{reply.text_at("{list}.{at}.title")} ({fields.join(", ").replace(".00", "")})"
    })
    .join(" ")
}

fn expect_report(editor: TestClient, easy: Str, in_doubt: Str, not_easy: Str, short_by: Int) {
  reply = editor.get("/easy-section")
  expect listed(reply, "easy") == easy
  expect listed(reply, "in_doubt") == in_doubt
  expect listed(reply, "not_easy") == not_easy
  expect reply.int_at("short_by") == short_by
}

fn expect_usual_report(editor: TestClient) {
  expect_report(editor, "P (8, 3, 0) Q (10, 3, 0)", "", "R (12, 0, 3) S (20, 0, 3)", 1)
}

test "puzzles are judged at the yardstick's pace, and the setting outlasts a restart"
    with scenarios {
  with_server(() => {
    editor = log_in_editor()
    ids = usual_desk(editor)
    reply = set_to(editor)
    expect_usual_report(editor)
    expect reply.text_at("tester") == tester_id(editor, "bob")
    expect reply.json_at("minutes") == "10.00" and reply.int_at("places") == 3
    expect reply.json_at("easy.0")
      == `{"id":"` + ids[0] + `","title":"P","copy_of":null,"for":3,"against":0,"minutes":8.00}`

    kill()
    start([])
    expect editor.get("/easy-section").body == reply.body

    _ = set_to(editor, minutes: "9.99")
    expect_report(editor, "P (8, 3, 0)", "", "Q (10, 0, 3) R (12, 0, 3) S (20, 0, 3)", 2)
  })
}

test "the running order keeps its own pace, and a dismissed yardstick still counts" with scenarios {
  with_server(() => {
    editor = log_in_editor()
    ids = usual_desk(editor)
    order = editor.get("/running-order")
    _ = set_to(editor, "ann")
    expect_report(editor, "P (4, 3, 0) Q (5, 3, 0) R (6, 3, 0) S (10, 3, 0)", "", "", 0)
    expect editor.get("/running-order").body == order.body
    expect List.filled_by(4, at => order.json_at("groups.0.puzzles.{at}.minutes"))
      == ["8.00", "10.00", "12.00", "20.00"]

    expect editor.delete("/testers/{tester_id(editor, "ann")}").status() == 204
    for id in ids[..2] { expect editor.delete("/puzzles/{id}").status() == 204 }
    expect_report(editor, "R (6, 3, 0) S (10, 3, 0)", "", "", 1)
    expect set_to(editor, "ann", places: 1_000).int_at("short_by") == 998
  })
}

test "an easy puzzle survives one failure, and a second puts it in doubt" with scenarios {
  with_server(() => {
    editor = log_in_editor()
    ids = usual_desk(editor)
    _ = set_to(editor)
    dee = new_tester(editor, "dee")
    expect dee.post("/claims/{claim_next(dee)}/give-up", "").status() == 204
    for at in 1..4 { solve_next(dee, ids[at], ann_minutes[at]) }
    expect_report(editor, "P (8, 3, 1) Q (10, 4, 0)", "", "R (12, 0, 4) S (20, 0, 4)", 1)

    eve = new_tester(editor, "eve")
    expect answer(eve, claim_next(eve), "1111 2222 3333 4444").body == `{"valid":false}`
    for at in 1..4 { solve_next(eve, ids[at], ann_minutes[at]) }
    expect_report(editor, "Q (10, 5, 0)", "P (8, 3, 2)", "R (12, 0, 5) S (20, 0, 5)", 2)
  })
}

test "a tester who isn't measured has no vote, and as the yardstick leaves nobody one"
    with scenarios {
  with_server(() => {
    editor = log_in_editor()
    (ids, cy) = (usual_desk(editor, ["ann", "bob"]), new_tester(editor, "cy"))
    expect claim_next(cy) == ids[0]
    _ = answer(cy, ids[0], minutes: 1)
    _ = set_to(editor)
    expect_report(editor, "", "P (8, 2, 0) Q (10, 2, 0)", "R (12, 0, 2) S (20, 0, 2)", 3)

    _ = set_to(editor, "cy")
    expect_report(editor, "", "P (1, 0, 0) Q (1.25, 0, 0) R (1.50, 0, 0) S (2.50, 0, 0)", "", 3)
  })
}

test "a puzzle outside her group has no minutes, and an ambiguous one is in no list"
    with scenarios {
  with_server(() => {
    editor = log_in_editor()
    ids = usual_desk(editor)
    _ = set_to(editor)
    for id in ids { expect editor.delete("/puzzles/{id}").status() == 204 }
    (t, _) = (add_lettered(editor, "T"), add_lettered(editor, "U"))
    (ann, dee) = (log_in("ann"), new_tester(editor, "dee"))
    expect claim_next(dee) == t
    _ = answer(dee, t, minutes: 1)
    expect_report(editor, "", "T (null, 0, 0) U (null, 0, 0)", "", 3)

    expect claim_next(ann) == t
    expect answer(ann, t, other_solution).body == `{"valid":true}`
    expect_report(editor, "", "U (null, 0, 0)", "", 3)
  })
}

// Leaves T, U and V in doubt with one solve each, and returns the ids of T and U.
fn desk_with_doubts(editor: TestClient) -> (Text, Text) {
  _ = usual_desk(editor)
  _ = set_to(editor)
  (t, u, ann) = (add_lettered(editor, "T"), add_lettered(editor, "U"), log_in("ann"))
  solve_next(ann, t, 15)
  solve_next(ann, u, 3)
  solve_next(log_in("bob"), add_lettered(editor, "V"), 40)
  expect listed(editor.get("/easy-section"), "in_doubt") == "U (6, 1, 0) T (30, 0, 1) V (40, 0, 1)"
  (t, u)
}

test "testers are sent to the likeliest puzzle in doubt that nobody is holding" with scenarios {
  with_server(() => {
    editor = log_in_editor()
    (t, u) = desk_with_doubts(editor)
    (bob, cy) = (log_in("bob"), log_in("cy"))
    expect claim_next(bob) == u
    solve_next(cy, t, 45)
    _ = answer(bob, u, minutes: 6)
    solve_next(cy, u, 9)
    easy = "U (6, 3, 0) P (8, 3, 0) Q (10, 3, 0)"
    expect_report(editor, easy, "V (40, 0, 1)", "R (12, 0, 3) S (20, 0, 3) T (30, 0, 2)", 0)
  })
}

test "doubt makes no difference once the section is full, or the setting is cleared"
    with scenarios {
  clears = each(false, true)
  with_server(() => {
    editor = log_in_editor()
    (t, _) = desk_with_doubts(editor)
    _ = if clears { editor.delete("/easy-section") } else { set_to(editor, places: 2) }
    expect claim_next(log_in("bob")) == t
  })
}

test "testers who claim at once are sent to different puzzles in doubt" with scenarios {
  with_server(() => {
    editor = log_in_editor()
    (t, u) = desk_with_doubts(editor)
    testers = [log_in("bob"), log_in("cy")]
    given = simulate(only: [], () => tasks.map_index(2, at => claim_next(testers[at])))
    expect given.sorted() == [t, u]
  })
}

test "a puzzle in doubt that's taken back has no new vote, and isn't held" with scenarios {
  with_server(() => {
    editor = log_in_editor()
    _ = usual_desk(editor)
    _ = set_to(editor)
    (t, u, ann) = (add_lettered(editor, "T"), add_lettered(editor, "U"), log_in("ann"))
    solve_next(ann, t, 3)
    solve_next(ann, u, 15)
    (before, order) = (editor.get("/easy-section"), editor.get("/running-order"))
    expect listed(before, "in_doubt") == "T (6, 1, 0) U (30, 0, 1)"

    expect claim_next(log_in("bob")) == t
    expect take_from(editor, "bob", t).status() == 204
    expect editor.get("/easy-section").body == before.body
    expect editor.get("/running-order").body == order.body
    expect claim_next(log_in("cy")) == t
  })
}

test "only the editor has the setting, and a bad one changes nothing" with scenarios {
  with_server(() => {
    editor = log_in_editor()
    (ids, bob) = (usual_desk(editor), tester_id(editor, "bob"))
    expect editor.get("/easy-section").status() == 404
    expect editor.delete("/easy-section").status() == 204
    usual = set_to(editor)

    for places in [0, 1_001] { expect set_easy(editor, bob, "9", places).status() == 400 }
    for minutes in ["0", "3.333", "100000.01"] {
      expect set_easy(editor, bob, minutes, 2).status() == 400
    }

    expect editor.put("/easy-section", `{"minutes":9,"places":2}`).status() == 400
    expect set_easy(editor, ids[0], "9", 2).status() == 400
    for (caller, status) in [(log_in("ann"), 403), (anonymous(), 401)] {
      expect caller.get("/easy-section").status() == status
      expect set_easy(caller, bob, "9", 2).status() == status
      expect caller.delete("/easy-section").status() == status
    }

    expect editor.get("/easy-section").body == usual.body
    expect_usual_report(editor)

    expect editor.delete("/easy-section").status() == 204
    kill()
    start([])
    expect editor.get("/easy-section").status() == 404
  })
}

test "a mistyped time makes nothing easy, and it takes three chains to outvote it" with scenarios {
  with_server(() => {
    editor = log_in_editor()
    first_ids = ["A", "B", "C"].map(letter => add_lettered(editor, letter))
    for name in ["ann", "bob"] {
      tester = new_tester(editor, name)
      for id in first_ids { solve_next(tester, id, 10) }
    }

    for id in first_ids { expect editor.delete("/puzzles/{id}").status() == 204 }
    ids = ["P", "Q", "R", "S"].map(letter => add_lettered(editor, letter))
    for name in ["cy", "dee", "eve"] {
      tester = new_tester(editor, name)
      for id in ids { solve_next(tester, id, 40) }
    }

    _ = set_to(editor, "ann", places: 4)

    ann = log_in("ann")
    solve_next(ann, ids[0], 4)
    expect_report(editor, "", "P (4, 1, 0) Q (4, 0, 0) R (4, 0, 0) S (4, 0, 0)", "", 4)

    solve_next(ann, ids[1], 40)
    in_doubt = "P (12.65, 1, 0) Q (12.65, 0, 1) R (12.65, 0, 0) S (12.65, 0, 0)"
    expect_report(editor, "", in_doubt, "", 4)

    solve_next(ann, ids[2], 40)
    expect_report(editor, "", "", "P (40, 1, 3) Q (40, 0, 4) R (40, 0, 4) S (40, 0, 3)", 4)
  })
}

test "a puzzle that's shown over the limit is in doubt, whatever its votes for" with scenarios {
  with_server(() => {
    editor = log_in_editor()
    ids = ["A", "B", "C", "P"].map(letter => add_lettered(editor, letter))
    for name in ["ann", "bob", "cy"] {
      tester = new_tester(editor, name)
      for id in ids {
        solve_next(tester, id, if id == ids[3] { 9 } else { 20 })
      }
    }

    for id in ids[1..3] { expect editor.delete("/puzzles/{id}").status() == 204 }
    for name in ["dee", "eve", "flo", "gus"] {
      tester = new_tester(editor, name)
      solve_next(tester, ids[0], 20)
      solve_next(tester, ids[3], 60)
    }

    _ = set_to(editor, "ann", "10", 2)
    expect_report(editor, "", "P (23.24, 3, 0)", "A (7.75, 0, 3)", 2)
    _ = set_to(editor, "ann", "23.23", 2)
    expect_report(editor, "A (7.75, 3, 0)", "P (23.24, 3, 0)", "", 1)
    _ = set_to(editor, "ann", "23.24", 2)
    expect_report(editor, "A (7.75, 3, 0) P (23.24, 3, 0)", "", "", 0)

    // While it's in doubt it goes out ahead of A, which has been handed out as often.
    _ = set_to(editor, "ann", "23.23", 2)
    hal = new_tester(editor, "hal")
    more = ["Q", "R", "S"].map(letter => add_lettered(editor, letter))
    for id in more { solve_next(log_in("ann"), id, 20) }
    for id in more { solve_next(hal, id, 20) }
    expect claim_next(hal) == ids[3]
  })
}

// Leaves P and a copy of it both easy, with two places to fill, and returns their ids.
fn desk_with_easy_copies(editor: TestClient) -> (Text, Text) {
  names = ["ann", "bob", "cy", "dee", "eve", "flo"]
  ids = ["A", "B", "C"].map(letter => add_lettered(editor, letter))
  for name in names {
    tester = new_tester(editor, name)
    for id in ids { solve_next(tester, id, 20) }
  }

  _ = set_to(editor, "ann", places: 2)
  (p, p2) = (add_lettered(editor, "P"), add_lettered(editor, "P"))
  testers = names.map(name => log_in(name))
  held = testers.map(tester => claim_next(tester))
  expect held.sorted() == [p, p, p, p2, p2, p2]
  for at, tester in testers { expect answer(tester, held[at], minutes: 5).status() == 200 }
  (p, p2)
}

const too_long = "A (20, 0, 6) B (20, 0, 6) C (20, 0, 6)"

test "two easy copies of a grid fill one place, and the later one names the earlier"
    with scenarios {
  with_server(() => {
    editor = log_in_editor()
    (p, p2) = desk_with_easy_copies(editor)
    for _ in 0..2 {
      expect_report(editor, "P (5, 3, 0) P (5, 3, 0)", "", too_long, 1)
      shown = editor.get("/easy-section")
      expect shown.json_at("easy.0.copy_of") == "null" and shown.text_at("easy.1.copy_of") == p
      kill()
      start([])
    }

    expect editor.delete("/puzzles/{p}").status() == 204
    expect_report(editor, "P (5, 3, 0)", "", too_long, 1)
    shown = editor.get("/easy-section")
    expect shown.text_at("easy.0.id") == p2 and shown.text_at("easy.0.copy_of") == p

    turned = puzzle_json(mirrored(rows(first_cells(4))), mirrored(rows(solution)))
    expect editor.post("/puzzles", turned).text_at("copy_of") == p
    one_more_clue = puzzle_json(rows(first_cells(5)), rows(solution))
    expect editor.post("/puzzles", one_more_clue).json_at("copy_of") == "null"
  })
}

test "testers are still sent to puzzles in doubt while only a copy would fill the section"
    with scenarios {
  with_server(() => {
    editor = log_in_editor()
    _ = desk_with_easy_copies(editor)
    (t, u, ann) = (add_lettered(editor, "T"), add_lettered(editor, "U"), log_in("ann"))
    solve_next(ann, t, 15)
    solve_next(ann, u, 3)
    expect claim_next(log_in("bob")) == u
  })
}

test "puzzles with the same grade are in order of upload, and a slightly gentler one is first"
    with scenarios {
  (bob_on_r, titles_in_order): (Hundredths, Str) = each((16, "PQR"), (15.99, "PRQ"))
  with_server(() => {
    editor = log_in_editor()
    (ann, bob, p) =
      (new_tester(editor, "ann"), new_tester(editor, "bob"), add_lettered(editor, "P"))
    solve_next(ann, p, 5)
    solve_next(bob, p, 10)
    (q, r) = (add_lettered(editor, "Q"), add_lettered(editor, "R"))
    expect claim_next(ann) == q and claim_next(bob) == r
    expect answer(ann, q, minutes: 8).status() == 200
    expect answer(bob, r, minutes: bob_on_r).status() == 200

    (order, shown) = (editor.get("/running-order"), set_to(editor, "ann"))
    for at, title in titles_in_order.char_list() {
      expect order.text_at("groups.0.puzzles.{at}.title") == "{title}"
      expect order.json_at("groups.0.puzzles.{at}.minutes")
        == if at == 0 { "7.07" } else { "11.31" }
      expect shown.text_at("in_doubt.{at}.title") == "{title}"
      expect shown.json_at("in_doubt.{at}.minutes") == if at == 0 { "5.00" } else { "8.00" }
    }
  })
}

test "her group's puzzles come first, as in the running order, and then the rest by upload" {
  state = state_after(
    [
      ("di", "a", :solved(9)),
      ("di", "b", :solved(2)),
      ("ann", "c", :solved(1)),
      ("ann", "d", :solved(9)),
      ("ann", "f", :solved(5)),
      ("bo", "c", :gave_up),
      ("cy", "c", :gave_up),
      ("bo", "e", :gave_up),
      ("cy", "e", :gave_up),
    ],
    ["a", "b", "c", "d", "e", "f"],
  )
  shown = report(state, EasySetting { yardstick_id: "ann", minutes: 10, places: 1 })
  expect shown.in_doubt.map(puzzle => puzzle.id) == ["f", "d", "a", "b"]
  expect shown.not_easy.map(puzzle => puzzle.id) == ["c", "e"]
}

test "a grade that's halfway between two hundredths is rounded as its vote is" {
  k = each(1..=12)
  state = state_after([
    ("ann", "a", :solved(4)),
    ("bo", "a", :solved(Minutes.units(800 * k))),
    ("bo", "b", :solved(Minutes.units(2_001 * k))),
  ])
  shown = report(state, EasySetting { yardstick_id: "ann", minutes: 10, places: 1 })
  expect shown.in_doubt[1].minutes == some(10.01)
}

// Di is ten million times as fast as Ann, and four testers with no vote are that much faster again.
test "a puzzle whose grade is too large to write is in doubt, whatever its votes for" {
  ids: List<Str> = ["a", "b", "c", "d", "e", "f", "g", "h", "p"]
  var attempts = List<(Str, Str, Outcome)>()
  for name in ["ann", "bo", "cy"] {
    for id in ids[..4] { attempts.push((name, id, :solved(100_000))) }
    attempts.push((name, "p", :solved(5)))
  }

  for at, name in ["ed", "flo", "gus", "hal"] {
    attempts.extend([("di", ids[at], Outcome.solved(0.01)), ("di", ids[at + 4], :solved(100_000))])
    attempts.extend([(name, ids[at + 4], Outcome.solved(0.01)), (name, "p", :solved(100_000))])
  }

  setting = EasySetting { yardstick_id: "ann", minutes: 10, places: 1 }
  shown = report(state_after(attempts, ids), setting)
  expect shown.in_doubt.last()
    is some(Judged { id: "p", in_favor: 3, against: 0, minutes: none, .. })
  expect shown.easy.is_empty() and shown.short_by == 1
}

// ## Harm that must never be done

const dozen: [Str] = ["a", "b", "c", "d", "e", "f", "g", "h", "i", "j", "k", "l"]

// Twelve testers work in three teams, each with four puzzles, and sometimes try another team's.
fn team_solves(edit rng: random.Rng) -> List<(Size, Size)> {
  rarity = 4 + rng.below(40)
  var solves = List<(Size, Size)>()
  for tester in 0..12 {
    for puzzle in 0..12 {
      is_solved = if tester / 4 == puzzle / 4 { rng.below(8) > 0 } else { rng.below(rarity) == 0 }
      if is_solved { solves.push((tester, puzzle)) }
    }
  }

  solves
}

test "whichever time is mistyped, steady testers never make a hard puzzle easy" (seed: u64) {
  set_time_limit(120s)
  var rng = random.new(seed)
  slowness = List.filled_by(12, _ => 1 + rng.below(4))
  truth = List.filled_by(12, _ => 1 + rng.below(30))
  solves = team_solves(edit rng)
  var state = state_after(
    solves.map(((tester, puzzle)) => {
      (
        dozen[tester],
        dozen[puzzle],
        Outcome.solved(Minutes.units(100 * slowness[tester] * truth[puzzle])),
      )
    }),
    dozen,
  )

  setting = EasySetting { yardstick_id: dozen[0], minutes: 20, places: 1 }
  for (key, row) in state.assignments.all().to_list() {
    :solved(minutes) = row.outcome else panic("they're all solves")
    slip = Minutes.units(if rng.below(2) == 0 { minutes.units / 10 } else { minutes.units * 10 })
    state.save_assignment(key, Assignment { ..row, outcome: :solved(slip) })
    for puzzle in report(state, setting).easy {
      expect truth[dozen.find(puzzle.id) else panic("not uploaded")] * slowness[0] <= 20
    }

    state.save_assignment(key, row)
  }
}

// A verdict depends on `minutes`. The times are long, since that's where a billionth is likeliest
// to tip a rounding.
test "multiplying another tester's times changes nothing in the report" (seed: u64) {
  var rng = random.new(seed)
  state = state_after(
    team_solves(edit rng).map(((tester, puzzle)) => {
      hundredths = 500_000 + rng.below(500_000)
      (
        dozen[tester],
        dozen[puzzle],
        Outcome.solved(Minutes.units(hundredths * if tester == 0 { 10 } else { 1 })),
      )
    }),
    dozen,
  )

  setting = EasySetting { yardstick_id: dozen[0], minutes: 75_000, places: 12 }
  shown = report(state, setting)
  for tester in dozen[1..] {
    expect report(with_times_multiplied(copy state, tester, 2 + rng.below(9)), setting) == shown
  }
}

// ## A slow model of the votes, and of who gets what

data Attempt { tester: Text, puzzle: Text, outcome: Outcome }

// `attempts` leaves out ambiguous puzzles, and claims that were taken back.
type Model { attempts: List<Attempt>, solves: List<Attempt> }

fn Model.new(state: State) -> Model {
  attempts = state.assignments.all().to_list().filter_map(((key, row)) => {
    if state.ambiguities.has(key.1) or row.outcome is :taken_back { return none }
    Attempt { tester: key.0, puzzle: row.puzzle_id, outcome: row.outcome }
  })

  Model { solves: attempts.filter(it => it.outcome is :solved(_)), attempts }
}

fn Model.shared(self, tester: Str) -> Int {
  @solves.count(own => {
    own.tester == tester and @solves.any(it => it.puzzle == own.puzzle and it.tester != tester)
  })
}

// The testers and the puzzles that a chain leads to. Their ids differ.
fn Model.linked_to(self, tester: Str) -> Set<Text> {
  var found = Set<Text>(), size = 0
  found.add(tester)
  while found.size > size {
    size = found.size
    for it in @solves {
      if found.has(it.tester) or found.has(it.puzzle) { found.extend([it.tester, it.puzzle]) }
    }
  }

  found
}

// Three chains share no solve exactly when the loss of any two solves leaves a chain (Menger).
fn Model.measured(self, yardstick_id: Str) -> Set<Text> {
  if @shared(yardstick_id) < 3 { return Set() }
  var measured = @linked_to(yardstick_id)
  for second in 0..@solves.size {
    for first in 0..second {
      var rest = Model { attempts: [], solves: @solves }
      _ = rest.solves.remove(second)
      _ = rest.solves.remove(first)
      measured = measured.intersection(rest.linked_to(yardstick_id))
    }
  }

  measured
}

// Each tester's slowness and each puzzle's minutes, as the running order has them before they're
// rounded.
fn grades_in(state: State) -> Map<Text, F64> {
  var scores = Map<Text, Int>()
  for group in chains.find_groups(results.gather(state).solvers) {
    grades = grading.grade(group)
    for at, score in grades.slowness { scores[group.solvers[at].id] = score }
    for id, score in grades.difficulty { scores[id] = score }
  }

  Map.of_pairs(scores.map((id, score) => (copy id, (F64(score) / 1_000_000_000.0).exp())))
}

// Each puzzle's list and its votes for and against, by id.
fn Model.judge(self, state: State, setting: EasySetting) -> Map<Text, (Verdict, Int, Int)> {
  (grades, measured) = (grades_in(state), @measured(setting.yardstick_id))
  var judged = Map<Text, (Verdict, Int, Int)>()
  for (id, puzzle) in state.puzzles.all().to_list() {
    if puzzle.is_withdrawn or state.is_ambiguous(puzzle) { continue }
    var pro = 0, con = 0
    for it in @attempts.filter(it => it.puzzle == id) {
      if it.outcome is :wrong(_) | :gave_up { con += 1 }
      :solved(minutes) = it.outcome else continue
      if measured.has(it.tester) {
        hers = grades.get(setting.yardstick_id) else panic("she's measured")
        theirs = grades.get(it.tester) else panic("they're measured")
        hundredths = (F64(minutes.units) * hers / theirs + 0.000_1).round()
        if hundredths <= F64(setting.minutes.units) { pro += 1 } else { con += 1 }
      }
    }

    is_within = grades.get(id) is some(minutes)
      and grades.get(setting.yardstick_id) is some(hers)
      and (100.0 * minutes * hers + 0.000_1).round() <= F64(setting.minutes.units)
    list: Verdict = if pro > 2 and pro > con + 1 and is_within {
      :easy
    } else if con > pro + 1 {
      :not_easy
    } else {
      :in_doubt
    }

    judged[id] = (list, pro, con)
  }

  judged
}

// No upload in these runs is turned, so copies have the same clues.
fn places_left(state: State, judged: Map<Text, (Verdict, Int, Int)>, setting: EasySetting) -> Int {
  easy =
    judged.filter_map((id, it) => if it.0 is :easy { state.puzzle(id).grid.clues } else { none })
  max(setting.places - Set.of(easy).size, 0)
}

// Returns none where the setting shouldn't affect the choice.
fn Model.choice_for(self, state: State, tester: Str) -> Text? {
  setting = try state.easy_setting
  judged = @judge(state, setting)
  if @shared(tester) < 3 or places_left(state, judged, setting) == 0 { return none }

  allowed =
    judged.keys().filter(id => not state.assignments.has((tester, state.puzzle(id).fingerprint)))
  group = @linked_to(tester)
  if @solves.any(it => allowed.has(it.puzzle) and not group.has(it.puzzle)) { return none }

  allowed.min_by(id => {
    (list, pro, con) = judged.get(id) else panic("it's allowed")
    had = @attempts.filter(it => it.puzzle == id)
    is_held = had.any(it => it.outcome is :open)
    rank = if had.is_empty() { 1 } else if list != :in_doubt { 4 } else if is_held { 3 } else { 2 }
    (rank, if rank == 4 { 0 } else { con - pro }, had.size, @solves.count(it => it.puzzle == id))
  })
}

fn verdicts(shown: Report) -> Map<Text, (Verdict, Int, Int)> {
  var found = Map<Text, (Verdict, Int, Int)>()
  for (verdict, list) in [
    (Verdict.easy, shown.easy),
    (Verdict.in_doubt, shown.in_doubt),
    (Verdict.not_easy, shown.not_easy),
  ] {
    for puzzle in list {
      expect not found.has(puzzle.id)
      found[puzzle.id] = (verdict, puzzle.in_favor, puzzle.against)
    }
  }

  found
}

fn take_back_and_compare(edit state: State, tester: Str, puzzle_id: Str) {
  before = state.easy_setting.map(setting => report(state, setting))
  desk.take_back(edit state, tester, puzzle_id)
  expect state.easy_setting.map(setting => report(state, setting)) == before
}

// The tester returns the puzzle that they hold or has it taken back, or else claims one.
fn take_turn(edit state: State, tester: Str, edit rng: random.Rng) {
  if desk.open_claim(state, tester) is some(puzzle_id) {
    minutes = Minutes.units(100 * (1 + rng.below(8)))
    outcome: Outcome = match rng.below(13) {
      0 => :gave_up
      1 => :wrong(minutes)
      2 => return take_back_and_compare(edit state, tester, puzzle_id)
      else => :solved(minutes)
    }

    return assign(edit state, tester, puzzle_id, outcome)
  }

  var unset = copy state
  unset.easy_setting = none
  expected = Model(state).choice_for(state, tester) else given_to(edit unset, tester)
  expect given_to(edit state, tester) == expected
}

fn given_to(edit state: State, tester: Str) -> Text? {
  desk.hand_out(edit state, tester) catch error.Error { status: 409, .. } { none }
}

fn with_times_multiplied(take state: State, tester: Str, factor: Int) -> State {
  for (key, row) in state.assignments.all().under(tester).to_list() {
    :solved(minutes) = row.outcome else continue
    outcome = Outcome.solved(Minutes.units(minutes.units * factor))
    state.save_assignment(key, Assignment { ..row, outcome })
  }

  state
}

test "a tester is measured exactly when no two solves are all that join them to the yardstick" (
  seed: u64,
) {
  set_time_limit(120s)
  var rng = random.new(seed)
  puzzle_ids = dozen.map(letter => "puzzle {letter}")
  state = state_after(
    team_solves(edit rng)
      .map(((tester, at)) => (dozen[tester], puzzle_ids[at][..], Outcome.solved(5))),
    puzzle_ids.map(id => id[..]),
  )

  so_far = results.gather(state)
  groups = chains.find_groups(so_far.solvers)
  voters = votes.measured_testers(so_far, groups, votes.at_her_pace(groups, "a"), "a")
  expected = Model(state).measured("a").keys().filter(id => state.testers.has(id))
  expect voters.map(voter => voter.solver.id).sorted() == expected.sorted()
}

// Some of the uploads are copies. A run has to be long for anyone to be measured, so its steps come
// from a seed.
test "over any run, the report and each claim agree with the model" (seed: u64) {
  set_time_limit(120s)
  var rng = random.new(seed), state = State()
  names = ["ann", "bo", "cy", "di", "ed"]
  for name in names { put_tester(edit state, name) }
  for step in 0..120 {
    tester = names[rng.below(names.size)]
    match if step < 7 { 0 } else { rng.below(24) } {
      0 => put_puzzle(edit state, step.zero_pad(3), first_cells(rng.below(16)))
      1 | 2 => {
        (minutes, places) = (Minutes.units(100 * (2 + rng.below(7))), 1 + rng.below(4))
        state.easy_setting = EasySetting { yardstick_id: tester, minutes, places }
      }
      3 => match rng.below(4) {
        0 => meet_fate(edit state, rng.below(7).zero_pad(3), :withdrawn)
        1 => meet_fate(edit state, rng.below(7).zero_pad(3), :ambiguous)
        else => state.easy_setting = none
      }
      else => take_turn(edit state, tester, edit rng)
    }

    setting = state.easy_setting else continue
    if step % 10 != 9 { continue }
    (shown, judged) = (report(state, setting), Model(state).judge(state, setting))
    expect verdicts(shown) == judged
    expect shown.short_by == places_left(state, judged, setting)
    if tester != setting.yardstick_id {
      slowed = with_times_multiplied(copy state, tester, 2 + rng.below(9))
      expect verdicts(report(slowed, setting)) == judged
    }
  }
}
