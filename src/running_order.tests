import random
import server/scenarios { kill, start }
import ./desk
import ./histories { Fate, meet_fate, state_after }
import ./samples { first_cells, other_solution, rows }
import ./scenes { add_puzzle, answer, claim_next, log_in_editor, new_tester, with_server }
import ./state { Minutes, Outcome }

fn orders(state: State) -> List<Text> {
  propose(state).groups.map(group => group.puzzles.map(puzzle => puzzle.id).join(""))
}

// The minutes as they're sent.
fn Ranked.minutes(self) -> Hundredths? {
  json.parse(json.encode(self)).at("minutes").decode<Hundredths?>()
}

test "testers who share no puzzle get separate orders, the longest first" {
  state = state_after([("ann", "a", :solved(5)), ("bo", "b", :solved(9)), ("bo", "c", :solved(7))])
  expect orders(state) == ["cb", "a"]
  expect propose(state).unranked
    == [Unranked { id: "d", title: "d", copy_of: none, reason: :not_yet_solved }]
}

test "only a solve links two testers" {
  link: Outcome = each(:open, :taken_back, :gave_up, :wrong(3), :solved(3))
  state = state_after([("ann", "a", :solved(5)), ("bo", "b", :solved(9)), ("ann", "b", link)])
  expect orders(state).sorted() == if link is :solved(_) { ["ba"] } else { ["a", "b"] }
}

test "an ambiguous puzzle isn't ranked, and links nobody" {
  var state = state_after([
    ("ann", "a", :solved(5)),
    ("ann", "b", :solved(5)),
    ("bo", "a", :open),
    ("bo", "c", :solved(9)),
  ])
  expect desk.take_answer(edit state, "bo", "a", rows(other_solution), 4)
  expect orders(state).sorted() == ["b", "c"]
  expect propose(state).unranked[0]
    == Unranked { id: "a", title: "a", copy_of: none, reason: :ambiguous }
}

test "a withdrawn puzzle isn't listed, but still links its testers" {
  var state = state_after([
    ("ann", "a", :solved(5)),
    ("ann", "b", :solved(5)),
    ("bo", "a", :solved(20)),
    ("bo", "c", :solved(8)),
    ("cy", "d", :solved(1)),
  ])
  for id in ["a", "d"] { meet_fate(edit state, id, :withdrawn) }
  expect orders(state) == ["cb"] and propose(state).unranked.is_empty()
}

test "a puzzle that most testers failed goes last, however quick its one solve was" {
  one_each: List<(Str, Str, Outcome)> = [
    ("ann", "a", :solved(1)),
    ("ann", "b", :solved(50)),
    ("bo", "a", :gave_up),
  ]
  expect orders(state_after(one_each)) == ["ab"]
  expect orders(state_after(one_each + [("cy", "a", :wrong(2))])) == ["ba"]
}

// Every tester solves "b" in 10 minutes. The first few fail at "a", and the rest take 5.
fn after_some_fail(failures: Size, testers: Size, failure: Outcome) -> State {
  var attempts = List<(Str, Str, Outcome)>()
  for at, name in ["ann", "bo", "cy", "di", "ed", "flo"][..testers] {
    attempts.push((name, "a", if at < failures { failure } else { :solved(5) }))
    attempts.push((name, "b", :solved(10)))
  }

  state_after(attempts)
}

test "a puzzle that half of its testers failed goes last, and keeps its minutes" {
  (failures, testers) = each((3, 6), (2, 4))
  state = after_some_fail(failures, testers, each(:gave_up, :wrong(5)))
  expect orders(state) == ["ba"]
  puzzles = propose(state).groups[0].puzzles
  expect puzzles.map(puzzle => puzzle.mostly_unsolved) == [false, true]
  expect puzzles[1].minutes() == some(5)
}

test "one failure against one solve isn't enough, and nor are two against three" {
  (failures, testers) = each((1, 2), (2, 5))
  state = after_some_fail(failures, testers, :gave_up)
  expect orders(state) == ["ab"]
  expect propose(state).groups[0].puzzles.all(puzzle => not puzzle.mostly_unsolved)
}

// Each tester takes ten million times as long on their second puzzle, which is the next one's
// first.
test "minutes that are too large to write are sent as null" {
  ids: List<Str> = ["a", "b", "c", "d", "e", "f", "g", "h"]
  var attempts = List<(Str, Str, Outcome)>()
  for at, name in ids[1..] {
    attempts.extend([(name, ids[at], Outcome.solved(0.01)), (name, ids[at + 1], :solved(100_000))])
  }

  hardest = propose(state_after(attempts, ids)).groups[0].puzzles[7]
  expect hardest.id == "h" and json.encode(hardest).contains(`"minutes":null`)
}

test "puzzles that tie stay in order of upload" {
  expect orders(state_after([
    ("ann", "c", :solved(5)),
    ("ann", "a", :solved(5)),
    ("ann", "b", :solved(5)),
  ])) == ["abc"]
}

// The true times come from a few values, so that many tie. Each tester has the puzzle with their
// own number and the next, and perhaps others.
test "with steady testers, the order is by true time and then by upload" (seed: u64) {
  var rng = random.new(seed)
  ids: List<Str> = ["a", "b", "c", "d", "e", "f", "g", "h", "i", "j", "k", "l"]
  few = List.filled_by(3, _ => 1 + rng.below(100_000))
  truth = ids.map(_ => few[rng.below(3)])
  var attempts = List<(Str, Str, Outcome)>()
  for tester, name in ids[1..] {
    slowness = 1 + rng.below(100)
    for at, id in ids {
      if 0 <= at - tester <= 1 or rng.below(12) == 0 {
        attempts.push((name, id, :solved(Minutes.units(truth[at] * slowness))))
      }
    }
  }

  by_truth = List.filled_by(ids.size, at => (truth[at], ids[at])).sorted()
  expect orders(state_after(attempts, ids)) == [by_truth.map(((_, id)) => id).join("")]
}

type Few = Int where 0 <= it < 4

// This covers what the claims on `propose` leave out.
test "the reply's minutes, titles, testers and reasons agree with the attempts" (
  attempts: List<(Few, Few, Outcome)>,
  fates: List<(Few, Fate)>,
) {
  (names, ids) = (["ann", "bo", "cy", "di"], ["a", "b", "c", "d"])
  var state =
    state_after(attempts.map(((tester, at, outcome)) => (names[tester], ids[at], outcome)))
  for (at, fate) in fates.first_items(2) { meet_fate(edit state, ids[at], fate) }

  // A later attempt by the same tester replaces an earlier one, as it does in `state_after`.
  solves = Map
    .of(attempts, ((tester, at, outcome)) => ((tester, at), outcome))
    .filter_map(((tester, at), outcome) => {
      counts = outcome is :solved(_) and not state.is_ambiguous(state.puzzle(ids[at]))
      if counts { (names[tester], ids[at]) } else { none }
    })

  order = propose(state)
  expect order.groups.map(group => -group.puzzles.size).is_sorted()
  for group in order.groups {
    expect not group.puzzles.is_empty() and group.puzzles.all(puzzle => puzzle.title == puzzle.id)
    shown = group.puzzles.map(
      puzzle => (puzzle.mostly_unsolved, puzzle.minutes() else panic("too large"))
    )
    for at in 1..shown.size {
      (a, b) = (group.puzzles[at - 1], group.puzzles[at])
      expect shown[at - 1] <= shown[at]
        or ((a.difficulty.score - b.difficulty.score).abs() < 500 and a.id < b.id)
    }

    linked = linked_testers(solves, group.puzzles[0].id)
    expect group.testers.map(pace => pace.name) == linked.sorted()
    for pace in group.testers {
      expect pace.solves == solves.count(solve => solve.0 == pace.name)
    }
  }

  for puzzle in order.unranked {
    expect puzzle.title == puzzle.id
    expect (puzzle.reason == :ambiguous) == state.is_ambiguous(state.puzzle(puzzle.id))
  }
}

test "taking a puzzle back changes nothing in the running order" (
  attempts: List<(Few, Few, Outcome)>,
  held_at: Few,
) {
  (names, ids) = (["ann", "bo", "cy", "di"], ["a", "b", "c", "d"])
  history = attempts
    .filter(attempt => attempt.2 is not :open)
    .map(((tester, at, outcome)) => (names[tester], ids[at], outcome))
  var state = state_after(history + [("ann", ids[held_at], Outcome.open)])
  before = propose(state)
  desk.take_back(edit state, "ann", ids[held_at])
  expect propose(state) == before
}

// A slow model of whom a chain leads to from this puzzle. A solve is a name and a puzzle's id.
fn linked_testers(solves: [(Str, Str)], start: Str) -> List<Text> {
  var testers = Set<Text>(), puzzles = Set<Text>()
  puzzles.add(start)
  for _ in solves {
    for (name, id) in solves {
      if testers.has(name) or puzzles.has(id) {
        testers.add(name)
        puzzles.add(id)
      }
    }
  }

  testers.keys()
}

// Bo is four times as slow as Ann, and only he solves the easiest puzzle. It takes him longer than
// any takes her.
test "a slow tester's puzzle is still found to be the gentlest" with scenarios {
  with_server(() => {
    editor = log_in_editor()
    expect editor.get("/running-order").body == `{"groups":[],"unranked":[]}`
    ids = List.filled_by(4, count => add_puzzle(editor, first_cells(count)))
    true_minutes = Map.of_pairs([(ids[0], 18), (ids[1], 10), (ids[2], 14), (ids[3], 6)])
    (ann, bo) = (new_tester(editor, "ann"), new_tester(editor, "bo"))
    for turn in 0..7 {
      id = claim_next(if turn < 3 { ann } else { bo })
      minutes = true_minutes.get(id) else panic("not uploaded")
      _ = if turn < 3 {
        answer(ann, id, minutes: Hundredths(minutes / 2))
      } else {
        answer(bo, id, minutes: Hundredths(minutes * 2))
      }
    }

    kill()
    start([])
    order = editor.get("/running-order")
    for place, at in [3, 1, 2, 0] {
      expect order.text_at("groups.0.puzzles.{place}.id") == ids[at]
      expect order.json_at("groups.0.puzzles.{place}.minutes") == "{6 + 4 * place}.00"
    }

    expect order.json_at("groups.0.puzzles.0")
      == `{"id":"`
        + ids[3]
        + `","title":"A puzzle","copy_of":null,"minutes":6.00,"solves":1,"failures":0,`
        + `"mostly_unsolved":false}`
    expect order.json_at("groups.0.testers")
      == `[{"name":"ann","slowness":0.50,"solves":3},{"name":"bo","slowness":2.00,"solves":4}]`
    expect ann.get("/running-order").status() == 403
  })
}
