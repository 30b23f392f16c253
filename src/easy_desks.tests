// Tests of the easy section on drawn desks. Its scenes are in easy_section.tests.
import error
import random
import ./desk
import ./easy_model { Model, places_left }
import ./easy_section { report, Report }
import ./histories { assign, meet_fate, put_puzzle, put_tester, state_after }
import ./results
import ./samples { first_cells }
import ./state { Assignment, EasySetting, Minutes, Outcome, State }
import ./votes { Panel, Verdict }

// The model needs the testers' ids to differ from the puzzles'.
const tester_ids: [Str] = ["a", "b", "c", "d", "e", "f", "g", "h", "i", "j", "k", "l"]
const puzzle_ids: [Str] = ["A", "B", "C", "D", "E", "F", "G", "H", "I", "J", "K", "L"]

// Twelve testers work in three teams, each with four puzzles, and sometimes try another team's.
// `hundredths` gives the time for a tester and a puzzle, by their positions.
fn team_desk(edit rng: random.Rng, hundredths: fn(Size, Size) -> Int) -> State {
  rarity = 4 + rng.below(40)
  var solves = List<(Str, Str, Outcome)>()
  for tester, tester_id in tester_ids {
    for puzzle, puzzle_id in puzzle_ids {
      is_solved = if tester / 4 == puzzle / 4 { rng.below(8) > 0 } else { rng.below(rarity) == 0 }
      if is_solved {
        solves.push((tester_id, puzzle_id, :solved(Minutes.units(hundredths(tester, puzzle)))))
      }
    }
  }

  state_after(solves, puzzle_ids)
}

fn with_times_multiplied(take state: State, tester: Str, factor: Int) -> State {
  for (key, row) in state.assignments.all().under(tester).to_list() {
    :solved(minutes) = row.outcome else continue
    outcome = Outcome.solved(Minutes.units(minutes.units * factor))
    state.save_assignment(key, Assignment { ..row, outcome })
  }

  state
}

// ## Harm that must never be done

test "whichever time is mistyped, steady testers never make a hard puzzle easy" (seed: u64) {
  set_time_limit(120s)
  var rng = random.new(seed)
  slowness = List.filled_by(12, _ => 1 + rng.below(4))
  truth = List.filled_by(12, _ => 1 + rng.below(30))
  var state = team_desk(edit rng, (tester, puzzle) => 100 * slowness[tester] * truth[puzzle])
  setting = EasySetting { yardstick_id: tester_ids[0], minutes: 20, places: 1 }
  for (key, row) in state.assignments.all().to_list() {
    :solved(minutes) = row.outcome else panic("they're all solves")
    slip = Minutes.units(if rng.below(2) == 0 { minutes.units / 10 } else { minutes.units * 10 })
    state.save_assignment(key, Assignment { ..row, outcome: :solved(slip) })
    for puzzle in report(state, setting).easy {
      expect truth[puzzle_ids.find(puzzle.id) else panic("not uploaded")] * slowness[0] <= 20
    }

    state.save_assignment(key, row)
  }
}

// A verdict depends on `minutes`. The times are long, since that's where a billionth is likeliest
// to tip a rounding.
test "multiplying another tester's times changes nothing in the report" (seed: u64) {
  var rng = random.new(seed), noise = random.new(seed +% 1)
  state = team_desk(edit rng, (tester, _) => {
    (500_000 + noise.below(500_000)) * if tester == 0 { 10 } else { 1 }
  })

  setting = EasySetting { yardstick_id: tester_ids[0], minutes: 75_000, places: 12 }
  shown = report(state, setting)
  for tester in tester_ids[1..] {
    expect report(with_times_multiplied(copy state, tester, 2 + rng.below(9)), setting) == shown
  }
}

// ## Against the slow model

test "a tester is measured exactly when no two solves are all that join them to the yardstick" (
  seed: u64,
) {
  set_time_limit(120s)
  var rng = random.new(seed)
  state = team_desk(edit rng, (_, _) => 500)
  so_far = results.gather(state)
  voters = Panel(so_far, EasySetting { yardstick_id: "a", minutes: 5, places: 1 }).voters
  expected = Model(state).measured("a").keys().filter(id => state.testers.has(id))
  expect voters.map(voter => voter.solver.id).sorted() == expected.sorted()
}

fn verdicts(shown: Report) -> Map<Text, (Verdict, Int, Int)> {
  var found = Map<Text, (Verdict, Int, Int)>()
  for (verdict, list) in [
    (Verdict.easy, shown.easy),
    (Verdict.in_doubt, shown.in_doubt),
    (Verdict.not_easy, shown.not_easy),
  ] {
    for puzzle in list {
      expect not found.has(puzzle.id)
      found[puzzle.id] = (verdict, puzzle.in_favor, puzzle.against)
    }
  }

  found
}

fn take_back_and_compare(edit state: State, tester: Str, puzzle_id: Str) {
  before = state.easy_setting.map(setting => report(state, setting))
  desk.take_back(edit state, tester, puzzle_id)
  expect state.easy_setting.map(setting => report(state, setting)) == before
}

// The tester returns the puzzle that they hold or has it taken back, or else claims one.
fn take_turn(edit state: State, tester: Str, edit rng: random.Rng) {
  if desk.open_claim(state, tester) is some(puzzle_id) {
    minutes = Minutes.units(100 * (1 + rng.below(8)))
    outcome: Outcome = match rng.below(13) {
      0 => :gave_up
      1 => :wrong(minutes)
      2 => return take_back_and_compare(edit state, tester, puzzle_id)
      else => :solved(minutes)
    }

    return assign(edit state, tester, puzzle_id, outcome)
  }

  var unset = copy state
  unset.easy_setting = none
  expected = Model(state).choice_for(state, tester) else given_to(edit unset, tester)
  expect given_to(edit state, tester) == expected
}

fn given_to(edit state: State, tester: Str) -> Text? {
  desk.hand_out(edit state, tester) catch error.Error { status: 409, .. } { none }
}

// Some of the uploads are copies. A run has to be long for anyone to be measured, so its steps come
// from a seed.
test "over any run, the report and each claim agree with the model" (seed: u64) {
  set_time_limit(120s)
  var rng = random.new(seed), state = State()
  names = ["ann", "bo", "cy", "di", "ed"]
  for name in names { put_tester(edit state, name) }
  for step in 0..120 {
    tester = names[rng.below(names.size)]
    match if step < 7 { 0 } else { rng.below(24) } {
      0 => put_puzzle(edit state, step.zero_pad(3), first_cells(rng.below(16)))
      1 | 2 => {
        (minutes, places) = (Minutes.units(100 * (2 + rng.below(7))), 1 + rng.below(4))
        state.easy_setting = EasySetting { yardstick_id: tester, minutes, places }
      }
      3 => match rng.below(4) {
        0 => meet_fate(edit state, rng.below(7).zero_pad(3), :withdrawn)
        1 => meet_fate(edit state, rng.below(7).zero_pad(3), :ambiguous)
        else => state.easy_setting = none
      }
      else => take_turn(edit state, tester, edit rng)
    }

    setting = state.easy_setting else continue
    if step % 10 != 9 { continue }
    (shown, judged) = (report(state, setting), Model(state).judge(state, setting))
    expect verdicts(shown) == judged
    expect shown.short_by == places_left(state, judged, setting)
    if tester != setting.yardstick_id {
      slowed = with_times_multiplied(copy state, tester, 2 + rng.below(9))
      expect verdicts(report(slowed, setting)) == judged
    }
  }
}
