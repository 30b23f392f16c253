// A slow model of the votes, and of who gets what. It's written from README's rules, so it takes
// only the grades from the code, and must never call votes.stet or choosing.stet.
import ./grading
import ./results
import ./state { EasySetting, Outcome, State }
import ./votes { Verdict }

data Attempt { tester: Text, puzzle: Text, outcome: Outcome }

// `attempts` leaves out ambiguous puzzles, and claims that were taken back.
pub type Model { attempts: List<Attempt>, solves: List<Attempt> }

pub fn Model.new(state: State) -> Model {
  attempts = state.assignments.all().to_list().filter_map(((key, row)) => {
    if state.ambiguities.has(key.1) or row.outcome is :taken_back { return none }
    Attempt { tester: key.0, puzzle: row.puzzle_id, outcome: row.outcome }
  })

  Model { solves: attempts.filter(it => it.outcome is :solved(_)), attempts }
}

fn Model.shared(self, tester: Str) -> Int {
  @solves.count(own => {
    own.tester == tester and @solves.any(it => it.puzzle == own.puzzle and it.tester != tester)
  })
}

// The testers and the puzzles that a chain leads to. Their ids differ.
fn Model.linked_to(self, tester: Str) -> Set<Text> {
  var found = Set<Text>(), size = 0
  found.add(tester)
  while found.size > size {
    size = found.size
    for it in @solves {
      if found.has(it.tester) or found.has(it.puzzle) { found.extend([it.tester, it.puzzle]) }
    }
  }

  found
}

// Three chains share no solve exactly when the loss of any two solves leaves a chain (Menger).
pub fn Model.measured(self, yardstick_id: Str) -> Set<Text> {
  if @shared(yardstick_id) < 3 { return Set() }
  var measured = @linked_to(yardstick_id)
  for second in 0..@solves.size {
    for first in 0..second {
      var rest = Model { attempts: [], solves: @solves }
      _ = rest.solves.remove(second)
      _ = rest.solves.remove(first)
      measured = measured.intersection(rest.linked_to(yardstick_id))
    }
  }

  measured
}

// Each tester's slowness and each puzzle's minutes, as the running order has them before they're
// rounded.
fn grades_in(state: State) -> Map<Text, F64> {
  var scores = Map<Text, Int>()
  for group in results.gather(state).groups {
    grades = grading.grade(group)
    for at, score in grades.slowness { scores[group.solvers[at].id] = score }
    for id, score in grades.difficulty { scores[id] = score }
  }

  Map.of_pairs(scores.map((id, score) => (copy id, (F64(score) / 1_000_000_000.0).exp())))
}

// Each puzzle's list and its votes for and against, by id.
pub fn Model.judge(self, state: State, setting: EasySetting) -> Map<Text, (Verdict, Int, Int)> {
  (grades, measured) = (grades_in(state), @measured(setting.yardstick_id))
  var judged = Map<Text, (Verdict, Int, Int)>()
  for (id, puzzle) in state.puzzles.all().to_list() {
    if puzzle.is_withdrawn or state.is_ambiguous(puzzle) { continue }
    var pro = 0, con = 0
    for it in @attempts.filter(it => it.puzzle == id) {
      if it.outcome is :wrong(_) | :gave_up { con += 1 }
      :solved(minutes) = it.outcome else continue
      if measured.has(it.tester) {
        hers = grades.get(setting.yardstick_id) else panic("she's measured")
        theirs = grades.get(it.tester) else panic("they're measured")
        hundredths = (F64(minutes.units) * hers / theirs + 0.000_1).round()
        if hundredths <= F64(setting.minutes.units) { pro += 1 } else { con += 1 }
      }
    }

    is_within = grades.get(id) is some(minutes)
      and grades.get(setting.yardstick_id) is some(hers)
      and (100.0 * minutes * hers + 0.000_1).round() <= F64(setting.minutes.units)
    list: Verdict = if pro > 2 and pro > con + 1 and is_within {
      :easy
    } else if con > pro + 1 {
      :not_easy
    } else {
      :in_doubt
    }

    judged[id] = (list, pro, con)
  }

  judged
}

// No upload in these runs is turned, so copies have the same clues.
pub fn places_left(
  state: State,
  judged: Map<Text, (Verdict, Int, Int)>,
  setting: EasySetting,
) -> Int {
  easy =
    judged.filter_map((id, it) => if it.0 is :easy { state.puzzle(id).grid.clues } else { none })
  max(setting.places - Set.of(easy).size, 0)
}

// Returns none where the setting shouldn't affect the choice.
pub fn Model.choice_for(self, state: State, tester: Str) -> Text? {
  setting = try state.easy_setting
  judged = @judge(state, setting)
  if @shared(tester) < 3 or places_left(state, judged, setting) == 0 { return none }

  allowed =
    judged.keys().filter(id => not state.assignments.has((tester, state.puzzle(id).fingerprint)))
  group = @linked_to(tester)
  if @solves.any(it => allowed.has(it.puzzle) and not group.has(it.puzzle)) { return none }

  allowed.min_by(id => {
    (list, pro, con) = judged.get(id) else panic("it's allowed")
    had = @attempts.filter(it => it.puzzle == id)
    is_held = had.any(it => it.outcome is :open)
    rank = if had.is_empty() { 1 } else if list != :in_doubt { 4 } else if is_held { 3 } else { 2 }
    (rank, if rank == 4 { 0 } else { con - pro }, had.size, @solves.count(it => it.puzzle == id))
  })
}
