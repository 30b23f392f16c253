// Separates how slow each tester is from how hard each puzzle is.
//
// A time is taken to be the puzzle's difficulty multiplied by the tester's slowness. In logarithms
// that's a sum. Its two parts are those that miss the times by the least in all, which makes each
// of them a median of its own times, once the other is taken out.
import ./best_fit { Gap }
import ./chains { Group, Solver }
import ./state { Minutes }

// A natural logarithm, in billionths.
pub type Score = Int
const score_scale = 1_000_000_000.0

// This only affects how long grading takes.
const polish_rounds = 3

// One division of whole numbers, so the score is just the same if both are multiplied alike.
fn score_of(minutes: Minutes, unit: Minutes = 1) -> Score {
  ((F64(minutes.units) / F64(unit.units)).ln() * score_scale).round().to_int()
    else panic("minutes are positive and bounded")
}

pub type Hundredths = Decimal(2)

// Returns none if the amount is too large to write, which takes a long chain of absurd times.
pub fn amount_of(score: Score) -> Hundredths? {
  hundredths = try ((F64(score) / score_scale).exp() * 100.0).round().to_int()
  Hundredths.units(hundredths)
}

// A group's grades at some pace. `difficulty` is the minutes that a puzzle takes at that pace, by
// id. `slowness` is how many times as long as that each of the group's solvers takes, in their
// order.
pub data Grades { difficulty: Map<Text, Score>, slowness: List<Score> }

pub fn Grades.difficulty_of(self, puzzle_id: Str) -> Score {
  @difficulty.get(puzzle_id) else panic("that puzzle is in another group")
}

// The grades at the pace of the group's median tester.
pub fn grade(group: Group) -> Grades {
  claim every id: Text { result.difficulty.has(id) == group.puzzles.has(id) }

  fit(group, _ => 1, slowness => median(slowness))
}

// Turns one tester's times into what another would have taken.
pub type Conversion { unit: Minutes, shift: Score }

// Returns none if the time is too large to write.
pub fn Conversion.apply(self, minutes: Minutes) -> Hundredths? {
  rounded_half_up(score_of(minutes, @unit) + @shift)
}

// Scores are rounded, so an exact half of a hundredth may come out a few billionths short. This is
// enough to make that up, and only a tenth of a hundredth at the longest time that can be returned.
const rounding_allowance = 10

fn rounded_half_up(score: Score) -> Hundredths? { amount_of(score + rounding_allowance) }

// A group at one solver's pace: how to convert each solver's times, and each puzzle's grade, by id.
pub data Paced { conversions: Map<Text, Conversion> = Map(), difficulty: Map<Text, Score> = Map() }

// Returns none if the puzzle is in another group, or its grade is too large to write.
pub fn Paced.minutes_for(self, puzzle_id: Str) -> Hundredths? {
  rounded_half_up(try @difficulty.get(puzzle_id))
}

// Puts the group at the pace of the solver at this position.
//
// Each solver's times are taken in units of their first. So multiplying those times changes nothing
// that the fit is given, and can't even tip a rounding.
pub fn at_pace_of(group: Group, yardstick: Size) -> Paced {
  own_unit = score_of(first_time(group.solvers[yardstick]))
  grades = fit(group, first_time, slowness => slowness[yardstick] + own_unit)
  var conversions = Map<Text, Conversion>()
  for at, solver in group.solvers {
    conversions[solver.id] = Conversion { unit: first_time(solver), shift: -grades.slowness[at] }
  }

  Paced { conversions, difficulty: grades.difficulty }
}

fn first_time(solver: Solver) -> Minutes {
  for _, minutes in solver.times { return minutes }
  panic("a solver has solved something")
}

// One solve, by the puzzle's position among its group's.
data Reading { puzzle: Size, time: Score }

// Grades the group with each solver's times, and so their slowness, in the unit that's given for
// them. The times only say how the solvers compare, so `pace_among` chooses which slowness is 1.
fn fit(group: Group, unit_for: fn(Solver) -> Minutes, pace_among: fn([Score]) -> Score) -> Grades {
  claim every id: Text { result.difficulty.has(id) == group.puzzles.has(id) }

  var readings = List<List<Reading>>()
  for at, solves in group.numbered_solves() {
    unit = unit_for(group.solvers[at])
    readings.push(solves.map(it => Reading { puzzle: it.puzzle, time: score_of(it.minutes, unit) }))
  }

  ids = group.puzzles.keys()
  fitted = fit_slowness(readings, ids.size)
  pace = pace_among(fitted)
  slowness = fitted.map(score => score - pace)

  var difficulty = Map<Text, Score>()
  for at, times in adjusted_times(readings, slowness, ids.size) {
    invariant every id: Text { difficulty.has(id) == ids[..at].has(id) }

    difficulty[ids[at]] = median(times)
  }

  Grades { difficulty, slowness }
}

// The levels are each solver's speed and then each puzzle's difficulty, so a time is the gap
// between two of them.
fn fit_slowness(readings: [List<Reading>], puzzle_count: Size) -> List<Score> {
  var gaps = List<Gap>()
  for solver, own in readings {
    for reading in own {
      gaps.push(Gap { from: solver, to: readings.size + reading.puzzle, rise: reading.time })
    }
  }

  levels = best_fit.levels_for(gaps, guess_levels(readings, puzzle_count))
  levels[..readings.size].map(speed => -speed)
}

// This is Tukey's median polish. It's only a guess, since it moves one level at a time, and so gets
// stuck where several testers and their puzzles have to move together.
fn guess_levels(readings: [List<Reading>], puzzle_count: Size) -> List<Score> {
  var slowness = List.filled(readings.size, 0), difficulty = List.filled(puzzle_count, 0)
  for _ in 0..polish_rounds {
    slowness = readings.map(own => {
      median(own.map(reading => reading.time - difficulty[reading.puzzle]))
    })

    difficulty = adjusted_times(readings, slowness, puzzle_count).map(times => median(times))
  }

  slowness.map(score => -score) + difficulty
}

// Each puzzle's times, with each solver's slowness taken out.
fn adjusted_times(
  readings: [List<Reading>],
  slowness: [Score],
  puzzle_count: Size,
) -> List<List<Score>> {
  claim result.size == puzzle_count

  var times = List.filled(puzzle_count, List<Score>())
  for solver, own in readings {
    for reading in own { times[reading.puzzle].push(reading.time - slowness[solver]) }
  }

  times
}

// With an even count, this is halfway between the middle two.
fn median(scores: [Score]) -> Score {
  require not scores.is_empty()
  claim 2 * scores.count(score => score < result) <= scores.size
  claim 2 * scores.count(score => score > result) <= scores.size

  sorted = scores.sorted()
  (sorted[(sorted.size - 1) / 2] + sorted[sorted.size / 2]).floor_div(2)
}
