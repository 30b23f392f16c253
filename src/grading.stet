// Separates how slow each tester is from how hard each puzzle is.
//
// A time is taken to be the puzzle's difficulty multiplied by the tester's slowness. In logarithms
// that's a sum, whose two parts are found by Tukey's median polish.
import ./chains { Group }
import ./state { Minutes }

// A natural logarithm, in billionths.
pub type Score = Int
const score_scale = 1_000_000_000.0

// Polishing usually settles in a few rounds, and after this many it only moves by a hair.
const max_rounds = 20

fn score_of(minutes: Minutes) -> Score {
  ((F64(minutes.units) / 100.0).ln() * score_scale).round().to_int()
    else panic("minutes are positive and bounded")
}

pub type Hundredths = Decimal(2)

// Returns none if the amount is too large to write, which takes a long chain of absurd times.
pub fn amount_of(score: Score) -> Hundredths? {
  hundredths = try ((F64(score) / score_scale).exp() * 100.0).round().to_int()
  Hundredths.units(hundredths)
}

// `difficulty` is the minutes that the group's median tester would take, by puzzle id. `slowness`
// is how many times as long as that each of the group's solvers takes, in their order.
pub data Grades { difficulty: Map<Text, Score>, slowness: List<Score> }

pub fn Grades.difficulty_of(self, puzzle_id: Str) -> Score {
  @difficulty.get(puzzle_id) else panic("that puzzle is in another group")
}

// One solve, by the puzzle's position among its group's.
data Reading { puzzle: Size, time: Score }

pub fn grade(group: Group) -> Grades {
  claim every id: Text { result.difficulty.has(id) == group.puzzles.has(id) }

  ids = group.puzzles.keys()
  var positions = Map<Text, Size>()
  for at, id in ids { positions[id] = at }
  readings = group.solvers.map(solver => solver.times.map((id, minutes) => Reading {
    puzzle: positions.get(id) else panic("a group has all of its solvers' puzzles"),
    time: score_of(minutes),
  }))

  polished = polish(readings, first_guess(readings, ids.size), ids.size)
  typical = median(polished)
  slowness = polished.map(score => score - typical)

  var difficulty = Map<Text, Score>()
  for at, times in adjusted_times(readings, slowness, ids.size) {
    invariant every id: Text { difficulty.has(id) == ids[..at].has(id) }

    difficulty[ids[at]] = median(times)
  }

  Grades { difficulty, slowness }
}

// Follows the chain, measuring each solver against those before them. The polish can't simply start
// from equal speeds: where testers share few of their puzzles, it would stay there.
fn first_guess(readings: [List<Reading>], puzzle_count: Size) -> List<Score> {
  var slowness = List<Score>(), difficulty: List<Score?> = List.filled(puzzle_count, none)
  for own in readings {
    gaps = own.filter_map(reading => reading.time - try difficulty[reading.puzzle])
    guess = if slowness.is_empty() { 0 } else { median(gaps) }
    slowness.push(guess)
    for reading in own {
      if difficulty[reading.puzzle] is none { difficulty[reading.puzzle] = reading.time - guess }
    }
  }

  slowness
}

fn polish(readings: [List<Reading>], take guess: List<Score>, puzzle_count: Size) -> List<Score> {
  if readings.size == 1 { return guess }

  var slowness = guess
  for _ in 0..max_rounds {
    // A puzzle that only one tester has solved fits any speed, so it says nothing about theirs.
    difficulty: List<Score?> = adjusted_times(readings, slowness, puzzle_count)
      .map(times => if times.size > 1 { median(times) } else { none })
    next = readings.map(own => {
      median(own.filter_map(reading => reading.time - try difficulty[reading.puzzle]))
    })

    if next == slowness { break }
    slowness = next
  }

  slowness
}

// Each puzzle's times, with each solver's slowness taken out.
fn adjusted_times(
  readings: [List<Reading>],
  slowness: [Score],
  puzzle_count: Size,
) -> List<List<Score>> {
  claim result.size == puzzle_count

  var times = List.filled(puzzle_count, List<Score>())
  for solver, own in readings {
    for reading in own { times[reading.puzzle].push(reading.time - slowness[solver]) }
  }

  times
}

// With an even count, this is halfway between the middle two.
fn median(scores: [Score]) -> Score {
  require not scores.is_empty()
  claim 2 * scores.count(score => score < result) <= scores.size
  claim 2 * scores.count(score => score > result) <= scores.size

  sorted = scores.sorted()
  (sorted[(sorted.size - 1) / 2] + sorted[sorted.size / 2]).floor_div(2)
}
