import random
import ./chains { Solver }

// A row is a tester and a column is a puzzle, with 0 where they haven't solved it.
fn groups_of(minutes: [List<Int>], unit: Minutes = 1) -> List<Group> {
  var solvers = List<Solver>()
  for tester, row in minutes {
    var times = Map<Text, Minutes>()
    for puzzle, time in row {
      if time > 0 { times["{puzzle}"] = Minutes.units(time * unit.units) }
    }

    solvers.push(Solver { id: "{tester}", times })
  }

  chains.find_groups(solvers)
}

// The columns' scores, for a table that's all one group.
fn scores_of(minutes: [List<Int>]) -> List<Score> {
  [group] = groups_of(minutes) else panic("it isn't one group")
  grades = grade(group)
  List.filled_by(minutes[0].size, at => grades.difficulty.get("{at}") else panic("not graded"))
}

fn difficulties(minutes: [List<Int>]) -> List<Hundredths> {
  scores_of(minutes).map(score => amount_of(score) else panic("too large"))
}

test "a median is the middle score, or halfway between the middle two" {
  expect median([7]) == 7 and median([900, 1, 3]) == 3 and median([2, 900, -5, 4]) == 3
}

type Modest = Int where -30_000_000_000 <= it <= 30_000_000_000

// The order is proved of the scores, and the editor sees the minutes.
test "a higher score is never shown as fewer minutes" (score: Modest, more: u32) {
  expect (amount_of(score) else panic("too large"))
    <= (amount_of(score + more) else panic("too large"))
}

test "a lone tester's times are taken as they are" {
  expect difficulties([[12, 5, 100_000]]) == [12, 5, 100_000]
}

// The second tester is four times as slow, so the last puzzle took longest but is the easiest.
test "one shared puzzle is enough to take a tester's speed out" {
  expect difficulties([[8, 9, 10, 0, 0], [0, 0, 40, 24, 20]]) == [16, 18, 20, 12, 10]
}

test "one tester's bad day doesn't move a puzzle, whoever and whichever it is" {
  var minutes: List<List<Int>> = [[5, 10, 15], [10, 20, 30], [20, 40, 60]]
  minutes[each(0..3)][each(0..3)] = each(1, 5_000)
  expect difficulties(minutes) == [10, 20, 30]
}

// The desk gives these puzzles to four testers who start together. Each has three solves.
test "one bad day is outvoted even when no tester has had every puzzle" {
  expect difficulties([[100, 12, 14, 0], [10, 12, 0, 16], [10, 0, 14, 16], [0, 12, 14, 16]])
    == [10, 12, 14, 16]
}

test "a long chain of absurd times is still put in order" {
  minutes = List.filled_by(200, tester => {
    List.filled_by(201, puzzle => if puzzle == tester {
      1
    } else if puzzle == tester + 1 {
      100_000
    } else {
      0
    })
  })

  scores = scores_of(minutes)
  expect scores.is_sorted() and amount_of(scores[200]) is none
}

// Each tester has the puzzle with their own number and the next, and perhaps others. So there's
// always a chain.
fn random_table(edit rng: random.Rng, testers: Size, time: fn(Int, Int) -> Int) -> List<List<Int>> {
  rarity = 1 + rng.below(8)
  List.filled_by(testers, tester => List.filled_by(testers + 1, puzzle => {
    is_solved = 0 <= puzzle - tester <= 1 or rng.below(rarity) == 0
    if is_solved { time(tester, puzzle) } else { 0 }
  }))
}

// Scores are rounded at each step. This allows for one part in ten million.
const rounding = 100

type Testers = Int where 1 <= it <= 12

test "if testers keep a steady pace, the true difficulties are found" (
  seed: u64,
  testers: Testers,
) {
  var rng = random.new(seed)
  slowness = List.filled_by(testers, _ => 1 + rng.below(10))
  truth = List.filled_by(testers + 1, _ => 1 + rng.below(90))
  scores =
    scores_of(random_table(edit rng, testers, (tester, puzzle) => slowness[tester] * truth[puzzle]))
  for at, score in scores {
    true_gap = (F64(truth[at]) / F64(truth[0])).ln() * 1_000_000_000.0
    expect (F64(score - scores[0]) - true_gap).abs() <= F64(rounding)
  }
}

test "however erratic the times, slowing one tester down moves no puzzle against another" (
  seed: u64,
  testers: Testers,
) {
  var rng = random.new(seed), noise = random.new(seed +% 1)
  var minutes = random_table(edit rng, testers, (_, _) => 1 + noise.below(90))
  before = scores_of(minutes)
  (slowed, factor) = (rng.below(testers), 2 + rng.below(9))
  for edit time in minutes[slowed] { time *= factor }
  after = scores_of(minutes)
  for at in 0..before.size {
    expect ((after[at] - after[0]) - (before[at] - before[0])).abs() <= rounding
  }
}

type Ring = Int where 3 <= it <= 12

// The testers sit in a ring, and each has three puzzles in a row and perhaps others. So three
// separate chains connect any two puzzles.
test "where three chains connect everything, one odd time moves no puzzle" (
  seed: u64,
  testers: Ring,
) {
  var rng = random.new(seed)
  slowness = List.filled_by(testers, _ => 1 + rng.below(10))
  truth = List.filled_by(testers, _ => 1 + rng.below(90))
  var minutes = List.filled_by(testers, tester => List.filled_by(testers, puzzle => {
    is_solved = (puzzle - tester).floor_mod(testers) < 3 or rng.below(12) == 0
    if is_solved { slowness[tester] * truth[puzzle] } else { 0 }
  }))

  steady = scores_of(minutes)
  unlucky = rng.below(testers)
  puzzle = (unlucky + rng.below(3)) % testers
  minutes[unlucky][puzzle] = 1 + rng.below(5_000)
  for at, score in scores_of(minutes) { expect (score - steady[at]).abs() <= rounding }
}

// How far the times are, in all, from the closest that any difficulties come at these speeds.
fn total_miss(group: Group, slowness: [Score]) -> Int {
  group.puzzles.keys().sum(id => {
    var times = List<Score>()
    for at, solver in group.solvers {
      if solver.times.get(id) is some(minutes) { times.push(score_of(minutes) - slowness[at]) }
    }

    times.map(guess => times.sum(time => (time - guess).abs())).min() else panic("it was solved")
  })
}

type Handful = Int where 1 <= it <= 7

// A median is the value that misses its numbers by least. This asks the same of all the grades
// together. Times that come from only a few values give many ties.
test "no set of testers fits the times better by being called faster or slower" (
  seed: u64,
  testers: Handful,
  has_ties: Bool,
) {
  var rng = random.new(seed), noise = random.new(seed +% 1)
  longest = if has_ties { 3 } else { 100_000 }
  minutes = random_table(edit rng, testers, (_, _) => 1 + noise.below(longest))
  [group] = groups_of(minutes) else panic("it isn't one group")
  found = grade(group).slowness
  least = total_miss(group, found)

  // Calling one set slower is the same as calling the rest faster.
  for set in 0..(1 << testers) {
    moved = List.filled_by(testers, at => found[at] + ((set >> at) & 1) * rounding)
    expect total_miss(group, moved) >= least
  }
}

// Takes a table of hundredths, and returns each solve at one tester's pace, by row and column.
fn times_at_pace_of(hundredths: [List<Int>], yardstick: Int) -> Map<(Text, Text), Hundredths?> {
  [group] = groups_of(hundredths, 0.01) else panic("it isn't one group")
  at = group.solvers.find_where(solver => solver.id == "{yardstick}") else panic("no such row")
  conversions = at_pace_of(group, at).conversions
  Map.of_pairs(group.solvers.flat_map(solver => {
    conversion = conversions.get(solver.id) else panic("everyone has one")
    solver.times.map((id, minutes) => ((copy solver.id, copy id), conversion.apply(minutes)))
  }))
}

test "a time is put at another's pace by their unrounded slowness, and a half is rounded up" (
  seed: u64,
  testers: Testers,
) {
  var rng = random.new(seed)
  slowness = List.filled_by(testers, _ => 1 + rng.below(12))
  truth = List.filled_by(3, _ => 1 + rng.below(2_000))
  own = List.filled_by(testers, _ => 1 + rng.below(20_000))

  // They all keep a steady pace on three puzzles, and then each has one to themselves.
  hundredths = List.filled_by(testers, tester => {
    truth.map(time => time * slowness[tester])
      + List.filled_by(testers, at => if at == tester { own[at] } else { 0 })
  })

  yardstick = rng.below(testers)
  paced = times_at_pace_of(hundredths, yardstick)
  for tester, row in hundredths {
    for puzzle, time in row {
      if time == 0 { continue }
      exact = Hundredths.units(time).mul_div(slowness[yardstick], slowness[tester], :half_up)
      expect paced.get(("{tester}", "{puzzle}")) == some(exact)
    }
  }
}

test "the yardstick's own times stay as they are, even the longest and the shortest" {
  times: List<Int> = [each(1, 7, 9_999_999), 1, 9_999_999, 10_000_000]
  paced = times_at_pace_of([times, [5, 3, 11, 2]], 0)
  for at, time in times {
    expect paced.get(("0", "{at}")) == some(some(Hundredths.units(time)))
  }
}

test "however erratic the times, a conversion is by the slowness that the grades show" (
  seed: u64,
  testers: Testers,
) {
  var rng = random.new(seed), noise = random.new(seed +% 1)
  [group] = groups_of(random_table(edit rng, testers, (_, _) => 1 + noise.below(90)))
    else panic("it isn't one group")
  (slowness, yardstick) = (grade(group).slowness, rng.below(testers))
  conversions = at_pace_of(group, yardstick).conversions
  for at, solver in group.solvers {
    conversion = conversions.get(solver.id) else panic("everyone has one")
    ratio = conversion.shift - score_of(conversion.unit)
    expect (ratio - (slowness[yardstick] - slowness[at])).abs() <= rounding
  }
}

test "however erratic the times, a grade at a tester's pace is the grade by their slowness" (
  seed: u64,
  testers: Testers,
) {
  var rng = random.new(seed), noise = random.new(seed +% 1)
  [group] = groups_of(random_table(edit rng, testers, (_, _) => 1 + noise.below(90)))
    else panic("it isn't one group")
  (grades, yardstick) = (grade(group), rng.below(testers))
  paced = at_pace_of(group, yardstick)
  for id, difficulty in grades.difficulty {
    score = difficulty + grades.slowness[yardstick]
    expect (amount_of(score - rounding) else panic("too large"))
      <= (paced.minutes_for(id) else panic("too large"))
      <= (amount_of(score + rounding) else panic("too large"))
  }
}

// The times are long, since that's where a billionth is likeliest to tip a rounding.
test "multiplying one tester's times moves nobody's by a hundredth, at another's pace" (
  seed: u64,
  testers: Ring,
) {
  var rng = random.new(seed), noise = random.new(seed +% 1)
  var before = random_table(edit rng, testers, (_, _) => 1 + noise.below(1_000_000))
  var after = copy before
  (changed, from, to) = (rng.below(testers), 1 + rng.below(10), 1 + rng.below(10))
  for edit time in before[changed] { time *= from }
  for edit time in after[changed] { time *= to }
  yardstick = (changed + 1 + rng.below(testers - 1)) % testers
  expect times_at_pace_of(after, yardstick) == times_at_pace_of(before, yardstick)
}
