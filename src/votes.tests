import ./grading { Hundredths }
import ./histories { meet_fate, state_after }
import ./state { Outcome }

const ids: [Str] = ["a", "b", "c", "d", "e", "f"]

// Takes each tester's minutes for the puzzles from "a" on, with 0 where they haven't had one.
fn after_solves(rows: [(Str, List<Hundredths>)], more: [(Str, Str, Outcome)] = []) -> State {
  var attempts = List<(Str, Str, Outcome)>()
  for (name, times) in rows {
    for at, time in times {
      if time > 0 {
        attempts.push((name, ids[at], :solved(Minutes.units(time.units))))
      }
    }
  }

  state_after(attempts + more, ids)
}

// The votes for and against each puzzle, as in "a+3-0 b+0-1".
fn tally_of(state: State, yardstick_id: Str, minutes: Minutes) -> Text {
  so_far = results.gather(state)
  setting = EasySetting { yardstick_id, minutes, places: 1 }
  Panel(so_far, setting)
    .count(state)
    .filter_map((Standing { id, votes, .. }) => {
      if votes.in_favor + votes.against == 0 { return none }
      "{id}+{votes.in_favor}-{votes.against}"
    })
    .join(" ")
}

test "easy takes three votes for and a lead of 2, and not easy a lead of -2" {
  expect [(3, 0), (3, 1), (9, 7)].all(((in_favor, against)) => {
    Votes { in_favor, against }.verdict(some(10), 10) is :easy
  })

  expect [(0, 0), (2, 0), (3, 2), (0, 1), (8, 9)].all(((in_favor, against)) => {
    Votes { in_favor, against }.verdict(some(10), 10) is :in_doubt
  })

  expect [(0, 2), (3, 5)].all(((in_favor, against)) => {
    Votes { in_favor, against }.verdict(some(10), 10) is :not_easy
  })
}

test "a grade that's over the limit, or missing, only turns easy into in doubt" {
  minutes: Hundredths? = each(some(10.01), none)
  expect Votes { in_favor: 9, against: 0 }.verdict(minutes, 10) is :in_doubt
  expect Votes { in_favor: 0, against: 1 }.verdict(minutes, 10) is :in_doubt
  expect Votes { in_favor: 0, against: 2 }.verdict(minutes, 10) is :not_easy
}

test "a fast tester's time can be a vote against, and a slow one's a vote for" {
  state = after_solves([("ann", [4, 5, 6]), ("bo", [8, 10, 12]), ("cy", [12, 15, 18])])
  expect tally_of(state, "bo", 10) == "a+3-0 b+3-0 c+0-3"
  expect tally_of(state, "bo", 9.99) == "a+3-0 b+0-3 c+0-3"
}

test "a time is rounded before it's compared, and the same way at any scale" {
  k = each(1..=12)
  bo: List<Hundredths> = [12, 15, 18, 0, 30.01, 30.02]
  cy: List<Hundredths> = [8, 10, 12, 20.01]
  state = after_solves([
    ("ann", [4, 5, 6]),
    ("bo", bo.map(time => time * k)),
    ("cy", cy.map(time => time * k)),
  ])
  expect tally_of(state, "ann", 10) == "a+3-0 b+3-0 c+3-0 d+0-1 e+1-0 f+0-1"
}

test "a solve has no vote if its tester shares too few puzzles, or is in another group" {
  state = after_solves([
    ("ann", [4, 5, 6]),
    ("bo", [4, 5, 6]),
    ("cy", [4, 5]),
    ("di", [0, 0, 0, 1, 1, 1]),
    ("ed", [0, 0, 0, 1, 1, 1]),
  ])
  expect tally_of(state, "ann", 5) == "a+2-0 b+2-0 c+0-2"
  expect tally_of(state, "di", 5) == "d+2-0 e+2-0 f+2-0"
}

// Di shares three puzzles, but only with Bo, who has two or three in common with Ann.
test "chains may pass through the same tester, but not the same solve" {
  bo_on_c: Hundredths = each(5, 0)
  state = after_solves([
    ("ann", [5, 5, 5]),
    ("bo", [5, 5, bo_on_c, 5, 5, 5]),
    ("cy", [0, 0, 5]),
    ("di", [0, 0, 0, 5, 5, 5]),
  ])
  expect tally_of(state, "ann", 5)
    == if bo_on_c > 0 { "a+2-0 b+2-0 c+2-0 d+2-0 e+2-0 f+2-0" } else { "a+1-0 b+1-0 c+1-0" }
}

test "anyone's failure is a vote against, even if the yardstick isn't measured" {
  state = after_solves(
    [("ann", [4, 5, 6]), ("bo", [4, 5, 6]), ("cy", [4, 5])],
    [("di", "a", :gave_up), ("di", "b", :open), ("di", "f", :wrong(1)), ("cy", "f", :gave_up)],
  )
  expect tally_of(state, "ann", 6) == "a+2-1 b+2-0 c+2-0 f+0-2"
  expect tally_of(state, each("cy", "di"), 6) == "a+0-1 f+0-2"
}

test "a withdrawn puzzle still measures its testers, and an ambiguous one doesn't" {
  var withdrawn = after_solves([("ann", [4, 5, 6]), ("bo", [4, 5, 6])]), marked = copy withdrawn
  meet_fate(edit withdrawn, "a", :withdrawn)
  meet_fate(edit marked, "a", :ambiguous)
  expect tally_of(withdrawn, "ann", 6) == "b+2-0 c+2-0"
  expect tally_of(marked, "ann", 6) == ""
}

// Each tester is ten million times as fast as the one before, on the three puzzles that they share.
test "a time that's too large to write at the yardstick's pace is a vote against" {
  names: List<Str> = ["t0", "t1", "t2", "t3"]
  chain: List<Str> = ["a", "b", "c", "d", "e", "f", "g", "h", "i", "j"]
  var attempts = List<(Str, Str, Outcome)>()
  for at, id in chain[..9] {
    attempts.push((names[at / 3], id, :solved(100_000)))
    attempts.push((names[at / 3 + 1], id, :solved(0.01)))
  }

  attempts.push(("t3", "j", :solved(1)))
  expect tally_of(state_after(attempts, chain), "t0", 100_000)
    == "a+2-0 b+2-0 c+2-0 d+0-2 e+0-2 f+0-2 g+0-2 h+0-2 i+0-2 j+0-1"
}
