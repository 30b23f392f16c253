// Which puzzles are safely easy. Results count as votes, and nothing is stored, so a verdict always
// follows the present results and setting.
//
// Two rules are easy to confuse. A tester *shares three* if someone else has solved three of the
// puzzles that they have. They're *measured*, and so their times vote, only if the yardstick shares
// three and three chains join them to her. So whoever is measured shares three, but not the
// reverse.
import ./chains { Group, Solver }
import ./grading { Conversion, Hundredths, Paced }
import ./results { has_solved, Results, solve_count }
import ./state { EasySetting, Minutes, State }
import ./symmetry { Fingerprint }
import ./three_chains

pub data Votes { in_favor: Size, against: Size }
pub type Verdict = easy | in_doubt | not_easy

pub fn Votes.lead(self) -> Int { @in_favor - @against }

// `minutes` is the puzzle's grade at the yardstick's pace, which also rests on times with no vote.
pub fn Votes.verdict(self, minutes: Hundredths?, limit: Minutes) -> Verdict {
  is_within = minutes is some(grade) and grade.units <= limit.units
  if @in_favor >= 3 and @lead() >= 2 and is_within { return :easy }
  if @lead() <= -2 { :not_easy } else { :in_doubt }
}

// The yardstick's group at her pace, which is empty if she has solved nothing.
pub fn at_her_pace(groups: [Group], yardstick_id: Str) -> Paced {
  (group, at) = chains.find_tester(groups, yardstick_id) else return Paced {}
  grading.at_pace_of(group, at)
}

// The votes on each puzzle that's neither withdrawn nor ambiguous, by id, in order of upload.
pub fn count(
  state: State,
  so_far: Results,
  groups: [Group],
  paced: Paced,
  setting: EasySetting,
) -> Map<Text, Votes> {
  claim every id: Text { result.has(id) == is_judged(state, id) }
  claim every id, votes in result {
    votes.in_favor == measured_testers(so_far, groups, paced, setting.yardstick_id)
      .count(voter => voter.solved_within(id, setting.minutes))
  }

  claim every id, votes in result { votes.against >= so_far.tally(id).failures }
  claim if state.has_own_keys() and results.are_the_solvers(state, so_far.solvers) {
    every id, votes in result { votes.in_favor <= solve_count(state, id) }
  }

  voters = measured_testers(so_far, groups, paced, setting.yardstick_id)
  var counted = Map<Text, Votes>()
  for id in state.puzzles.all().keys() {
    puzzle = state.puzzle(id)
    if puzzle.is_withdrawn or state.is_ambiguous(puzzle) { continue }
    solves = voters.count(voter => voter.solver.times.has(id))
    in_favor = voters.count(voter => voter.solved_within(id, setting.minutes))
    proof one_vote_for_each_solve(state, voters, id)
    counted[id] = Votes { in_favor, against: solves - in_favor + so_far.tally(id).failures }
  }

  counted
}

// How many more easy puzzles the editor needs. The book can only print a grid once.
pub fn short_by(state: State, setting: EasySetting, easy_ids: [Text]) -> Int {
  claim result == max(setting.places - grid_count(state, easy_ids), 0)

  var grids = Set<Fingerprint>()
  for at, id in easy_ids {
    invariant grids.size == grid_count(state, easy_ids[..at])
    invariant every grid: Fingerprint {
      grids.has(grid) == any done in easy_ids[..at] { state.puzzles.row(done)?.fingerprint == grid }
    }

    grids.add(state.puzzle(id).fingerprint)
  }

  max(setting.places - grids.size, 0)
}

// The lead of each puzzle that's in doubt, by id, for as long as more easy ones are needed.
pub fn leads_in_doubt(state: State, so_far: Results, groups: [Group]) -> Map<Text, Int> {
  setting = state.easy_setting else return Map()

  // The paces take a while to fit, and decide nothing until she's measured.
  is_measured = shares_three(so_far, setting.yardstick_id)
  paced = if is_measured { at_her_pace(groups, setting.yardstick_id) } else { Paced {} }
  counted = count(state, so_far, groups, paced, setting)
  var leads = Map<Text, Int>(), easy_ids = List<Text>()
  for id, votes in counted {
    match votes.verdict(paced.minutes_for(id), setting.minutes) {
      :easy => easy_ids.push(id)
      :in_doubt => leads[id] = votes.lead()
      :not_easy => {}
    }
  }

  if short_by(state, setting, easy_ids) > 0 { leads } else { Map() }
}

fn shares_three(so_far: Results, tester_id: Str) -> Bool { so_far.shared_puzzles(tester_id) >= 3 }

// A measured tester, and how to put their times at the yardstick's pace.
pub data Voter { solver: Solver, conversion: Conversion }

pub fn Voter.solved_within(self, puzzle_id: Str, limit: Minutes) -> Bool {
  claim result
    == (@solver.times.get(puzzle_id) is some(taken)
      and @conversion.apply(taken) is some(at_pace)
      and at_pace.units <= limit.units)

  minutes = @solver.times.get(puzzle_id) else return false
  @conversion.apply(minutes) is some(paced) and paced.units <= limit.units
}

// Nobody can be put at the yardstick's pace until she's measured herself.
pub fn measured_testers(
  so_far: Results,
  groups: [Group],
  paced: Paced,
  yardstick_id: Str,
) -> List<Voter> {
  claim if so_far.solvers.all_distinct(solver => solver.id) {
    result.all_distinct(voter => voter.solver.id)
  }

  claim every voter in result {
    so_far.shared_puzzles(voter.solver.id) >= 3
      and so_far.shared_puzzles(yardstick_id) >= 3
      and (any solver in so_far.solvers { identical(solver, voter.solver) })
      and any group in groups {
        group.has_tester(yardstick_id) and group.has_tester(voter.solver.id)
      }
  }

  if not shares_three(so_far, yardstick_id) { return [] }
  (group, at) = chains.find_tester(groups, yardstick_id) else panic("every solver is in a group")
  joined = three_chains.joined_to(group, at)
  so_far.solvers.filter_map(solver => {
    conversion = try paced.conversions.get(solver.id)
    if not joined.has(solver.id) { return none }

    // Three chains imply this, but that's only tested, and the claims rest on it.
    if not shares_three(so_far, solver.id) { return none }
    Voter { solver, conversion }
  })
}

// ## Terms for the claims

pub spec fn is_judged(state: State, id: Str) -> Bool {
  state.puzzles.row(id) is some(puzzle)
    and not puzzle.is_withdrawn
    and state.ambiguities.row(puzzle.fingerprint) is none
}

// How many of these puzzles aren't a copy of one that's listed before them.
pub spec fn grid_count(state: State, ids: [Text]) -> Int {
  last = ids.last() else return 0
  earlier = ids[..ids.size - 1]
  is_copy = any id in earlier {
    state.puzzles.row(id)?.fingerprint == state.puzzles.row(last)?.fingerprint
  }

  grid_count(state, earlier) + if is_copy { 0 } else { 1 }
}

// They're different testers, with their stored times, and each shares three solved puzzles.
pub spec fn each_shares_three(state: State, voters: [Voter]) -> Bool {
  are_on_record(state, voters) and every voter in voters {
    voter.solver.times.count((id, _) => solve_count(state, id) > 1) >= 3
  }
}

spec fn are_on_record(state: State, voters: [Voter]) -> Bool {
  voters.all_distinct(voter => voter.solver.id)
    and every voter in voters { results.has_stored_times(state, voter.solver) }
}

proof fn one_vote_for_each_solve(state: State, voters: [Voter], id: Text) {
  claim if state.has_own_keys() and are_on_record(state, voters) {
    voters.count(voter => voter.solver.times.has(id)) <= solve_count(state, id)
  }

  if not (state.has_own_keys() and are_on_record(state, voters)) { return }
  spec solved = state.testers.entries().filter(((tester_id, _)) => has_solved(state, tester_id, id))
  spec solver_ids = solved.map(((tester_id, _)) => tester_id)
  prove every voter in voters {
    if voter.solver.times.has(id) {
      state.testers.row(voter.solver.id) is not none and has_solved(state, voter.solver.id, id)
    }
  }

  prove every tester: Text {
    if state.testers.row(tester) is not none and has_solved(state, tester, id) {
      solver_ids.has(tester)
    }
  }

  prove voters.filter(voter => voter.solver.times.has(id)).all_distinct(voter => voter.solver.id)
  pigeonhole(
    voters.filter(voter => voter.solver.times.has(id)),
    voter => voter.solver.id,
    solver_ids,
  )
}
