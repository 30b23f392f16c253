// Which puzzles are safely easy. Results count as votes, and nothing is stored, so a verdict always
// follows the present results and setting.
//
// Two rules are easy to confuse. A tester *shares three* if three of the puzzles that they've
// solved were solved by others too. The yardstick is *measured* once she shares three, but anyone
// else also needs three chains to her. Only a measured tester's times vote.
part proofs/votes

import ./chains { Group, Solver }
import ./grading { Conversion, Hundredths, Paced }
import ./results { has_solved, Results, solve_count }
import ./state { EasySetting, Minutes, State }
import ./symmetry { Fingerprint }
import ./three_chains

pub data Votes { in_favor: Size, against: Size }
pub type Verdict = easy | in_doubt | not_easy

pub fn Votes.lead(self) -> Int { @in_favor - @against }

// `minutes` is the puzzle's grade at the yardstick's pace, which also rests on times with no vote.
pub fn Votes.verdict(self, minutes: Hundredths?, limit: Minutes) -> Verdict {
  is_within = minutes is some(grade) and grade.units <= limit.units
  if @in_favor >= 3 and @lead() >= 2 and is_within { return :easy }
  if @lead() <= -2 { :not_easy } else { :in_doubt }
}

// A puzzle's votes, and its grade at the yardstick's pace.
pub data Standing { id: Text, votes: Votes, minutes: Hundredths? }

// Each puzzle that's neither withdrawn nor ambiguous is in one list, in order of upload.
pub data Verdicts {
  easy: List<Standing>,
  in_doubt: List<Standing>,
  not_easy: List<Standing>,
  short_by: Int,
}

// Who judges the puzzles, for these results and this setting. It has no voters until the yardstick
// is measured, and no group or paces until she has solved something.
pub type Panel {
  pub readonly so_far: read Results,
  pub readonly setting: read EasySetting,
  pub readonly group: read Group? = none,
  paced: Paced = Paced {},
  pub readonly voters: List<Voter> = [],
}
  claim if @so_far.solvers.all_distinct(solver => solver.id) {
    @voters.all_distinct(voter => voter.solver.id)
  }
  claim every voter in @voters { may_vote(@so_far, voter, @setting.yardstick_id) }

pub fn Panel.new(so_far: Results, setting: EasySetting) -> Panel {
  claim identical(result.so_far, so_far) and result.setting == setting

  (group, at) = chains.find_tester(so_far.groups, setting.yardstick_id)
    else return Panel { so_far, setting }
  paced = grading.at_pace_of(group, at)
  Panel { so_far, setting, group, voters: measured_testers(so_far, group, at, paced), paced }
}

// The editor's report and the choice of a tester's next puzzle both come from this.
pub fn Panel.judge(self, state: State) -> Verdicts {
  claim every id: Text {
    times_in(result.easy, id) + times_in(result.in_doubt, id) + times_in(result.not_easy, id)
      == if is_judged(state, id) { 1 } else { 0 }
  }

  claim @all_get(state, result.easy, :easy)
    and @all_get(state, result.in_doubt, :in_doubt)
    and @all_get(state, result.not_easy, :not_easy)
  claim result.short_by
    == max(@setting.places - grid_count(state, result.easy.map(puzzle => puzzle.id)), 0)

  counted = @count(state)
  proof each_is_in_one_list(counted, @setting.minutes)
  easy = with_verdict(counted, :easy, @setting.minutes)
  Verdicts {
    short_by: short_by(state, @setting, easy.map(puzzle => puzzle.id)),
    easy,
    in_doubt: with_verdict(counted, :in_doubt, @setting.minutes),
    not_easy: with_verdict(counted, :not_easy, @setting.minutes),
  }
}

fn Panel.count(self, state: State) -> List<Standing> {
  claim every id: Text {
    times_in(result, id) == if is_judged(state, id) { 1 } else { 0 }
  }

  claim every puzzle in result { @has_counted(state, puzzle) }

  var counted = List<Standing>()
  ids = state.puzzles.all().keys()
  for done, id in ids {
    invariant every puzzle in counted { @has_counted(state, puzzle) }
    invariant every other: Text {
      times_in(counted, other)
        == if ids[..done].has(other) and is_judged(state, other) { 1 } else { 0 }
    }

    puzzle = state.puzzle(id)
    if puzzle.is_withdrawn or state.is_ambiguous(puzzle) { continue }
    proof one_vote_for_each_solve(state, @voters, id)
    counted.push(Standing { id, votes: @votes_on(id), minutes: @paced.minutes_for(id) })
  }

  counted
}

fn Panel.votes_on(self, id: Str) -> Votes {
  solves = @voters.count(voter => voter.solver.times.has(id))
  in_favor = @voters.count(voter => voter.solved_within(id, @setting.minutes))
  Votes { in_favor, against: solves - in_favor + @so_far.tally(id).failures }
}

fn with_verdict(puzzles: [Standing], verdict: Verdict, limit: Minutes) -> List<Standing> {
  puzzles.filter(puzzle => puzzle.votes.verdict(puzzle.minutes, limit) == verdict)
}

// How many more easy puzzles the editor needs. The book can only print a grid once.
fn short_by(state: State, setting: EasySetting, easy_ids: [Text]) -> Int {
  claim result == max(setting.places - grid_count(state, easy_ids), 0)

  var grids = Set<Fingerprint>()
  for at, id in easy_ids {
    invariant grids.size == grid_count(state, easy_ids[..at])
    invariant every grid: Fingerprint {
      grids.has(grid) == any done in easy_ids[..at] { state.puzzles.row(done)?.fingerprint == grid }
    }

    grids.add(state.puzzle(id).fingerprint)
  }

  max(setting.places - grids.size, 0)
}

// The lead of each puzzle that's in doubt, by id, for as long as more easy ones are needed.
pub fn leads_in_doubt(state: State, so_far: Results) -> Map<Text, Int> {
  setting = state.easy_setting else return Map()

  // The paces take a while to fit, and change no verdict until she's measured.
  is_measured = shares_three(so_far, setting.yardstick_id)
  panel = if is_measured { Panel(so_far, setting) } else { Panel { so_far, setting } }
  verdicts = panel.judge(state)
  if verdicts.short_by == 0 { return Map() }
  Map.of(verdicts.in_doubt, puzzle => (puzzle.id, puzzle.votes.lead()))
}

fn shares_three(so_far: Results, tester_id: Str) -> Bool { so_far.shared_puzzles(tester_id) >= 3 }

// A measured tester, and how to put their times at the yardstick's pace.
pub data Voter { solver: Solver, conversion: Conversion }

pub fn Voter.solved_within(self, puzzle_id: Str, limit: Minutes) -> Bool {
  claim result
    == (@solver.times.get(puzzle_id) is some(taken)
      and @conversion.apply(taken) is some(at_pace)
      and at_pace.units <= limit.units)

  minutes = @solver.times.get(puzzle_id) else return false
  @conversion.apply(minutes) is some(paced) and paced.units <= limit.units
}

// Nobody can be put at the yardstick's pace until she's measured herself.
fn measured_testers(so_far: Results, group: Group, yardstick: Size, paced: Paced) -> List<Voter> {
  proved require yardstick < group.solvers.size
    and any own in so_far.groups { identical(own, group) }
  claim if so_far.solvers.all_distinct(solver => solver.id) {
    result.all_distinct(voter => voter.solver.id)
  }

  claim every voter in result { may_vote(so_far, voter, group.solvers[yardstick].id) }

  if not shares_three(so_far, group.solvers[yardstick].id) { return [] }
  joined = three_chains.joined_to(group, yardstick)
  so_far.solvers.filter_map(solver => {
    conversion = try paced.conversions.get(solver.id)
    if not joined.has(solver.id) { return none }

    // Three chains imply this, but that's only tested, and the claims rest on it.
    if not shares_three(so_far, solver.id) { return none }
    Voter { solver, conversion }
  })
}

// ## Terms for the claims

pub spec fn is_judged(state: State, id: Str) -> Bool {
  state.puzzles.row(id) is some(puzzle)
    and not puzzle.is_withdrawn
    and state.ambiguities.row(puzzle.fingerprint) is none
}

pub spec fn times_in(puzzles: [Standing], id: Str) -> Int {
  puzzles.count(puzzle => puzzle.id == id)
}

// They and the yardstick are in one group, and each shares three. That's less than being measured.
spec fn may_vote(so_far: Results, voter: Voter, yardstick_id: Str) -> Bool {
  so_far.shared_puzzles(voter.solver.id) >= 3
    and so_far.shared_puzzles(yardstick_id) >= 3
    and (any solver in so_far.solvers { identical(solver, voter.solver) })
    and any group in so_far.groups {
      group.has_tester(yardstick_id) and group.has_tester(voter.solver.id)
    }
}

spec fn Panel.has_counted(self, state: State, puzzle: Standing) -> Bool {
  puzzle.votes.in_favor == @voters.count(voter => voter.solved_within(puzzle.id, @setting.minutes))
    and puzzle.votes.against >= @so_far.tally(puzzle.id).failures
    and if state.has_own_keys() and results.are_the_solvers(state, @so_far.solvers) {
      puzzle.votes.in_favor <= solve_count(state, puzzle.id)
    }
}

spec fn Panel.all_get(self, state: State, puzzles: [Standing], verdict: Verdict) -> Bool {
  every puzzle in puzzles {
    @has_counted(state, puzzle)
      and puzzle.votes.verdict(puzzle.minutes, @setting.minutes) == verdict
  }
}

// How many of these puzzles aren't a copy of one that's listed before them.
pub spec fn grid_count(state: State, ids: [Text]) -> Int {
  last = ids.last() else return 0
  earlier = ids[..ids.size - 1]
  is_copy = any id in earlier {
    state.puzzles.row(id)?.fingerprint == state.puzzles.row(last)?.fingerprint
  }

  grid_count(state, earlier) + if is_copy { 0 } else { 1 }
}

// They're different testers, with their stored times, and each shares three solved puzzles.
pub spec fn each_shares_three(state: State, voters: [Voter]) -> Bool {
  are_on_record(state, voters) and every voter in voters {
    voter.solver.times.count((id, _) => solve_count(state, id) > 1) >= 3
  }
}

spec fn are_on_record(state: State, voters: [Voter]) -> Bool {
  voters.all_distinct(voter => voter.solver.id)
    and every voter in voters { results.has_stored_times(state, voter.solver) }
}
