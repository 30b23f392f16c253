// Which puzzles are safely easy. Results count as votes, and nothing is stored, so a verdict always
// follows the present results and setting.
import ./chains { Group, Solver }
import ./choosing { wanted_shared_puzzles }
import ./grading { Conversion }
import ./results { Results }
import ./state { EasySetting, Minutes, State }

pub data Votes { in_favor: Int, against: Int }
pub type Verdict = easy | in_doubt | not_easy

pub fn Votes.lead(self) -> Int { @in_favor - @against }

pub fn Votes.verdict(self) -> Verdict {
  if @in_favor >= 3 and @lead() >= 2 { return :easy }
  if @lead() <= -2 { :not_easy } else { :in_doubt }
}

// The votes on each puzzle that's neither withdrawn nor ambiguous, by id, in order of upload.
pub fn count(
  state: State,
  so_far: Results,
  groups: [Group],
  setting: EasySetting,
) -> Map<Text, Votes> {
  voters = measured_testers(so_far, groups, setting.yardstick_id)
  var counted = Map<Text, Votes>()
  for id in state.puzzles.all().keys() {
    puzzle = state.puzzle(id)
    if puzzle.is_withdrawn or state.is_ambiguous(puzzle) { continue }
    solves = voters.count(voter => voter.solver.times.has(id))
    in_favor = voters.count(voter => voter.solved_within(id, setting.minutes))
    counted[id] = Votes { in_favor, against: solves - in_favor + so_far.tally(id).failures }
  }

  counted
}

// How many more easy puzzles the editor needs.
pub fn short_by(counted: Map<Text, Votes>, setting: EasySetting) -> Int {
  max(setting.places - counted.count((_, votes) => votes.verdict() is :easy), 0)
}

// The lead of each puzzle that's in doubt, by id, for as long as more easy ones are needed.
pub fn leads_in_doubt(state: State, so_far: Results, groups: [Group]) -> Map<Text, Int> {
  var leads = Map<Text, Int>()
  setting = state.easy_setting else return leads
  counted = count(state, so_far, groups, setting)
  if short_by(counted, setting) == 0 { return leads }
  for id, votes in counted {
    if votes.verdict() is :in_doubt { leads[id] = votes.lead() }
  }

  leads
}

// A measured tester, and how to put their times at the yardstick's pace.
data Voter { solver: Solver, conversion: Conversion }

fn Voter.solved_within(self, puzzle_id: Str, limit: Minutes) -> Bool {
  minutes = @solver.times.get(puzzle_id) else return false
  @conversion.apply(minutes) is some(paced) and paced.units <= limit.units
}

// Nobody can be put at the yardstick's pace until she's measured herself.
fn measured_testers(so_far: Results, groups: [Group], yardstick_id: Str) -> List<Voter> {
  if so_far.shared_puzzles(yardstick_id) < wanted_shared_puzzles { return [] }
  (group, at) = chains.find_tester(groups, yardstick_id) else panic("every solver is in a group")
  conversions = grading.conversions_to(group, at)
  so_far.solvers.filter_map(solver => {
    conversion = try conversions.get(solver.id)
    if so_far.shared_puzzles(solver.id) < wanted_shared_puzzles { return none }
    Voter { solver, conversion }
  })
}
