// The editor says what her easy section needs, and is told which puzzles are safe to put in it.
import error
import json { Json }
import server/http { Request, Response }
import server/verbs { Verbs }
import ./access { Editor }
import ./chains { Group }
import ./grading { Hundredths, Paced }
import ./results { failure_count, Results, solve_count }
import ./running_order
import ./state { database, EasySetting, Minutes, Places, State }
import ./votes { Verdict, Votes }

pub fn add_routes(edit router: http.Router<Text>) {
  router.read("GET /easy-section", show)
  router.write("PUT /easy-section", set)
  router.write("DELETE /easy-section", clear)
}

fn show(_: Editor, request: Request) -> Report {
  database.read(request, state => report(state, error.found(state.easy_setting)))
}

data NewSetting is Json { tester: Text, minutes: Minutes, places: Places }

fn set(editor: Editor, request: Request, new: NewSetting) -> Response {
  database.write(request, editor, (state, _) => {
    _ = error.check_field("tester", state.testers.get(new.tester), "isn't a tester's id")
    setting = EasySetting { yardstick_id: new.tester, minutes: new.minutes, places: new.places }
    state.easy_setting = setting
    http.json_of(200, report(state, setting))
  })
}

fn clear(editor: Editor, request: Request) -> Response {
  database.write(request, editor, (state, _) => {
    state.easy_setting = none
    http.empty(204)
  })
}

pub data Report {
  tester: Text,
  minutes: Minutes,
  places: Places,
  short_by: Int,
  easy: List<Judged>,
  in_doubt: List<Judged>,
  not_easy: List<Judged>,
}

Report is Json

pub data Judged {
  id: Text,
  title: Text,
  copy_of: Text?,
  in_favor: Size,
  against: Size,
  minutes: Hundredths?,
}

Judged is Json {
  writes_null = true
  in_favor as "for"
}

fn Judged.verdict(self, limit: Minutes) -> Verdict {
  Votes { in_favor: @in_favor, against: @against }.verdict(@minutes, limit)
}

pub fn report(state: State, setting: EasySetting) -> Report {
  claim every id: Text {
    times_listed(result.easy, id)
        + times_listed(result.in_doubt, id)
        + times_listed(result.not_easy, id)
      == if votes.is_judged(state, id) { 1 } else { 0 }
  }

  claim every puzzle in result.easy {
    puzzle.in_favor >= 3 and puzzle.in_favor >= puzzle.against + 2
  }

  // No puzzle is called easy while the report shows it over the limit.
  claim every puzzle in result.easy { is_shown_within(puzzle, result.minutes) }

  claim every puzzle in result.not_easy { puzzle.against >= puzzle.in_favor + 2 }
  claim every puzzle in result.in_doubt {
    puzzle.against < puzzle.in_favor + 2
      and (puzzle.in_favor < 3
        or puzzle.in_favor < puzzle.against + 2
        or not is_shown_within(puzzle, result.minutes))
  }

  // One grid fills one place, however many of its copies are easy.
  claim result.short_by
    == max(setting.places - votes.grid_count(state, result.easy.map(puzzle => puzzle.id)), 0)

  // Three different testers, who each share three puzzles, solved an easy one within the limit.
  // That they're measured too is only tested.
  claim if state.has_own_keys() {
    gathered = results.gather(state)
    found = chains.find_groups(gathered.solvers)
    at_pace = votes.at_her_pace(found, setting.yardstick_id)
    voters = votes.measured_testers(gathered, found, at_pace, setting.yardstick_id)
    votes.each_shares_three(state, voters) and every puzzle in result.easy {
      voters.count(voter => voter.solved_within(puzzle.id, setting.minutes)) >= 3
    }
  }

  // Whatever the paces, two testers can't make a puzzle easy, and nor can a bare majority.
  claim if state.has_own_keys() {
    every puzzle in result.easy {
      solve_count(state, puzzle.id) >= max(3, failure_count(state, puzzle.id) + 2)
    }
  }

  so_far = results.gather(state)
  groups = chains.find_groups(so_far.solvers)
  paced = votes.at_her_pace(groups, setting.yardstick_id)
  counted = votes.count(state, so_far, groups, paced, setting)
  puzzles =
    in_order(state, counted, paced, positions_for(state, so_far, groups, setting.yardstick_id))
  proof each_is_in_one_list(puzzles, setting.minutes)
  easy = with_verdict(puzzles, :easy, setting.minutes)
  Report {
    tester: setting.yardstick_id,
    minutes: setting.minutes,
    places: setting.places,
    short_by: votes.short_by(state, setting, easy.map(puzzle => puzzle.id)),
    easy,
    in_doubt: with_verdict(puzzles, :in_doubt, setting.minutes),
    not_easy: with_verdict(puzzles, :not_easy, setting.minutes),
  }
}

fn in_order(
  state: State,
  counted: Map<Text, Votes>,
  paced: Paced,
  positions: Map<Text, Size>,
) -> List<Judged> {
  claim every id: Text {
    times_listed(result, id) == if counted.has(id) { 1 } else { 0 }
  }

  claim every puzzle in result { shows_votes(puzzle, counted) }

  var by_upload = List<Judged>()
  for id, cast in counted {
    stored = state.puzzle(id)
    by_upload.push(Judged {
      id,
      title: stored.title,
      copy_of: state.copy_of(id, stored),
      in_favor: cast.in_favor,
      against: cast.against,
      minutes: paced.minutes_for(id),
    })
  }

  // The sort is stable, so those outside her group follow in order of upload.
  by_upload.sorted_by(puzzle => positions.get(puzzle.id) else positions.size)
}

fn with_verdict(puzzles: [Judged], verdict: Verdict, limit: Minutes) -> List<Judged> {
  puzzles.filter(puzzle => puzzle.verdict(limit) == verdict)
}

// Each puzzle's position in the running order, by id. This has just those of the yardstick's group.
fn positions_for(
  state: State,
  so_far: Results,
  groups: [Group],
  yardstick_id: Str,
) -> Map<Text, Size> {
  var positions = Map<Text, Size>()
  (group, _) = chains.find_tester(groups, yardstick_id) else return positions
  for at, puzzle in running_order.rank_puzzles(state, so_far, grading.grade(group)) {
    positions[puzzle.id] = at
  }

  positions
}

// ## Terms for the claims

spec fn times_listed(puzzles: [Judged], id: Str) -> Int { puzzles.count(puzzle => puzzle.id == id) }

spec fn is_shown_within(puzzle: Judged, limit: Minutes) -> Bool {
  puzzle.minutes is some(shown) and shown.units <= limit.units
}

spec fn shows_votes(puzzle: Judged, counted: Map<Text, Votes>) -> Bool {
  counted.get(puzzle.id) is some(cast)
    and cast.in_favor == puzzle.in_favor
    and cast.against == puzzle.against
}

proof fn each_is_in_one_list(puzzles: [Judged], limit: Minutes) {
  claim every id: Text {
    times_listed(with_verdict(puzzles, :easy, limit), id)
        + times_listed(with_verdict(puzzles, :in_doubt, limit), id)
        + times_listed(with_verdict(puzzles, :not_easy, limit), id)
      == times_listed(puzzles, id)
  }
}
