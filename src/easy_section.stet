// The editor says what her easy section needs, and is told which puzzles are safe to put in it.
import error
import json { Json }
import server/http { Request, Response }
import server/verbs { Verbs }
import ./access { Editor }
import ./chains { Group }
import ./grading { Hundredths }
import ./results { failure_count, Results, solve_count }
import ./running_order
import ./state { database, EasySetting, Minutes, Places, State }
import ./votes { Verdict, Votes }

pub fn add_routes(edit router: http.Router<Text>) {
  router.read("GET /easy-section", show)
  router.write("PUT /easy-section", set)
  router.write("DELETE /easy-section", clear)
}

fn show(_: Editor, request: Request) -> Report {
  database.read(request, state => report(state, error.found(state.easy_setting)))
}

data NewSetting is Json { tester: Text, minutes: Minutes, places: Places }

fn set(editor: Editor, request: Request, new: NewSetting) -> Response {
  database.write(request, editor, (state, _) => {
    _ = error.check_field("tester", state.testers.get(new.tester), "isn't a tester's id")
    setting = EasySetting { yardstick_id: new.tester, minutes: new.minutes, places: new.places }
    state.easy_setting = setting
    http.json_of(200, report(state, setting))
  })
}

fn clear(editor: Editor, request: Request) -> Response {
  database.write(request, editor, (state, _) => {
    state.easy_setting = none
    http.empty(204)
  })
}

data Report {
  tester: Text,
  minutes: Minutes,
  places: Places,
  short_by: Int,
  easy: List<Judged>,
  in_doubt: List<Judged>,
  not_easy: List<Judged>,
}

Report is Json

data Judged { id: Text, title: Text, in_favor: Size, against: Size, minutes: Hundredths? }

Judged is Json {
  writes_null = true
  in_favor as "for"
}

fn Judged.verdict(self) -> Verdict { Votes { in_favor: @in_favor, against: @against }.verdict() }

fn report(state: State, setting: EasySetting) -> Report {
  claim every id: Text {
    times_listed(result.easy, id)
        + times_listed(result.in_doubt, id)
        + times_listed(result.not_easy, id)
      == if votes.is_judged(state, id) { 1 } else { 0 }
  }

  claim every puzzle in result.easy {
    puzzle.in_favor >= 3 and puzzle.in_favor >= puzzle.against + 2
  }

  // No puzzle is called easy while the report shows it over the limit.
  claim every puzzle in result.easy { is_shown_within(puzzle, result.minutes) }

  claim every puzzle in result.not_easy { puzzle.against >= puzzle.in_favor + 2 }
  claim every puzzle in result.in_doubt {
    puzzle.against < puzzle.in_favor + 2
      and (puzzle.in_favor < 3 or puzzle.in_favor < puzzle.against + 2)
  }

  claim result.short_by == max(setting.places - result.easy.size, 0)

  // An easy puzzle has three different measured testers who solved it within the limit.
  claim if state.has_own_keys() {
    gathered = results.gather(state)
    voters =
      votes.measured_testers(gathered, chains.find_groups(gathered.solvers), setting.yardstick_id)
    votes.are_measured(state, voters) and every puzzle in result.easy {
      voters.count(voter => voter.solved_within(puzzle.id, setting.minutes)) >= 3
    }
  }

  // Whatever the paces, two testers can't make a puzzle easy, and nor can a bare majority.
  claim if state.has_own_keys() {
    every puzzle in result.easy {
      solve_count(state, puzzle.id) >= max(3, failure_count(state, puzzle.id) + 2)
    }
  }

  so_far = results.gather(state)
  groups = chains.find_groups(so_far.solvers)
  counted = votes.count(state, so_far, groups, setting)
  puzzles = in_order(state, counted, standings_for(state, so_far, groups, setting.yardstick_id))
  proof each_is_in_one_list(puzzles)
  easy = with_verdict(puzzles, :easy)
  Report {
    tester: setting.yardstick_id,
    minutes: setting.minutes,
    places: setting.places,
    short_by: votes.short_by(setting, easy.size),
    easy,
    in_doubt: with_verdict(puzzles, :in_doubt),
    not_easy: with_verdict(puzzles, :not_easy),
  }
}

fn in_order(
  state: State,
  counted: Map<Text, Votes>,
  standings: Map<Text, Standing>,
) -> List<Judged> {
  claim every id: Text {
    times_listed(result, id) == if counted.has(id) { 1 } else { 0 }
  }

  claim every puzzle in result { shows_votes(puzzle, counted) }

  var by_upload = List<Judged>()
  for id, cast in counted {
    invariant every other: Text {
      times_listed(by_upload, other)
        == if counted.has(other) and not _rest.has(other) { 1 } else { 0 }
    }

    invariant every puzzle in by_upload { shows_votes(puzzle, counted) }

    by_upload.push(Judged {
      id,
      title: state.puzzle(id).title,
      in_favor: cast.in_favor,
      against: cast.against,
      minutes: standings.get(id)?.minutes,
    })
  }

  // The sort is stable, so those outside her group follow in order of upload.
  by_upload.sorted_by(puzzle => standings.get(puzzle.id)?.place else standings.size)
}

fn with_verdict(puzzles: [Judged], verdict: Verdict) -> List<Judged> {
  puzzles.filter(puzzle => puzzle.verdict() == verdict)
}

// A puzzle's place in the running order, and its grade at the yardstick's pace.
data Standing { place: Size, minutes: Hundredths? }

// This has just the puzzles of the yardstick's group, by id.
fn standings_for(
  state: State,
  so_far: Results,
  groups: [Group],
  yardstick_id: Str,
) -> Map<Text, Standing> {
  var standings = Map<Text, Standing>()
  (group, at) = chains.find_tester(groups, yardstick_id) else return standings
  grades = grading.grade(group)
  for place, puzzle in running_order.rank_puzzles(state, so_far, grades) {
    minutes = grading.rounded_half_up(puzzle.difficulty + grades.slowness[at])
    standings[puzzle.id] = Standing { place, minutes }
  }

  standings
}

// ## Terms for the claims

spec fn times_listed(puzzles: [Judged], id: Str) -> Int { puzzles.count(puzzle => puzzle.id == id) }

spec fn is_shown_within(puzzle: Judged, limit: Minutes) -> Bool {
  puzzle.minutes is some(shown) and shown.units <= limit.units
}

spec fn shows_votes(puzzle: Judged, counted: Map<Text, Votes>) -> Bool {
  counted.get(puzzle.id) is some(cast)
    and cast.in_favor == puzzle.in_favor
    and cast.against == puzzle.against
}

proof fn each_is_in_one_list(puzzles: [Judged]) {
  claim every id: Text {
    times_listed(with_verdict(puzzles, :easy), id)
        + times_listed(with_verdict(puzzles, :in_doubt), id)
        + times_listed(with_verdict(puzzles, :not_easy), id)
      == times_listed(puzzles, id)
  }
}
