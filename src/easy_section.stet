// The editor says what her easy section needs, and is told which puzzles are safe to put in it.
import error
import json { Json }
import server/http { Request, Response }
import server/verbs { Verbs }
import ./access { Editor }
import ./chains { Group }
import ./grading { Hundredths }
import ./results { failure_count, Results, solve_count }
import ./running_order
import ./state { database, EasySetting, Minutes, Places, State }
import ./votes { Panel, Standing }

pub fn add_routes(edit router: http.Router<Text>) {
  router.read("GET /easy-section", show)
  router.write("PUT /easy-section", set)
  router.write("DELETE /easy-section", clear)
}

fn show(_: Editor, request: Request) -> Report {
  database.read(request, state => report(state, error.found(state.easy_setting)))
}

data NewSetting is Json { tester: Text, minutes: Minutes, places: Places }

fn set(editor: Editor, request: Request, new: NewSetting) -> Response {
  database.write(request, editor, (state, _) => {
    _ = error.check_field("tester", state.testers.get(new.tester), "isn't a tester's id")
    setting = EasySetting { yardstick_id: new.tester, minutes: new.minutes, places: new.places }
    state.easy_setting = setting
    http.json_of(200, report(state, setting))
  })
}

fn clear(editor: Editor, request: Request) -> Response {
  database.write(request, editor, (state, _) => {
    state.easy_setting = none
    http.empty(204)
  })
}

pub data Report {
  tester: Text,
  minutes: Minutes,
  places: Places,
  short_by: Int,
  easy: List<Judged>,
  in_doubt: List<Judged>,
  not_easy: List<Judged>,
}

Report is Json

pub data Judged {
  id: Text,
  title: Text,
  copy_of: Text?,
  in_favor: Size,
  against: Size,
  minutes: Hundredths?,
}

Judged is Json {
  writes_null = true
  in_favor as "for"
}

pub fn report(state: State, setting: EasySetting) -> Report {
  claim every id: Text {
    times_listed(result.easy, id)
        + times_listed(result.in_doubt, id)
        + times_listed(result.not_easy, id)
      == if votes.is_judged(state, id) { 1 } else { 0 }
  }

  claim every puzzle in result.easy {
    puzzle.in_favor >= 3 and puzzle.in_favor >= puzzle.against + 2
  }

  // No puzzle is called easy while the report shows it over the limit.
  claim every puzzle in result.easy { is_shown_within(puzzle, result.minutes) }

  claim every puzzle in result.not_easy { puzzle.against >= puzzle.in_favor + 2 }
  claim every puzzle in result.in_doubt {
    puzzle.against < puzzle.in_favor + 2
      and (puzzle.in_favor < 3
        or puzzle.in_favor < puzzle.against + 2
        or not is_shown_within(puzzle, result.minutes))
  }

  // One grid fills one place, however many of its copies are easy.
  claim result.short_by
    == max(setting.places - votes.grid_count(state, result.easy.map(puzzle => puzzle.id)), 0)

  // Three different testers, who each share three puzzles, solved an easy one within the limit.
  // That they're measured too is only tested.
  claim if state.has_own_keys() {
    gathered = results.gather(state)
    voters = Panel(gathered, setting).voters
    votes.each_shares_three(state, voters) and every puzzle in result.easy {
      voters.count(voter => voter.solved_within(puzzle.id, setting.minutes)) >= 3
    }
  }

  // Whatever the paces, two testers can't make a puzzle easy, and nor can a bare majority.
  claim if state.has_own_keys() {
    every puzzle in result.easy {
      solve_count(state, puzzle.id) >= max(3, failure_count(state, puzzle.id) + 2)
    }
  }

  so_far = results.gather(state)
  panel = Panel(so_far, setting)
  verdicts = panel.judge(state)
  positions = if panel.group is some(group) { positions_in(state, so_far, group) } else { Map() }
  easy = in_order(state, verdicts.easy, positions)
  proof votes.grids_ignore_order(state, easy.map(it => it.id), verdicts.easy.map(it => it.id))

  // The claim on the voters makes a panel of its own, which has the same voters as this one.
  prove if state.has_own_keys() { votes.each_shares_three(state, panel.voters) }
  prove every puzzle in easy {
    panel.voters.count(voter => voter.solved_within(puzzle.id, setting.minutes)) >= 3
  }

  prove identical(Panel(so_far, setting).voters, panel.voters)
  Report {
    tester: setting.yardstick_id,
    minutes: setting.minutes,
    places: setting.places,
    short_by: verdicts.short_by,
    easy,
    in_doubt: in_order(state, verdicts.in_doubt, positions),
    not_easy: in_order(state, verdicts.not_easy, positions),
  }
}

// Each of the group's puzzles' position in the running order, by id.
fn positions_in(state: State, so_far: Results, group: Group) -> Map<Text, Size> {
  var positions = Map<Text, Size>()
  for at, puzzle in running_order.rank_puzzles(state, so_far, grading.grade(group)) {
    positions[puzzle.id] = at
  }

  positions
}

// The sort is stable, so puzzles with no position follow in order of upload.
fn in_order(state: State, puzzles: [Standing], positions: Map<Text, Size>) -> List<Judged> {
  claim every id: Text { times_listed(result, id) == votes.times_in(puzzles, id) }
  claim every shown in result {
    any puzzle in puzzles { shows(shown, puzzle) }
  }

  puzzles
    .map(puzzle => describe(state, puzzle))
    .sorted_by(puzzle => positions.get(puzzle.id) else positions.size)
}

fn describe(state: State, puzzle: Standing) -> Judged {
  stored = state.puzzle(puzzle.id)
  Judged {
    id: puzzle.id,
    title: stored.title,
    copy_of: state.copy_of(puzzle.id, stored),
    in_favor: puzzle.votes.in_favor,
    against: puzzle.votes.against,
    minutes: puzzle.minutes,
  }
}

// ## Terms for the claims

spec fn times_listed(puzzles: [Judged], id: Str) -> Int { puzzles.count(puzzle => puzzle.id == id) }

spec fn is_shown_within(puzzle: Judged, limit: Minutes) -> Bool {
  puzzle.minutes is some(shown) and shown.units <= limit.units
}

spec fn shows(shown: Judged, puzzle: Standing) -> Bool {
  shown.id == puzzle.id
    and shown.in_favor == puzzle.votes.in_favor
    and shown.against == puzzle.votes.against
    and shown.minutes == puzzle.minutes
}
