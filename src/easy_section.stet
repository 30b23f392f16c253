// The editor says what her easy section needs, and is told which puzzles are safe to put in it.
import error
import json { Json }
import server/http { Request, Response }
import server/verbs { Verbs }
import ./access { Editor }
import ./chains { Group }
import ./grading { Hundredths }
import ./results { Results }
import ./running_order
import ./state { database, EasySetting, Minutes, Places, State }
import ./votes { Verdict, Votes }

pub fn add_routes(edit router: http.Router<Text>) {
  router.read("GET /easy-section", show)
  router.write("PUT /easy-section", set)
  router.write("DELETE /easy-section", clear)
}

fn show(_: Editor, request: Request) -> Report {
  database.read(request, state => report(state, error.found(state.easy_setting)))
}

data NewSetting is Json { tester: Text, minutes: Minutes, places: Places }

fn set(editor: Editor, request: Request, new: NewSetting) -> Response {
  database.write(request, editor, (state, _) => {
    _ = error.check_field("tester", state.testers.get(new.tester), "isn't a tester's id")
    setting = EasySetting { yardstick_id: new.tester, minutes: new.minutes, places: new.places }
    state.easy_setting = setting
    http.json_of(200, report(state, setting))
  })
}

fn clear(editor: Editor, request: Request) -> Response {
  database.write(request, editor, (state, _) => {
    state.easy_setting = none
    http.empty(204)
  })
}

data Report {
  tester: Text,
  minutes: Minutes,
  places: Places,
  short_by: Int,
  easy: List<Judged>,
  in_doubt: List<Judged>,
  not_easy: List<Judged>,
}

Report is Json

data Judged { id: Text, title: Text, in_favor: Int, against: Int, minutes: Hundredths? }

Judged is Json {
  writes_null = true
  in_favor as "for"
}

fn Judged.verdict(self) -> Verdict { Votes { in_favor: @in_favor, against: @against }.verdict() }

fn report(state: State, setting: EasySetting) -> Report {
  so_far = results.gather(state)
  groups = chains.find_groups(so_far.solvers)
  counted = votes.count(state, so_far, groups, setting)
  standings = standings_for(state, so_far, groups, setting.yardstick_id)
  by_upload = counted.map((id, cast) => Judged {
    id,
    title: state.puzzle(id).title,
    in_favor: cast.in_favor,
    against: cast.against,
    minutes: standings.get(id)?.minutes,
  })

  // The sort is stable, so those outside her group follow in order of upload.
  puzzles = by_upload.sorted_by(puzzle => standings.get(puzzle.id)?.place else standings.size)
  Report {
    tester: setting.yardstick_id,
    minutes: setting.minutes,
    places: setting.places,
    short_by: votes.short_by(counted, setting),
    easy: puzzles.filter(puzzle => puzzle.verdict() is :easy),
    in_doubt: puzzles.filter(puzzle => puzzle.verdict() is :in_doubt),
    not_easy: puzzles.filter(puzzle => puzzle.verdict() is :not_easy),
  }
}

// A puzzle's place in the running order, and its grade at the yardstick's pace.
data Standing { place: Size, minutes: Hundredths? }

// This has just the puzzles of the yardstick's group, by id.
fn standings_for(
  state: State,
  so_far: Results,
  groups: [Group],
  yardstick_id: Str,
) -> Map<Text, Standing> {
  var standings = Map<Text, Standing>()
  (group, at) = chains.find_tester(groups, yardstick_id) else return standings
  grades = grading.grade(group)
  for place, puzzle in running_order.rank_puzzles(state, so_far, grades) {
    minutes = grading.rounded_half_up(puzzle.difficulty + grades.slowness[at])
    standings[puzzle.id] = Standing { place, minutes }
  }

  standings
}
