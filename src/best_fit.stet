// The median, for many unknowns at once. Given measured gaps between levels, this finds the levels
// that miss those gaps by the least in all, as a median does for one level and a list of numbers.
//
// A gap that's missed pulls one of its ends up and the other down, by 1 however large the miss is.
// One that's met may pull either way, or not at all. No levels fit better once the pulls on each of
// them cancel. Getting there is a least-cost flow, which is found by successive shortest paths.
// (The graph library has those, but its 32-bit costs are too small for a score.)

// The level at `to` was measured to be `rise` above the one at `from`.
pub data Gap { from: Size, to: Size, rise: Int }

// The first level is 0 in the result, and the gaps have to connect it to all the others. Where
// several fits are equally good, each level is halfway between its highest and its lowest. So the
// result doesn't depend on the guess, though a good one saves time.
pub fn levels_for(gaps: [Gap], take guess: List<Int>) -> List<Int> {
  var fit = Fit(gaps, guess)
  for at in 0..fit.levels.size {
    while fit.net_pull[at] < 0 { fit.give_way(at) }
  }

  (above, below) = (fit.room(:up), fit.room(:down))
  List.filled_by(fit.levels.size, at => {
    fit.levels[at] - fit.levels[0] + (above[at] - below[at]).floor_div(2)
  })
}

// A gap as it's seen from one end. `pull` is 1 if it pulls `to` up, and -1 if it pulls it down.
data Link { from: Size, to: Size, rise: Int, pull: Int }

type Fit {
  levels: List<Int>,
  net_pull: List<Int>,
  links: List<Link> = [],  // in pairs, so that `id ^ 1` is the same gap from its other end
  links_from: List<List<Size>>,
}

fn Fit.new(gaps: [Gap], take levels: List<Int>) -> Fit {
  count = levels.size
  var fit = Fit {
    levels,
    net_pull: List.filled(count, 0),
    links_from: List.filled(count, List<Size>()),
  }

  for gap in gaps {
    fit.add_link(gap.from, gap.to, gap.rise)
    fit.add_link(gap.to, gap.from, -gap.rise)
  }

  fit
}

fn Fit.add_link(edit self, from: Size, to: Size, rise: Int) {
  var link = Link { from, to, rise, pull: 0 }
  link.pull = @miss(link).sign()
  @net_pull[to] += link.pull
  @links_from[from].push(@links.size)
  @links.push(link)
}

// How much higher the link would have its far end.
fn Fit.miss(self, link: Link) -> Int { @levels[link.from] + link.rise - @levels[link.to] }

// Lowers a level that's pulled down, and those that it drags along, until a path of met gaps joins
// it to one that's pulled up. That path then cancels one pull on each.
fn Fit.give_way(edit self, start: Size) {
  reached = @search(start, :up, at => @net_pull[at] > 0)
  goal = reached[reached.size - 1]
  if @net_pull[goal.at] <= 0 { panic("the pulls on connected levels add up to 0") }

  var on_path = goal.at
  for step in reverse reached {
    @levels[step.at] -= goal.room - step.room
    if step.at == on_path and step.link is some(id) {
      @links[id].pull -= 1
      @links[id ^ 1].pull += 1
      on_path = @links[id].from
    }
  }

  @net_pull[start] += 1
  @net_pull[goal.at] -= 1
}

table Way | sign: Int {
  up      | 1
  down    | -1
}

// How far each level can move against the first, and leave the fit as good.
fn Fit.room(self, way: Way) -> List<Int> {
  reached = @search(0, way, _ => false)
  if reached.size != @levels.size { panic("the gaps connect all the levels") }
  reached.sorted_by(step => step.at).map(step => step.room)
}

// A level, how far it can move against the start of a search, and the link that stops it there.
data Step { at: Size, room: Int, link: Size? }

// Lists levels by how far they can move before some pull would have to change, least first, and
// ends at the first goal. This is Dijkstra's search.
fn Fit.search(self, start: Size, way: Way, is_goal: fn(Size) -> Bool) -> List<Step> {
  var reached = List<Step>(), waiting = Heap<Step>()
  var least_room = List.filled(@levels.size, Int.max_value())
  least_room[start] = 0
  waiting.push(Step { at: start, room: 0, link: none }, has_less_room)
  while waiting.pop(has_less_room) is some(step) {
    if step.room > least_room[step.at] { continue }
    reached.push(step)
    if is_goal(step.at) { break }
    for id in @links_from[step.at] {
      link = @links[id]
      if link.pull == -way.sign { continue }  // Moving this way only makes it miss by more.
      room = step.room + way.sign * @miss(link)
      if room < least_room[link.to] {
        least_room[link.to] = room
        waiting.push(Step { at: link.to, room, link: id }, has_less_room)
      }
    }
  }

  reached
}

fn has_less_room(a: Step, b: Step) -> Bool { a.room < b.room }
