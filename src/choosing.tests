fn offer(id: Str, handed_out: Int, solves: Int, is_in_own_group: Bool = false) -> Offer {
  Offer { puzzle_id: id, handed_out, solves, is_in_own_group, is_spare_copy: false }
}

test "a puzzle that joins two groups comes before any other" {
  offers = [offer("fresh", 0, 0), offer("ours", 1, 1, true), offer("theirs", 5, 5)]
  expect choose(offers, each(0, 3))?.puzzle_id == "theirs"
}

test "a tester shares three puzzles before they start on fresh ones" {
  offers = [offer("fresh", 0, 0), offer("ours", 1, 1, true)]
  expect choose(offers, 2)?.puzzle_id == "ours"
  expect choose(offers, 3)?.puzzle_id == "fresh"
}

test "a puzzle that nobody has solved links nobody, so it isn't pressed on everyone" {
  expect choose([offer("failed", 2, 0), offer("fresh", 0, 0)], 0)?.puzzle_id == "fresh"
}

test "a spare copy comes last until a tester shares three puzzles, and then it gets its turn" {
  offers = [Offer { ..offer("spare", 0, 0), is_spare_copy: true }, offer("held", 1, 0)]
  expect choose(offers, 2)?.puzzle_id == "held"
  expect choose(offers, 3)?.puzzle_id == "spare"
}

test "otherwise the least tried comes first, then the least solved, and then the oldest" {
  offers = [
    offer("a", 3, 0),
    offer("b", 2, 2, true),
    offer("c", 2, 1, true),
    offer("d", 2, 1, true),
  ]
  expect choose(offers, 3)?.puzzle_id == "c"
}

fn in_doubt(id: Str, handed_out: Int, lead: Int, is_held: Bool = false) -> Offer {
  Offer { ..offer(id, handed_out, 1, true), lead_in_doubt: lead, is_held }
}

// The ids in the order that they'd be chosen, if each were then taken off the list.
fn preferences(offers: [Offer], shared_puzzles: Int) -> Text {
  var left = copy offers, ids = List<Text>()
  while choose(copy left, shared_puzzles) is some(chosen) {
    ids.push(chosen.puzzle_id)
    left.retain(other => other != chosen)
  }

  ids.join(" ")
}

test "after links and fresh puzzles come those in doubt, unheld first and by their lead" {
  offers = [
    offer("settled", 2, 2, true),
    in_doubt("held-1", 3, -1, true),
    in_doubt("held+2", 4, 2, true),
    in_doubt("free-1", 1, -1),
    in_doubt("free+1-busier", 7, 1),
    in_doubt("free+1", 5, 1),
    Offer { ..offer("fresh", 0, 0), lead_in_doubt: 0 },
    Offer { ..offer("link0", 9, 1), lead_in_doubt: 0 },
    Offer { ..offer("link-1", 8, 1), lead_in_doubt: -1 },
  ]
  expect preferences(offers, 3)
    == "link-1 link0 fresh free+1 free+1-busier free-1 held+2 held-1 settled"

  // Doubt makes no difference to a tester who shares too few.
  expect preferences(offers, 2)
    == "link-1 link0 free-1 settled held-1 held+2 free+1 free+1-busier fresh"
}
