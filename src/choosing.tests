fn offer(id: Str, handed_out: Int, solves: Int, is_in_own_group: Bool = false) -> Offer {
  Offer { puzzle_id: id, handed_out, solves, is_in_own_group, is_spare_copy: false }
}

test "a puzzle that joins two groups comes before any other" {
  offers = [offer("fresh", 0, 0), offer("ours", 1, 1, true), offer("theirs", 5, 5)]
  expect choose(offers, each(0, 3))?.puzzle_id == "theirs"
}

test "a tester shares three puzzles before they start on fresh ones" {
  offers = [offer("fresh", 0, 0), offer("ours", 1, 1, true)]
  expect choose(offers, 2)?.puzzle_id == "ours"
  expect choose(offers, 3)?.puzzle_id == "fresh"
}

test "a puzzle that nobody has solved links nobody, so it isn't pressed on everyone" {
  expect choose([offer("failed", 2, 0), offer("fresh", 0, 0)], 0)?.puzzle_id == "fresh"
}

test "a spare copy comes last until a tester shares three puzzles, and then it gets its turn" {
  offers = [Offer { ..offer("spare", 0, 0), is_spare_copy: true }, offer("held", 1, 0)]
  expect choose(offers, 2)?.puzzle_id == "held"
  expect choose(offers, 3)?.puzzle_id == "spare"
}

test "otherwise the least tried comes first, then the least solved, and then the oldest" {
  offers = [
    offer("a", 3, 0),
    offer("b", 2, 2, true),
    offer("c", 2, 1, true),
    offer("d", 2, 1, true),
  ]
  expect choose(offers, 3)?.puzzle_id == "c"
}
