// Which puzzle a tester should get next.

// With this many shared puzzles, a median outvotes one bad day.
pub const wanted_shared_puzzles = 3

// A puzzle that this tester may be given.
pub data Offer {
  puzzle_id: Text,
  handed_out: Int,        // how many testers have been given it, however that ended
  solves: Int,            // how many of them solved it
  is_in_own_group: Bool,  // a chain of testers already connects it to this one
  is_spare_copy: Bool,    // nobody has had it, but someone has had a copy that's also on offer
}

// Solving this puzzle would join the tester to a group that they can't yet be compared with.
fn Offer.joins_groups(self) -> Bool { @solves > 0 and not @is_in_own_group }

// `shared_puzzles` is how many of the tester's solved puzzles someone else has solved too. Of
// equally good offers, this takes the first.
pub fn choose(offers: [Offer], shared_puzzles: Int) -> Offer? {
  claim (result is none) == offers.is_empty()
  claim if result is some(chosen) { offers.has(chosen) }
  claim if result is some(chosen)
      and offers.any(offer => offer.solves > 0 and not offer.is_in_own_group) {
    chosen.solves > 0 and not chosen.is_in_own_group
  }

  offers.min_by(offer => (priority(offer, shared_puzzles), offer.handed_out, offer.solves))
}

// Lower comes first.
fn priority(offer: Offer, shared_puzzles: Int) -> Int {
  if offer.joins_groups() { return 0 }
  if shared_puzzles < wanted_shared_puzzles {
    if offer.solves > 0 { return 1 }

    // A tester gets a grid only once, so this would cost them the copy that they could share.
    if offer.is_spare_copy { return 3 }
  }

  2
}
