// Which puzzle a tester should get next.

// Until a tester shares this many puzzles, they're steered to ones that others have solved.
const wanted_shared_puzzles = 3

// A puzzle that this tester may be given.
pub data Offer {
  puzzle_id: Text,
  handed_out: Int,             // how many testers have been given it, unless it was taken back
  solves: Int,                 // how many of them solved it
  is_in_own_group: Bool,       // a chain of testers already connects it to this one
  is_spare_copy: Bool,         // nobody has had it, but someone has had a copy that's also on offer
  is_held: Bool = false,       // someone is working on it
  lead_in_doubt: Int? = none,  // its lead, if it's in doubt and the easy section is short
}

// Solving this puzzle would join the tester to a group that they can't yet be compared with.
fn Offer.joins_groups(self) -> Bool { @solves > 0 and not @is_in_own_group }

// `shared_puzzles` is how many of the tester's solved puzzles someone else has solved too. Of
// equally good offers, this takes the first.
pub fn choose(offers: [Offer], shared_puzzles: Int) -> Offer? {
  claim (result is none) == offers.is_empty()
  claim if result is some(chosen) { offers.has(chosen) }
  claim if result is some(chosen)
      and offers.any(offer => offer.solves > 0 and not offer.is_in_own_group) {
    chosen.solves > 0 and not chosen.is_in_own_group
  }

  claim if result is some(chosen)
      and shared_puzzles >= 3
      and not offers.any(offer => offer.solves > 0 and not offer.is_in_own_group) {
    every offer in offers { not is_more_wanted(offer, chosen) }
  }

  offers.min_by(offer => (priority(offer, shared_puzzles), offer.handed_out, offer.solves))
}

// Why a puzzle is wanted, from the most wanted to the least.
type Rank =
  | joins_groups
  | can_be_shared
  | fresh
  | in_doubt
  | in_doubt_but_held
  | ordinary
  | spare_copy

// Lower comes first. The second number only orders puzzles that are in doubt.
fn priority(offer: Offer, shared_puzzles: Int) -> (Int, Int) {
  if offer.joins_groups() { return ranked(:joins_groups) }
  if shared_puzzles < wanted_shared_puzzles {
    if offer.solves > 0 { return ranked(:can_be_shared) }

    // A tester gets a grid only once, so this would cost them the copy that they could share.
    return ranked(if offer.is_spare_copy { :spare_copy } else { :ordinary })
  }

  if offer.handed_out == 0 { return ranked(:fresh) }
  lead = offer.lead_in_doubt else return ranked(:ordinary)
  ranked(if offer.is_held { :in_doubt_but_held } else { :in_doubt }, lead)
}

fn ranked(rank: Rank, lead: Int = 0) -> (Int, Int) { (Int(rank), -lead) }

// A fresh puzzle beats any other, and one in doubt beats one that isn't. Of two in doubt, one that
// nobody is holding wins, and then the higher lead.
spec fn is_more_wanted(a: Offer, b: Offer) -> Bool {
  if a.handed_out == 0 or b.handed_out == 0 { return b.handed_out != 0 }
  own = a.lead_in_doubt else return false
  other = b.lead_in_doubt else return true
  if a.is_held == b.is_held { own > other } else { b.is_held }
}
