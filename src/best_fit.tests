type Position = Int where 0 <= it < 4
type Rise = Int where -2 <= it <= 2

fn total_miss(gaps: [Gap], levels: [Int]) -> Int {
  gaps.sum(gap => (levels[gap.to] - levels[gap.from] - gap.rise).abs())
}

// A slow model, which tries every fit. Three rises of at most 2 lead no further than 6.
fn middle_of_best_fits(gaps: [Gap]) -> List<Int> {
  fits = List.filled_by(13 * 13 * 13, n => [0, n % 13 - 6, n / 13 % 13 - 6, n / 169 - 6])
  least = fits.map(levels => total_miss(gaps, levels)).min()
  best = fits.filter(levels => some(total_miss(gaps, levels)) == least)
  List.filled_by(4, at => {
    choices = best.map(levels => levels[at]).sorted()
    (choices[0] + choices[choices.size - 1]).floor_div(2)
  })
}

test "the levels are in the middle of the best fits, whatever the guess" (
  chain: [Rise; 3],
  others: List<(Position, Position, Rise)>,
  guess: [i8; 4],
) {
  gaps = List.filled_by(3, at => Gap { from: at, to: at + 1, rise: chain[at] })
    + others.map(((from, to, rise)) => Gap { from, to, rise })
  expect levels_for(gaps, guess.map(level => Int(level))) == middle_of_best_fits(gaps)
}
