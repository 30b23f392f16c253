// Which grades count as the same. A score is a sum of rounded logarithms, so two grades that are
// exactly equal can come out a few billionths apart.
import ./grading { Score }

// Scores this far apart never tie. It's one part in two million.
const limit = 500

// Takes each score to the lowest that it ties with.
pub fn lowest_of_each(scores: [Score]) -> Map<Score, Score> {
  claim every score in scores {
    result.get(score) is some(lowest) and lowest <= score < lowest + 500
  }

  claim keeps_order(result)

  sorted = scores.sorted()
  var lowest = Map<Score, Score>(), start = 0, end = 0
  for at, score in sorted {
    invariant 0 <= start <= at <= end <= sorted.size
    invariant every tied in start..end { sorted[tied] < sorted[start] + limit }
    invariant every done in 0..at { lowest.has(sorted[done]) }
    invariant every own, first in lowest {
      start < at
        and own <= sorted[at - 1]
        and first <= sorted[start]
        and first <= own < first + limit
    }

    if at == end {
      start = at
      end += size_of_first_tie(sorted[at..])
    }

    lowest[score] = sorted[start]
  }

  lowest
}

// A tie ends at the widest gap in its reach. Any fixed boundary would part some equal grades.
fn size_of_first_tie(sorted: [Score]) -> Size {
  require not sorted.is_empty()
  claim 0 < result <= sorted.size and every at in 0..result { sorted[at] < sorted[0] + limit }

  in_reach = sorted.find_where(score => score - sorted[0] >= limit) else return sorted.size
  gaps = List.filled_by(in_reach, at => sorted[at + 1] - sorted[at])
  1 + (gaps.find_max_by(gap => gap) else panic("the first score is in reach"))
}

// ## Terms for the claims

pub spec fn keeps_order(lowest: Map<Score, Score>) -> Bool {
  every a, of_a in lowest {
    every b, of_b in lowest {
      if a <= b { of_a <= of_b }
    }
  }
}
