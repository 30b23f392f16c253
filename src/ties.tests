test "two scores that are a few billionths apart tie, wherever the limit falls" {
  for gap in 0..1_200 {
    lowest = lowest_of_each([gap + 3, 0, gap])
    expect lowest.get(gap) == lowest.get(gap + 3)
  }
}

test "a long run of close scores is parted only between its pairs" {
  step = each(10, 100, 499)
  lowest = lowest_of_each(List.filled_by(400, at => at / 2 * step + at % 2))
  for pair in 0..200 {
    expect lowest.get(pair * step) == lowest.get(pair * step + 1)
  }

  expect lowest.all((score, first) => 0 <= score - first < 500)
}
