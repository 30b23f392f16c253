import ./chains { Solver }
import ./state { Minutes }

// Each word is a tester, and each of its letters a puzzle that they've solved.
fn joined_among(testers: Str, yardstick_id: Str) -> List<Text> {
  solvers = testers.words().map(id => Solver {
    id,
    times: Map.of(id.char_list(), letter => ("{letter}", Minutes.units(100))),
  })

  groups = chains.find_groups(solvers)
  (group, at) = chains.find_tester(groups, yardstick_id) else panic("no such tester")
  joined_to(group, at).keys().sorted()
}

// Drawn desks hardly ever need this. The chains from "chi" are i-e, c-g and h-c-b-j.
test "a solve that two chains have dropped is free for the third" {
  expect joined_among("ie chi ejg df ceh cb bj cgk", "ejg") == ["ceh", "chi", "ejg"]
}
