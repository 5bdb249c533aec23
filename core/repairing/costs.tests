import ../../tests/helpers/samples { sample_grid }

test "losing costs the cheapest cell that isn't locked" {
  grid = sample_grid("zip town", ["1*2 Ayr*7", "1! Ayr*7", "1*9 Ayr!", "1! Ayr!"], "zip > town")
  expect grid.groups[0].members.map(row => cost_of_losing(grid, grid.groups[0], row))
    == [some(2), some(7), some(9), none]
}

fn hidden_cost(rows: [Text], next: Str) -> Int? {
  grid = sample_grid("zip town street route", rows, "zip > town, {next}")
  cost_of_hidden(grid, grid.groups[0])
}

test "a hidden contradiction costs what the cheaper side would pay to agree or to leave" {
  expect hidden_cost(["1*9 Ayr x a*9", "1*9 Ayr x a*9"], "town > route") == 0
  expect hidden_cost(["1*9 Ayr x a*9", "1*9 Ayr x b*4", "1*3 Ayr x b*9"], "town > route") == 7
  expect hidden_cost(["1! Ayr x a!", "1*9 Ayr x b*9"], "town > route") == 9
  expect hidden_cost(["1! Ayr x a!", "1! Ayr x b!"], "town > route") is none
}

test "nothing is hidden by a row that would leave, or that the next dependency wouldn't compare" {
  other = each("1 Ayr*5 x b*9", "1*9 Ayr y b*9", "1*9 Ayr ? b*9", "1*9 Ayr x ?")
  expect hidden_cost(["1*9 Ayr x*9 a*9", other], "town street > route") == 0
  expect hidden_cost(["1*9 Ayr x*9 a*9", "1*9 Ayr x*2 b*9"], "town street > route") == 2
}
