import ../../samples { sample_grid }

test "a value is numbered by its first row" {
  grid = sample_grid("a b", ["x y", "y ?", "x y"], "a > b")
  expect grid.row(0) == [some(0), some(0)]
  expect grid.row(1) == [some(1), none]
  expect grid.row(2) == grid.row(0)
}

test "a group has the rows with its key that know the value" {
  grid = sample_grid("zip town", ["1 Ayr", "2 Ely", "1! Rye!", "1 ?", "? Ayr"], "zip > town")
  expect grid.groups
    == [Group { rule: 0, members: [0, 2], locked_members: [2] }, Group { rule: 0, members: [1] }]
  expect grid.group_of(2, 0) == 0 and grid.group_of(3, 0) is none
  expect grid.group_with_key(0, [1]) == 1
}

test "losing costs the cheapest cell that isn't locked" {
  grid = sample_grid("zip town", ["1*2 Ayr*7", "1! Ayr*7", "1*9 Ayr!", "1! Ayr!"], "zip > town")
  expect grid.groups[0].members.map(row => grid.cost_of_losing(grid.groups[0], row))
    == [some(2), some(7), some(9), none]
}

test "a violation is connected to rows through any chain of groups" {
  rows: List<Text> = ["1 Ayr N", "1 Rye S", "2 Rye S", "2 Rye S", "3 Ely S", "3 Ely S"]
  grid = sample_grid("zip town county", rows, "zip > town, town > county")

  // The groups are those of the three zips, and then of Ayr, Rye and Ely.
  expect grid.connected_groups() == [true, true, false, true, true, false]
}

test "rules that share no column are in different families, and a violation stays in its own" {
  grid = sample_grid("a b c d e", ["1 1 1 1 1", "1 2 1 1 1"], "a > b, c > d, e > b, a c > c")
  expect grid.families == [[0, 2], [1]]
  expect grid.connected_groups() == [true, false, true]
}

fn hidden_cost(rows: [Text], next: Str) -> Int? {
  grid = sample_grid("zip town street route", rows, "zip > town, {next}")
  grid.cost_of_hidden(grid.groups[0])
}

test "a hidden contradiction costs what the cheaper side would pay to agree or to leave" {
  expect hidden_cost(["1*9 Ayr x a*9", "1*9 Ayr x a*9"], "town > route") == 0
  expect hidden_cost(["1*9 Ayr x a*9", "1*9 Ayr x b*4", "1*3 Ayr x b*9"], "town > route") == 7
  expect hidden_cost(["1! Ayr x a!", "1*9 Ayr x b*9"], "town > route") == 9
  expect hidden_cost(["1! Ayr x a!", "1! Ayr x b!"], "town > route") is none
}

test "nothing is hidden by a row that would leave, or that the next dependency wouldn't compare" {
  other = each("1 Ayr*5 x b*9", "1*9 Ayr y b*9", "1*9 Ayr ? b*9", "1*9 Ayr x ?")
  expect hidden_cost(["1*9 Ayr x*9 a*9", other], "town street > route") == 0
  expect hidden_cost(["1*9 Ayr x*9 a*9", "1*9 Ayr x*2 b*9"], "town street > route") == 2
}
