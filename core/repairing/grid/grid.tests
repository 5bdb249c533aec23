import ../../../tests/helpers/samples { chain, sample_grid }

test "a value is numbered by its first row" {
  grid = sample_grid("a b", ["x y", "y ?", "x y"], "a > b")
  expect grid.row(0) == [some(0), some(0)]
  expect grid.row(1) == [some(1), none]
  expect grid.row(2) == grid.row(0)
}

test "a group has the rows with its key that know the value" {
  grid = sample_grid("zip town", ["1 Ayr", "2 Ely", "1! Rye!", "1 ?", "? Ayr"], "zip > town")
  expect grid.groups
    == [Group { rule: 0, members: [0, 2], locked_members: [2] }, Group { rule: 0, members: [1] }]
  expect grid.group_of(2, 0) == 0 and grid.group_of(3, 0) is none
  expect grid.group_with_key(0, [1]) == 1
}

test "a violation is connected to rows through any chain of groups" {
  rows: List<Text> = ["1 Ayr N", "1 Rye S", "2 Rye S", "2 Rye S", "3 Ely S", "3 Ely S"]
  grid = sample_grid("zip town county", rows, chain)

  // The groups are those of the three zips, and then of Ayr, Rye and Ely.
  expect grid.connected_groups() == [true, true, false, true, true, false]
}

test "rules that share no column are in different families, and a violation stays in its own" {
  grid = sample_grid("a b c d e", ["1 1 1 1 1", "1 2 1 1 1"], "a > b, c > d, e > b, a c > c")
  expect grid.families == [[0, 2], [1]]
  expect grid.connected_groups() == [true, false, true]
}
