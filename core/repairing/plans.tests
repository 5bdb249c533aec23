import ../../tests/helpers/samples { chain, sample_grid }

// Plans a row that comes after six others, which agree on two towns.
fn plan_for(row: Str, dependencies: Str, max_tries: Size = 100) -> Plan {
  others = List<Text>.filled(3, "1*9 Ayr*9 N*9") + List<Text>.filled(3, "2*9 Rye*9 S*9")
  grid = sample_grid("zip town county", others + [row], dependencies)
  plan_row(grid, grid.families[0], vote.verdicts_for(grid), others.size, max_tries)
}

test "a row that follows the verdicts gives up nothing" {
  expect plan_for("1 Ayr N", chain) == Plan {}
}

test "at the same cost, a row is corrected and not moved" {
  plan = plan_for("1 Rye N", chain)
  expect plan.freed == [1] and plan.score == Score { cost: 1, changes: 1 } and plan.tied == []
}

test "a row leaves its group if that is cheaper" {
  plan = plan_for("1*2 Ely*3 N", chain)
  expect plan.freed == [0] and plan.score == Score { cost: 2, unknowns: 1, changes: 1 }
}

test "a plan pays for what its changes upset" {
  expect plan_for("1*3 Rye*2 S*2", chain).freed == [0]
  expect plan_for("1*5 Rye*2 S*2", chain).freed == [1, 2]
}

test "one move can settle several dependencies" {
  expect plan_for("1*3 Rye*2 S*2", "zip > town, zip > county").freed == [0]
}

test "locked cells are kept, even if the cell between them can have no value" {
  expect plan_for("1! Rye S!", chain).freed == [1]
}

test "a row alone in its group doesn't vouch for itself" {
  expect plan_for("7*5 Ayr S*5", chain).freed == [1]
}

test "two equally good plans are a tie" {
  plan = plan_for("1 Rye N", "zip > town, town > zip")
  expect plan.freed == [0] and plan.tied == [0]
}

test "a search that runs out of tries still finds a plan" {
  expect plan_for("1*3 Rye*2 S*2", chain, max_tries: 0).freed == [1, 2]
}

test "a search that runs out of tries does no worse than correcting the row" {
  expect plan_for("1*2 Ayr*2 S*3", "zip > county, town > county", each(0..6)).freed == [2]
}

test "a plan remembers the groups that stood in its way" {
  plan = plan_for("1*5 Rye*2 S*2", chain)
  expect plan.visited == [2]
  expect plan.objections == [Objection { group: 0, wanted: 3 }, Objection { group: 2, wanted: 3 }]
}
