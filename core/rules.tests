import ../tests/helpers/samples { declare, sample }

fn towns() -> Table { sample("zip town", ["1 Ayr"]) }

test "names become positions" {
  rules = rules_for(towns(), declare("town > zip"))
  expect rules[0].from == [1] and rules[0].to == 0
}

test "a dependency has to name real columns" {
  expect rules_for(towns(), declare("x > zip")) fails :no_such_column("x")
  expect rules_for(towns(), declare("zip > y")) fails :no_such_column("y")
}

test "a table has to have distinct names and full rows" {
  expect rules_for(Table.from_text(["a", "a"], []), []) fails :duplicate_column("a")
  var ragged = Table.from_text(["a", "b"], [["1", "2"], ["1"]])
  expect rules_for(ragged, []) fails :wrong_width(1, 1, 2)
  expect ragged.trust_column("b", :locked) fails :wrong_width(1, 1, 2)
}
