fn towns() -> Table { Table.from_text(["zip", "town"], [["1", "Ayr"], ["2", ""]]) }

test "text is unknown only if the caller names a mark for it" {
  expect towns().rows[1][1].value == ""
  marked = Table.from_text(["zip", "town"], [["2", ""]], unknown: "")
  expect marked.rows == [[Cell { value: "2" }, Cell { value: none }]]
}

test "trust can be set by column and by row" {
  var input = towns()
  input.trust_column("town", :weight(5))
  input.trust_row(1, :locked)
  expect input.rows[0].map(cell => cell.trust) == [:weight(1), :weight(5)]
  expect input.rows[1].map(cell => cell.trust) == [:locked, :locked]
  expect input.trust_column("Town", :locked) fails :no_such_column("Town")
}

test "names become positions" {
  rules = rules_for(towns(), [Dependency { from: ["town"], to: "zip" }])
  expect rules[0].from == [1] and rules[0].to == 0
}

test "a dependency has to name real columns" {
  expect rules_for(towns(), [Dependency { from: ["x"], to: "zip" }]) fails :no_such_column("x")
  expect rules_for(towns(), [Dependency { from: ["zip"], to: "y" }]) fails :no_such_column("y")
}

test "a table has to have distinct names and full rows" {
  expect rules_for(Table.from_text(["a", "a"], []), []) fails :duplicate_column("a")
  var ragged = Table.from_text(["a", "b"], [["1", "2"], ["1"]])
  expect rules_for(ragged, []) fails :wrong_width(1, 1, 2)
  expect ragged.trust_column("b", :locked) fails :wrong_width(1, 1, 2)
}

expect "{InvalidInput.wrong_width(1, 1, 2)}" == "row 1 has 1 cell, and should have 2"
expect "{Dependency { from: ["town", "street"], to: "zip" }}" == "town, street -> zip"
