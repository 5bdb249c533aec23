fn towns() -> Table { Table.from_text(["zip", "town"], [["1", "Ayr"], ["2", ""]]) }

test "text is unknown only if the caller names a mark for it" {
  expect towns().rows[1][1].value == ""
  marked = Table.from_text(["zip", "town"], [["2", ""]], unknown: "")
  expect marked.rows == [[Cell { value: "2" }, Cell { value: none }]]
}

test "trust can be set by column and by row" {
  var input = towns()
  input.trust_column("town", :weight(5))
  input.trust_row(1, :locked)
  expect input.rows[0].map(cell => cell.trust) == [:weight(1), :weight(5)]
  expect input.rows[1].map(cell => cell.trust) == [:locked, :locked]
  expect input.trust_column("Town", :locked) fails :no_such_column("Town")
}

expect "{InvalidInput.wrong_width(1, 1, 2)}" == "row 1 has 1 cell, and should have 2"
expect "{Dependency { from: ["town", "street"], to: "zip" }}" == "town, street -> zip"
