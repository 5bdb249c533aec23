import ../tests/helpers/samples { declare, sample }
import ./rules { rules_for }

fn found(input: Table, dependencies: Str, scope: Scope = :all_rows) -> List<Text> {
  find(input, rules_for(input, declare(dependencies)), scope).map(each => "{each}")
}

test "a violation lists the rows on each side" {
  input = sample("zip town", ["1 Ayr", "2 Ely", "1 Rye", "1 Ayr"])
  expect found(input, "zip > town") == [`zip "1" has town "Ayr" in rows 0, 3 but "Rye" in row 2`]
  expect found(input, "town > zip") == []
}

test "unknown cells neither agree nor disagree" {
  expect found(sample("zip town", ["? Ayr", "? Rye", "1 ?", "1 Ely"]), "zip > town") == []
}

test "rows are compared only if the whole key agrees" {
  input = sample("a b c", ["1 23 x", "12 3 y", "1 4 z", "1 4 w"])
  expect found(input, "a b > c") == [`a "1" with b "4" has c "z" in row 2 but "w" in row 3`]
}

test "a dependency on no columns asks for one value in the whole column" {
  expect found(sample("a", ["x", "y"]), "> a") == [`the table has a "x" in row 0 but "y" in row 1`]
}

test "locked rows are those whose key and value are both locked" {
  input = sample("zip town", ["1! Ayr!", "1 Ely!", "1! Ely", "1! Rye!"])
  expect found(input, "zip > town", :locked_rows)
    == [`zip "1" has town "Ayr" in row 0 but "Rye" in row 3`]
}
