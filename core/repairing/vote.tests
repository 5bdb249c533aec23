import ../../tests/helpers/samples { sample_grid }

// A value in these verdicts is the number of the first row that has it.
fn first_verdict(rows: [Text]) -> Verdict {
  verdicts_for(sample_grid("zip town", rows, "zip > town"))[0]
}

// The value that won outright, in a vote that can be appealed.
fn clear_winner(rows: [Text]) -> Value? {
  verdict = first_verdict(rows)
  value = try verdict.value
  expect not verdict.is_final
  for other in 0..rows.size { expect not verdict.is_tie_between(value, other) }
  value
}

test "the value that is dearest to overrule wins" {
  expect clear_winner(["1 Ayr", "1 Rye", "1 Rye"]) == 1
  expect first_verdict(["1*3 Ayr*3", "1 Rye", "1 Rye"]).value == 0
}

test "a row that can leave the group cheaply has a small vote" {
  expect first_verdict(["1 Ayr*9", "1 Rye", "1 Rye"]).value == 1
}

test "equal votes go to the more trusted value" {
  expect clear_winner(["1 Ayr", "1 Rye*2"]) == 1
  expect clear_winner(["1 Ayr*2", "1 Rye!"]) == 1
}

test "a tie goes to the earliest row, and is remembered" {
  verdict = first_verdict(["1 Ayr", "1 Rye", "1 Ely", "1 Ely", "1 Rye"])
  expect verdict.value == 1 and not verdict.is_final
  expect verdict.is_tie_between(1, 2)
  expect not verdict.is_tie_between(1, each(0, 1, 3))
}

test "a locked row settles its group for good" {
  expect first_verdict(["1*9 Ayr*9", "1! Rye!"]) == Verdict { value: 1, is_final: true }
}

test "locked rows that disagree leave their group with no value" {
  expect first_verdict(["1! Ayr!", "1! Rye!", "1 Rye"]) == Verdict { value: none, is_final: true }
}

test "a group that is far from any violation is final" {
  expect first_verdict(["1 Ayr", "2 Rye", "2 Ely"]) == Verdict { value: 0, is_final: true }
}
