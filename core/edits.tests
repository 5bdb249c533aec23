import ./samples { sample }

test "edits read from the input, and not from each other" {
  edits = [
    Edit { row: 0, column: 0, source: 1 },
    Edit { row: 1, column: 0, source: 0 },
    Edit { row: 1, column: 1, source: none },
  ]

  expect apply(sample("a b", ["x*3 p!", "y q"]), edits) == sample("a b", ["y*3 p!", "x ?"])
}
