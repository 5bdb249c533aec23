import ../../tests/helpers/samples { declare, sample }
import ../rules { rules_for }
import ./grid/grid { Grid }

test "edits read from the input, and not from each other" {
  // Row 1 takes "x", which is numbered by row 0, after row 0 has lost it.
  input = sample("a b", ["1! x*3", "2! y", "1! y!", "2! x!"])
  grid = Grid.new(input, rules_for(input, declare("a > b")))
  freed = [Place { row: 0, column: 1 }, Place { row: 1, column: 1 }]
  expect apply(input, Board.new(grid, freed), freed)
    == sample("a b", ["1! y*3", "2! x", "1! y!", "2! x!"])
}
