import ../../tests/helpers/samples { chain, sample_grid }

fn at(row: Size, column: Size) -> Place { Place { row, column } }

test "freed cells are filled along a chain of dependencies" {
  grid = sample_grid("county town zip", ["S Rye 1", "N Ayr 1", "N Ayr 2"], chain)
  board = Board.new(grid, [at(0, 0), at(0, 1)])
  expect board.row(0) == grid.row(1)
  expect board.grounds_for(at(0, 0))
    == Grounds { rule: 1, key: [1], backing: Backing { value: 1, witness: 1, support: 2 } }
}

test "a cell waits for its key, however long the chain" {
  grid = sample_grid("e d c b a", ["2 2 2 2 1", "1 1 1 1 1"], "a > b, b > c, c > d, d > e")
  board = Board.new(grid, [at(0, 0), at(0, 1), at(0, 2), at(0, 3)])
  expect board.row(0) == grid.row(1)
}

test "a cell waits for a later row to support a value" {
  // Each row supports a value for the one before it, once its own "x" is corrected.
  rows: List<Text> = ["? ? 1 x", "? 1 x 1", "1 x 1 ?", "1 1 ? ?"]
  grid = sample_grid("a b c d", rows, "a > b, b > c, c > d")
  freed = [at(0, 3), at(1, 2), at(2, 1)]
  board = Board.new(grid, freed)
  for place in freed {
    expect board.get(place) == grid.row(place.row + 1)[place.column]
  }
}

test "a cell that nothing determines stays unknown" {
  grid = sample_grid("zip town", ["1 Ayr", "1 Rye", "2 Rye"], "zip > town")
  board = Board.new(grid, [at(1, 0)])
  expect board.get(at(1, 0)) is none
  expect board.grounds_for(at(1, 0))
    == Grounds { rule: 0, key: [0], backing: Backing { value: 0, witness: 0, support: 1 } }
}

test "two rows can't both take a value that would make them disagree" {
  grid = sample_grid("zip town county", ["1 Ayr ?", "1 Rye S", "1 Ely E"], chain)
  board = Board.new(grid, [at(1, 1), at(2, 1)])
  expect board.get(at(1, 1)) == 0 and board.get(at(2, 1)) is none
}

test "the most trusted old value is put back, and can then fill the others" {
  grid = sample_grid("zip town", ["1 Ayr", "1 Rye*2"], "zip > town")
  board = Board.new(grid, [at(0, 1), at(1, 1)])
  expect board.get(at(0, 1)) == 1 and board.get(at(1, 1)) == 1
}

test "no value fits where locked rows disagree" {
  grid = sample_grid("zip town", ["1! Ayr!", "1! Rye!", "1! Ayr"], "zip > town")
  board = Board.new(grid, [at(2, 1)])
  expect board.get(at(2, 1)) is none
  expect board.grounds_for(at(2, 1)).backing == Backing { value: 1, witness: 1, support: 1 }
}
