// Tables that are read from text with several marks for unknown.

import random
import rowmend { Cell, Dependency, Table }
import ../core/samples { declare, sample }
import ./model { random_case }

const columns: List<Text> = ["zip", "town", "county"]
const usual_marks: List<Text> = ["", "N/A", "-"]

fn chain() -> List<Dependency> { declare("zip > town, town > county") }

// Cells are separated by spaces, and "_" stands for empty text.
fn texts(lines: [Text]) -> List<List<Text>> {
  lines.map(line => line.words().map(word => if word == "_" { "" } else { "{word}" }))
}

fn read_towns(rows: [List<Text>], marks: [Text] = usual_marks) -> Table {
  Table.from_text(columns, rows, marks: marks)
}

test "a mark doesn't win a vote, and is filled" {
  found = rowmend.repair(read_towns(texts(["1 N/A N", "1 N/A N", "1 Ayr N"])), chain())
  expect found.changes == []
  filling = rowmend.fill_unknowns(found.repaired, chain())
  expect filling.fills.map(fill => "{fill}") == [
    `row 0, town: unknown -> "Ayr", since zip "1" has town "Ayr" in row 2`,
    `row 1, town: unknown -> "Ayr", since zip "1" has town "Ayr" in row 2`,
  ]
}

test "a mark doesn't group rows, in whatever order the marks are named" {
  marks = each(usual_marks, ["-", "-", "N/A", ""])
  input = read_towns(texts(["- Ayr N", "- Ayr N", "- Rye S"]), marks)
  expect rowmend.find_violations(input, chain()) == []
  expect rowmend.fill_unknowns(input, chain()).gaps.map(gap => "{gap}")
    == List.filled_by(3, row => "row {row}, zip: still unknown, since nothing offers a value")
}

test "a locked mark conflicts with nothing" {
  var input = read_towns(texts(["1 Ayr N", "1 N/A N"]))
  input.trust_column("zip", :locked)
  input.trust_column("town", :locked)
  expect rowmend.repair(input, chain()).changes == []
}

test "only a cell's whole text is a mark, and case and spaces count" {
  town = each("n/a", "N/A ", "Ayr-on-Sea")
  input = read_towns([["1", town, "N"], ["1", "Ayr", "N"], ["1", "Ayr", "N"]])
  found = rowmend.repair(input, chain())
  expect found.changes.map(change => "{change}")
    == ["row 0, town: \"{town}\" -> \"Ayr\", since zip \"1\" has town \"Ayr\" in row 1 and 1 other"]
  expect found.cost() == 1
}

test "with no marks, empty text is a value" {
  rows = texts(["1 _ N", "1 _ N", "1 Ayr N"])
  input = each(Table.from_text(columns, rows), read_towns(rows, marks: []))
  expect rowmend.repair(input, chain()).changes.map(change => "{change}")
    == [`row 2, town: "Ayr" -> "", since zip "1" has town "" in row 0 and 1 other`]
}

test "a column's name is never a mark" {
  input = Table.from_text(["-", "N/A"], texts(["1 Ayr", "1 N/A"]), marks: usual_marks)
  expect input == sample("- N/A", ["1 Ayr", "1 ?"])
}

test "one mark and several may be named together" {
  expect Table.from_text(columns, texts(["NULL - x"]), unknown: "NULL", marks: ["-"]).rows
    == [[Cell { value: none }, Cell { value: none }, Cell { value: "x" }]]
}

// Writes a table out as an export might, with any of the marks for each blank.
fn exported(input: Table, seed: u64) -> List<List<Text>> {
  var rng = random.new(seed)
  input.rows.map(cells => cells.map(cell => {
    cell.value else usual_marks[rng.below(usual_marks.size)]
  }))
}

test "a table is read the same however its blanks are spelled" {
  for seed in 0..500 {
    wanted = random_case(u64(seed), 12, 5).input
    var input = Table.from_text(wanted.columns, exported(wanted, u64(seed)), marks: usual_marks)
    for row, cells in wanted.rows {
      for column, cell in cells { input.rows[row][column].trust = cell.trust }
    }

    expect input == wanted
  }
}
