// Tables that are read from text with several marks for unknown, and written as text again.

import random
import rowmend { Cell, Table }
import ./helpers/cases { Case }
import ./helpers/model { column_of, random_case }
import ./helpers/samples { brief_changes, chain, declare, sample }

const columns: List<Text> = ["zip", "town", "county"]
const usual_marks: List<Text> = ["", "N/A", "-"]

// Cells are separated by spaces, and "_" stands for empty text.
fn texts(lines: [Text]) -> List<List<Text>> {
  lines.map(line => line.words().map(word => if word == "_" { "" } else { "{word}" }))
}

fn read_towns(rows: [List<Text>], marks: [Text] = usual_marks) -> Table {
  Table.from_text(columns, rows, marks: marks)
}

test "a mark doesn't win a vote, and is filled" {
  rows = texts(["1 N/A N", "1 N/A N", "1 Ayr N"])
  found = rowmend.repair(read_towns(rows), declare(chain))
  expect found.changes == []
  filling = rowmend.fill_unknowns(found.repaired, declare(chain))
  expect filling.fills.map(fill => "{fill}") == [
    `row 0, town: unknown -> "Ayr", since zip "1" has town "Ayr" in row 2`,
    `row 1, town: unknown -> "Ayr", since zip "1" has town "Ayr" in row 2`,
  ]

  expect filling.filled.to_text(rows, usual_marks) == texts(List<Text>.filled(3, "1 Ayr N"))
}

test "a mark doesn't group rows, in whatever order the marks are named" {
  marks = each(usual_marks, ["-", "-", "N/A", ""])
  input = read_towns(texts(["- Ayr N", "- Ayr N", "- Rye S"]), marks)
  expect rowmend.find_violations(input, declare(chain)) == []
  expect rowmend.fill_unknowns(input, declare(chain)).gaps.map(gap => "{gap}")
    == List.filled_by(3, row => "row {row}, zip: still unknown, since nothing offers a value")
}

test "a locked mark conflicts with nothing" {
  var input = read_towns(texts(["1 Ayr N", "1 N/A N"]))
  input.trust_column("zip", :locked)
  input.trust_column("town", :locked)
  expect rowmend.repair(input, declare(chain)).changes == []
}

test "only a cell's whole text is a mark, and case and spaces count" {
  town = each("n/a", "N/A ", "Ayr-on-Sea")
  input = read_towns([["1", town, "N"], ["1", "Ayr", "N"], ["1", "Ayr", "N"]])
  found = rowmend.repair(input, declare(chain))
  expect found.changes.map(change => "{change}")
    == ["row 0, town: \"{town}\" -> \"Ayr\", since zip \"1\" has town \"Ayr\" in row 1 and 1 other"]
  expect found.cost() == 1
}

test "with no marks, empty text is a value" {
  rows = texts(["1 _ N", "1 _ N", "1 Ayr N"])
  input = each(Table.from_text(columns, rows), read_towns(rows, marks: []))
  expect rowmend.repair(input, declare(chain)).changes.map(change => "{change}")
    == [`row 2, town: "Ayr" -> "", since zip "1" has town "" in row 0 and 1 other`]
}

test "a column's name is never a mark" {
  input = Table.from_text(["-", "N/A"], texts(["1 Ayr", "1 N/A"]), marks: usual_marks)
  expect input == sample("- N/A", ["1 Ayr", "1 ?"])
}

test "one mark and several may be named together" {
  expect Table.from_text(columns, texts(["NULL - x"]), unknown: "NULL", marks: ["-"]).rows
    == [[Cell { value: none }, Cell { value: none }, Cell { value: "x" }]]
}

test "a cell that a repair blanked is written with the chosen mark, or as empty text" {
  rows = texts(["1 Ayr N", "1 Ayr N", "1 Rye S"])
  var input = read_towns(rows)
  input.rows[2][1].trust = :weight(5)
  input.rows[2][2].trust = :weight(5)
  repaired = rowmend.repair(input, declare(chain)).repaired
  expect repaired.to_text(rows, usual_marks) == texts(["1 Ayr N", "1 Ayr N", "_ Rye S"])
  expect repaired.to_text(rows, usual_marks, blanked: "NULL")
    == texts(["1 Ayr N", "1 Ayr N", "NULL Rye S"])
}

test "corrections and fills are written" {
  rows = texts(["1 Ayr N", "1 Ayr N", "1 Ayrr N", "1 - _"])
  found = rowmend.repair(read_towns(rows), declare(chain))
  expect brief_changes(found) == ["2 town Ayr"] and found.changes[0].before == "Ayrr"
  filling = rowmend.fill_unknowns(found.repaired, declare(chain))
  expect filling.fills.map(fill => (fill.round, fill.row, fill.column))
    == [(1, 3, "town"), (2, 3, "county")]
  expect filling.filled.to_text(rows, usual_marks) == texts(List<Text>.filled(4, "1 Ayr N"))
}

test "a blank that is still unknown keeps its own mark, locked or not" {
  rows = texts(["1 Ayr N", "1 Ayr N", "1 Rye S", "1 N/A -", "_ - N/A"])
  var input = read_towns(rows)
  input.trust_row(3, :locked)
  repaired = rowmend.repair(input, declare(chain)).repaired
  output = each(repaired, rowmend.fill_unknowns(repaired, declare(chain)).filled)
  expect output.to_text(rows, usual_marks, blanked: "NULL")
    == texts(["1 Ayr N", "1 Ayr N", "NULL Rye S", "1 N/A -", "_ - N/A"])
}

test "a table that was read with one mark keeps it too" {
  rows = texts(["1 NULL _"])
  expect Table.from_text(columns, rows, unknown: "NULL").to_text(rows, ["NULL"]) == rows
}

test "known values are written exactly as they stand" {
  rows: List<List<Text>> = [[" 1 ", "a,\"b\"\n", "Åre"], ["n/a", "NULL", "--"]]
  expect read_towns(rows).to_text(rows, usual_marks, blanked: "NULL") == rows
}

test "a table with no rows gives no rows of text" {
  expect rowmend.repair(read_towns([]), declare(chain)).repaired.to_text([], usual_marks) == []
}

// Writes a table out as an export might, with any of the marks for each blank.
fn exported(input: Table, seed: u64) -> List<List<Text>> {
  var rng = random.new(seed)
  input.rows.map(cells => cells.map(cell => {
    cell.value else usual_marks[rng.below(usual_marks.size)]
  }))
}

test "a table is read the same however its blanks are spelled" {
  for seed in 0..500 {
    wanted = random_case(u64(seed), 12, 5).input
    var input = Table.from_text(wanted.columns, exported(wanted, u64(seed)), marks: usual_marks)
    for row, cells in wanted.rows {
      for column, cell in cells { input.rows[row][column].trust = cell.trust }
    }

    expect input == wanted
  }
}

test "the saved text differs from the export by just the listed changes and fills" {
  var blanked = 0, kept = 0
  for seed in 0..500 {
    Case { input, dependencies } = random_case(u64(seed), 12, 5)
    rows = exported(input, u64(seed))
    (found, _) = rowmend.repair_around_conflicts(input, dependencies)
    filling = rowmend.fill_unknowns(found.repaired, dependencies)

    var wanted = copy rows
    for change in found.changes {
      wanted[change.row][column_of(input, change.column)] = change.after else "NULL"
    }

    expect found.repaired.to_text(rows, usual_marks, blanked: "NULL") == wanted
    for fill in filling.fills { wanted[fill.row][column_of(input, fill.column)] = fill.value }
    expect filling.filled.to_text(rows, usual_marks, blanked: "NULL") == wanted
    blanked += wanted.count(row => row.has("NULL"))
    kept += wanted.count(row => row.has("N/A"))
  }

  expect blanked > 100 and kept > 100
}
