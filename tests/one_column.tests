// Checks that trusted cells are spared where correcting one column would mend the table.

import rowmend { Table }
import ../core/samples { declare, sample }

const triangle = "zip > town, town > county, zip > county"

fn copies(count: Size, row: Str) -> List<Text> { List.filled(count, "{row}") }

// Every column but the county has this weight.
fn weighted(header: Str, rows: [Text], weight: u32 = 100) -> Table {
  var input = sample(header, rows)
  for name in header.words().filter(each => each != "county") {
    input.trust_column(name, :weight(weight))
  }

  input
}

// Returns the cost of a repair whose only changes have to make each S into N.
fn cost_of_correcting(input: Table, dependencies: Str) -> Int {
  found = rowmend.repair(input, declare(dependencies))
  expect found.changes.count(change => change.before != "S" or change.after != "N") == 0
  expect found.changes.size == input.rows.count(cells => cells[2].value == "S")
  found.cost()
}

test "a busy zip has its counties corrected" {
  rows = copies(120, "1 Ayr S") + copies(each(80, 81), "1 Ayr N") + copies(300, "2 Ayr N")
  expect cost_of_correcting(weighted("zip town county", rows, each(100, 1)), triangle) == 120
}

test "a zip of thousands of rows has its counties corrected" {
  rows = copies(5_000, "1 Ayr S") + copies(7_500, "2 Ayr N")
  expect cost_of_correcting(weighted("zip town county", rows, each(100, 1)), triangle) == 5_000
}

fn tied_zips(zips: Size) -> List<Text> {
  List.filled_by(2 * zips, row => "{1 + row / 2} Ayr {if row % 2 == 0 { "S" } else { "N" }}")
    + copies(2 * zips + 1, "99 Ayr N")
}

test "tied zips take their town's county, in any order of the dependencies" {
  zips = each(3, 20)
  (a, b, c) = ("zip > town", "town > county", "zip > county")
  order = each([a, b, c], [a, c, b], [b, a, c], [b, c, a], [c, a, b], [c, b, a])
  expect cost_of_correcting(weighted("zip town county", tied_zips(zips)), order.join(", ")) == zips
}

test "one row doesn't overwrite two" {
  input = weighted("zip town county street", ["1 Ayr S Elm", "2 Ayr N Oak", "2 Ayr N Ash"])
  expect cost_of_correcting(input, "{triangle}, street > county") == 1
}
