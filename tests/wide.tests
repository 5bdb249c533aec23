// Checks that a row with many wrong cells is repaired as well as a row with one.

import rowmend { Dependency, Repair, Table }
import ../core/samples { declare, sample }

// Pairs of columns, each under its own code -> name. The last row has every name in capitals.
fn parts(pairs: Size, code: Str) -> (Table, List<Dependency>) {
  header = List.filled_by(pairs, at => "code{at} name{at}").join(" ")
  rows = List.filled(20, "{code} bolt ".repeat(pairs)) + ["{code} BOLT ".repeat(pairs)]
  (sample(header, rows), declare(List.filled_by(pairs, at => "code{at} > name{at}").join(", ")))
}

fn expect_corrected_names(found: Repair, pairs: Size) {
  expect found.changes.map(change => "{change.row} {change.column} {change.after else "?"}")
    == List.filled_by(pairs, at => "20 name{at} bolt")
  expect found.cost() == pairs
}

test "a wide row has its names corrected, and keeps its codes" {
  (pairs, code) = each((6, "1"), (7, "1"), (8, "1"), (40, "1"), (10, "1*2"))
  (input, dependencies) = parts(pairs, code)
  expect_corrected_names(rowmend.repair(input, dependencies), pairs)
}

test "a wide row keeps its codes if its dependencies share a column, too" {
  (pairs, code) = each((7, "1"), (8, "1"), (40, "1"), (10, "1*2"))
  (plain, dependencies) = parts(pairs, code)
  var input = copy plain
  input.columns.push("maker")
  for edit cells in input.rows { cells.push(rowmend.Cell { value: "Acme", trust: :locked }) }
  by_maker = dependencies.map(each => Dependency { from: each.from + ["maker"], to: each.to })
  expect_corrected_names(rowmend.repair(input, by_maker), pairs)
}
