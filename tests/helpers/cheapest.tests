// Finds the least that a repair could cost under the rules in NOTES.md, by trying sets of cells.
// Nothing here calls the package's code.

import rowmend { Repair }
import ./cases { Case }
import ./model { column_of }

data Spot { row: Size, column: Size }

// Whether some values in the freed cells would make the table obey every dependency. Each starts as
// a placeholder of its own, and then takes whatever a dependency forces on it.
fn can_be_filled(case: Case, freed: [Spot]) -> Bool {
  var filled = copy case.input
  for spot in freed { filled.rows[spot.row][spot.column].value = "?{spot.row}" }
  while model.clashes(filled, case.dependencies).keys().first() is some(clash) {
    column = column_of(filled, clash.dependency.to)
    pair =
      [clash.a, clash.b].map(row => "{filled.rows[row][column].value else panic("it's known")}")
    at = pair.find_where(text => text.starts_with("?")) else return false
    for edit cells in filled.rows {
      if cells[column].value == pair[at] { cells[column].value = pair[1 - at] }
    }
  }

  true
}

// Whether no values could ever be filled in for the cells that a repair made unknown.
pub fn hides_contradiction(found: Repair, case: Case) -> Bool {
  blanked = found.changes
    .filter(change => change.after is none)
    .map(change => Spot { row: change.row, column: column_of(case.input, change.column) })
  not can_be_filled(Case { input: found.repaired, dependencies: case.dependencies }, blanked)
}

// Tries each of a set of cells that can't all be kept, unless it costs `limit` or more.
fn least_after(case: Case, weights: Map<Spot, Int>, freed: [Spot], limit: Int) -> Int {
  if can_be_filled(case, freed) { return 0 }

  var least = limit, useless = copy freed
  for spot, weight in weights {
    if weight >= least or freed.has(spot) { continue }
    useless.push(spot)
    if not can_be_filled(case, useless) { continue }
    _ = useless.pop()
    least = min(least, weight + least_after(case, weights, freed + [spot], least - weight))
  }

  least
}

// Returns the least cost of a repair that hides no contradiction behind an unknown and changes only
// connected rows, or `limit` if none is cheaper than that.
pub fn cost_of(case: Case, limit: Int) -> Int {
  var weights = Map<Spot, Int>()
  for row in model.connected_rows(case.input, case.dependencies) {
    for column, cell in case.input.rows[row] {
      :weight(weight) = cell.trust else continue
      if cell.value is not none { weights[Spot { row, column }] = weight }
    }
  }

  least_after(case, weights, [], limit)
}
