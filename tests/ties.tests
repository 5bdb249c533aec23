// Checks that a guess between equally good evidence is never passed off as a finding.

import random
import rowmend { Change, Dependency, Table, Trust }
import ./helpers/cases { Case }
import ./helpers/model { cell_at, clashes, column_of }

// The trust of the rows that agree with this one under a dependency, and how many rows have each.
fn side_of(input: Table, dependency: Dependency, row: Size) -> Map<List<Trust>, Int> {
  names = dependency.from + [dependency.to]
  var side = Map<List<Trust>, Int>()
  for other in 0..input.rows.size {
    if names.all(name => cell_at(input, other, name).value == cell_at(input, row, name).value) {
      side.increment(names.map(name => cell_at(input, other, name).trust))
    }
  }

  side
}

// Whether the old value gave way to a side that had just as many rows, with just the same trust.
fn lost_to_its_equal(case: Case, repaired: Table, change: Change) -> Bool {
  var undone = copy repaired
  undone.rows[change.row][column_of(undone, change.column)].value = change.before
  clashes(undone, case.dependencies).any(clash => {
    is_as_given = (clash.dependency.from + [clash.dependency.to]).all(name => {
      [clash.a, clash.b].all(row => cell_at(undone, row, name) == cell_at(case.input, row, name))
    })

    is_as_given
      and side_of(case.input, clash.dependency, clash.a)
        == side_of(case.input, clash.dependency, clash.b)
  })
}

// Gives a random table a twin of its first row, with the same trust and some values of its own.
fn case_with_twins(seed: u64) -> Case {
  var case = model.random_case(seed, max_rows: 6, max_columns: 4), rng = random.new(~seed)
  var twin = copy case.input.rows[0]
  for edit cell in twin {
    if rng.below(2) == 0 { cell.value = "twin" }
  }

  case.input.rows.push(twin)
  case
}

test "every change that lost to equal evidence is flagged as a tie" {
  set_time_limit(120s)
  var ties = 0, unflagged = List<Int>()
  for seed in 0..2_000 {
    case = case_with_twins(u64(seed))
    if not model.locked_clashes(case.input, case.dependencies).is_empty() { continue }
    (found, _) = rowmend.repair_around_conflicts(case.input, case.dependencies)
    for change in found.changes {
      if not lost_to_its_equal(case, found.repaired, change) { continue }
      ties += 1
      if not change.is_tie { unflagged.push(seed) }
    }
  }

  expect ties > 500
  expect unflagged == []
}
