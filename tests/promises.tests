// Holds repairs of random tables to NOTES.md's rules on what a repair returns.

import rowmend { Change, Dependency, Effort, LockedConflicts, Table, Violation }
import ./helpers/cases { Case }
import ./helpers/model { Clash, cell_at, clashes, column_of }

fn pairs_in(violations: [Violation]) -> Set<Clash> {
  var pairs = Set<Clash>()
  for violation in violations {
    expect violation.sides.size > 1
    for one in violation.sides {
      for other in violation.sides.filter(side => side.value != one.value) {
        for a in one.rows {
          for b in other.rows { pairs.add(Clash { dependency: violation.dependency, a, b }) }
        }
      }
    }
  }

  pairs
}

// The claims say which rows are listed. This adds that nothing is listed twice, and the order.
fn check_order(input: Table, dependencies: [Dependency]) {
  var expected = List<Violation>()
  for dependency in dependencies {
    violations = rowmend.find_violations(input, [dependency])
    expect Set.of(violations.map(violation => violation.key)).size == violations.size
    for violation in violations {
      expect violation.sides.map(side => side.rows[0]).is_sorted()
      expect violation.sides.all(side => side.rows == Set.of(side.rows).keys().sorted())
    }

    expected.append(violations)
  }

  expect rowmend.find_violations(input, dependencies) == expected
}

fn has_key(input: Table, row: Size, dependency: Dependency, key: [Text]) -> Bool {
  dependency.from.map(name => cell_at(input, row, name).value) == key.map(text => some(text))
}

fn check_evidence(input: Table, repaired: Table, change: Change) {
  evidence = change.evidence
  dependency = evidence.dependency

  // The old value would clash with the witness, so the change isn't needless.
  var undone = copy repaired
  undone.rows[change.row][column_of(input, change.column)].value = change.before
  expect clashes(undone, [dependency]).has(Clash { dependency, a: change.row, b: evidence.witness })
  expect has_key(repaired, evidence.witness, dependency, evidence.key)
  expect cell_at(repaired, evidence.witness, dependency.to).value == evidence.value

  supporters = List.filled_by(input.rows.size, row => row).filter(row => {
    has_key(repaired, row, dependency, evidence.key)
      and cell_at(repaired, row, dependency.to).value == evidence.value
      and cell_at(input, row, dependency.to).value == evidence.value
  })

  expect evidence.support == supporters.size
  expect supporters.is_empty() or supporters.has(evidence.witness)
  if change.after is some(value) {
    expect value == evidence.value and change.column == dependency.to and evidence.support > 0
  }
}

// The claims would let every change be an unknown. This adds that no supported value would fit.
fn check_unknown(case: Case, repaired: Table, change: Change) {
  var filled = copy repaired
  for source in 0..repaired.rows.size {
    value = cell_at(case.input, source, change.column).value
    if value != cell_at(repaired, source, change.column).value { continue }

    filled.rows[change.row][column_of(filled, change.column)].value = value
    is_supported = case.dependencies.any(dependency => {
      dependency.to == change.column
        and not dependency.from.has(change.column)
        and model.are_linked(filled, dependency, change.row, source)
    })

    if is_supported {
      expect clashes(filled, case.dependencies).any(clash => clash.a == change.row)
    }
  }
}

fn check_promises(case: Case, effort: Effort) {
  Case { input, dependencies } = case
  expect pairs_in(rowmend.find_violations(input, dependencies)) == clashes(input, dependencies)
  check_order(input, dependencies)

  (found, conflicts) = rowmend.repair_around_conflicts(input, dependencies, effort)
  unavoidable = model.locked_clashes(input, dependencies)
  expect pairs_in(conflicts.filter(each => dependencies.has(each.dependency))) == unavoidable
  expect clashes(found.repaired, dependencies) == unavoidable
  if model.conflicting_rows(input, dependencies).is_empty() {
    expect rowmend.repair(input, dependencies, effort) == found
  } else {
    expect rowmend.repair(input, dependencies, effort) fails LockedConflicts { conflicts }
  }

  connected = model.connected_rows(input, dependencies)
  var replayed = copy input
  for change in found.changes {
    edit cell = replayed.rows[change.row][column_of(input, change.column)]
    expect cell.value == change.before and change.after != change.before
    expect cell.trust == :weight(u32(change.cost))
    cell.value = change.after

    expect connected.has(change.row)
    expect dependencies.has(change.evidence.dependency)
    check_evidence(input, found.repaired, change)
    if change.after is none { check_unknown(case, found.repaired, change) }
  }

  expect replayed == found.repaired
  expect found.changes.map(change => (change.row, column_of(input, change.column))).is_sorted()
  expect rowmend.repair_around_conflicts(found.repaired, dependencies, effort).0.changes == []
}

test "the promises hold for any table, and any effort" (seed: u64, effort: Effort) {
  // With every limit lifted, joint appeals try all that they can, which may take over 30 seconds.
  set_time_limit(10m)
  check_promises(model.random_case(seed, max_rows: 12, max_columns: 6), effort)
}

test "the promises hold for thousands of small tables" {
  set_time_limit(120s)
  for seed in 0..3_000 {
    check_promises(model.random_case(u64(seed), max_rows: 8, max_columns: 5), Effort {})
  }
}
