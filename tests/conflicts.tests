// Holds the conflicts in random tables to README.md's rule, which the model works out pair by pair.

import random
import rowmend { Cell, Dependency, Effort, LockedConflicts, Side, Table, Trust, Violation }
import ./model { Case, locked_value }

// Makes a table with many locks and few values, under enough dependencies to form chains. Some
// columns are always locked, some never, and some here and there.
fn locked_case(seed: u64, max_rows: Size) -> Case {
  var rng = random.new(seed)
  columns = List.filled_by(3 + rng.below(5), column => "c{column}")
  locks_in_ten = columns.map(_ => [0, 3, 7, 10, 10][rng.below(5)])
  variety = 2 + rng.below([2, max_rows][rng.below(2)])
  unknowns_in_ten = [0, 0, 1][rng.below(3)]
  rows = List.filled_by(2 + rng.below(max_rows - 1), _ => locks_in_ten.map(locks => Cell {
    value: if rng.below(10) < unknowns_in_ten { none } else { some("{rng.below(variety)}") },
    trust: if rng.below(10) < locks { Trust.locked } else { Trust.weight(1) },
  }))

  dependencies = List.filled_by(2 + rng.below(2 * columns.size), _ => {
    key_size = if rng.below(40) == 0 { 0 } else { [1, 1, 2, 3][rng.below(4)] }
    Dependency {
      from: List.filled_by(key_size, _ => columns[rng.below(columns.size)]),
      to: columns[rng.below(columns.size)],
    }
  })

  Case { input: Table { columns, rows }, dependencies }
}

// The table without the cells that aren't locked.
fn locks_of(input: Table) -> Table {
  rows = List.filled_by(input.rows.size, row => {
    input.columns.map(name => Cell { value: locked_value(input, row, name) })
  })

  Table { columns: input.columns, rows }
}

fn opposed_rows(conflict: Violation) -> Set<(Size, Size)> {
  var pairs = Set<(Size, Size)>()
  for one in conflict.sides {
    for other in conflict.sides.filter(side => side != one) {
      for a in one.rows {
        for b in other.rows { pairs.add((a, b)) }
      }
    }
  }

  pairs
}

fn check_implied(implied: Dependency, dependencies: [Dependency]) {
  expect model.determined_by(implied.from, dependencies).has(implied.to)
  for at in 0..implied.from.size {
    others = implied.from[..at] + implied.from[at + 1..]
    expect not model.determined_by(others, dependencies).has(implied.to)
  }
}

// Returns how many of the conflicts go through a chain.
fn check_conflicts(case: Case) -> Int {
  Case { input, dependencies } = case
  effort = Effort { rounds: 0 }
  (_, conflicts) = rowmend.repair_around_conflicts(input, dependencies, effort)
  locks = locks_of(input)
  declared = rowmend.find_violations(locks, dependencies)
  expect conflicts.first_items(declared.size) == declared

  var opposed = Set<(Size, Size)>()
  for at, conflict in conflicts {
    if at >= declared.size {
      check_implied(conflict.dependency, dependencies)
      expect rowmend.find_violations(locks, [conflict.dependency]).has(conflict)
      expect not opposed.has_all(opposed_rows(conflict))
    }

    opposed.add_all(opposed_rows(conflict))
  }

  expect opposed == model.conflicting_rows(input, dependencies)
  if not conflicts.is_empty() {
    expect rowmend.repair(input, dependencies, effort) fails LockedConflicts { conflicts }
  }

  conflicts.size - declared.size
}

test "the conflicts set just the conflicting rows against each other, and each adds a pair" {
  set_time_limit(120s)
  var chained = 0
  for seed in 0..3_000 {
    chained += check_conflicts(locked_case(u64(seed), max_rows: 6))
  }

  for seed in 0..300 {
    chained += check_conflicts(locked_case(u64(seed), max_rows: 40))
  }

  expect chained > 500
}
