// The spec's terms, worked out slowly from pairs of rows, and random tables to try them on. Nothing
// here calls the package's code.

import random
import rowmend { Cell, Dependency, Table, Trust }
import ./cases { Case }

pub fn column_of(input: Table, name: Str) -> Size {
  input.columns.find_where(column => column == name) else panic("the column exists")
}

pub fn cell_at(input: Table, row: Size, name: Str) -> read Cell {
  input.rows[row][column_of(input, name)]
}

pub fn are_linked(input: Table, dependency: Dependency, a: Size, b: Size) -> Bool {
  cell_at(input, a, dependency.to).value is not none
    and cell_at(input, b, dependency.to).value is not none
    and dependency.from.all(name => {
      cell_at(input, a, name).value is some(value) and cell_at(input, b, name).value == value
    })
}

pub fn is_all_locked(input: Table, dependency: Dependency, row: Size) -> Bool {
  (dependency.from + [dependency.to]).all(name => cell_at(input, row, name).trust is :locked)
}

pub data Clash { dependency: Dependency, a: Size, b: Size }

// Every pair of rows that breaks a dependency, both ways round.
pub fn clashes(input: Table, dependencies: [Dependency]) -> Set<Clash> {
  var found = Set<Clash>()
  for dependency in dependencies {
    for a in 0..input.rows.size {
      for b in 0..input.rows.size {
        differ = cell_at(input, a, dependency.to).value != cell_at(input, b, dependency.to).value
        if differ and are_linked(input, dependency, a, b) { found.add(Clash { dependency, a, b }) }
      }
    }
  }

  found
}

pub fn locked_clashes(input: Table, dependencies: [Dependency]) -> Set<Clash> {
  var found = clashes(input, dependencies)
  found.retain(clash => {
    is_all_locked(input, clash.dependency, clash.a)
      and is_all_locked(input, clash.dependency, clash.b)
  })

  found
}

// Adds every column that a dependency determines from the columns so far, until there are no more.
pub fn determined_by(start: [Text], dependencies: [Dependency]) -> Set<Text> {
  var known = Set.of(start)
  for _ in dependencies {
    for dependency in dependencies {
      if dependency.from.all(name => known.has(name)) { known.add(dependency.to) }
    }
  }

  known
}

pub fn locked_value(input: Table, row: Size, name: Str) -> Text? {
  cell = cell_at(input, row, name)
  if cell.trust is :locked { cell.value } else { none }
}

// Every pair of rows whose locked cells can't both be right, both ways round.
pub fn conflicting_rows(input: Table, dependencies: [Dependency]) -> Set<(Size, Size)> {
  var found = Set<(Size, Size)>()
  for a in 0..input.rows.size {
    for b in 0..input.rows.size {
      locked = input.columns.filter(name => {
        locked_value(input, a, name) is not none and locked_value(input, b, name) is not none
      })

      same = locked.filter(name => locked_value(input, a, name) == locked_value(input, b, name))
      known = determined_by(same, dependencies)
      if locked.any(name => known.has(name) and not same.has(name)) { found.add((a, b)) }
    }
  }

  found
}

pub fn connected_rows(input: Table, dependencies: [Dependency]) -> Set<Size> {
  var found = Set.of(clashes(input, dependencies).map(clash => clash.a))
  for _ in input.rows {
    for row in 0..input.rows.size {
      if found.any(other => dependencies.any(each => are_linked(input, each, row, other))) {
        found.add(row)
      }
    }
  }

  found
}

// Makes a small, crowded table. Its dependencies may form chains and cycles, repeat, have several
// `from` columns or none, or name their own `to` column.
pub fn random_case(seed: u64, max_rows: Size, max_columns: Size) -> Case {
  var rng = random.new(seed)
  columns = List.filled_by(2 + rng.below(max_columns - 1), column => "c{column}")
  variety = 2 + rng.below(4)
  locks_in_ten = [0, 0, 2, 6][rng.below(4)]
  weights = [1, 4, 50][rng.below(3)]

  rows = List.filled_by(2 + rng.below(max_rows - 1), _ => columns.map(name => Cell {
    value: if rng.below(12) == 0 { none } else { some("{name}-{rng.below(variety)}") },
    trust: if rng.below(10) < locks_in_ten {
      Trust.locked
    } else if rng.below(20) == 0 {
      Trust.weight(0)
    } else {
      Trust.weight(u32(1 + rng.below(weights)))
    },
  }))

  dependencies = List.filled_by(1 + rng.below(5), _ => {
    key_size = if rng.below(20) == 0 { 0 } else { [1, 1, 2][rng.below(3)] }
    Dependency {
      from: List.filled_by(key_size, _ => columns[rng.below(columns.size)]),
      to: columns[rng.below(columns.size)],
    }
  })

  Case { input: Table { columns, rows }, dependencies }
}
