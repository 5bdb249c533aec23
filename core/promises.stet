// What the package promises, stated on the caller's own tables and names. Only claims use these,
// and they call none of the package's code.

import ./evidence { Evidence }
import ./filling/results { Fill, Gap }
import ./repairing/changes { Change }
import ./tables { Cell, Dependency, Table }
import ./violations { Scope, Violation }

pub spec fn position(columns: [Text], name: Str) -> Int {
  columns.find_where(column => column == name) else columns.size
}

pub spec fn value_at(cells: [Cell], column: Int) -> Text? {
  if 0 <= column < cells.size { cells[column].value } else { none }
}

pub spec fn is_locked_at(cells: [Cell], column: Int) -> Bool {
  0 <= column < cells.size and cells[column].trust is :locked
}

// The rows have the same known key, and different known values.
pub spec fn breaks(columns: [Text], dependency: Dependency, a: [Cell], b: [Cell]) -> Bool {
  to = position(columns, dependency.to)
  value_at(a, to) is not none
    and value_at(b, to) is not none
    and value_at(a, to) != value_at(b, to)
    and every name in dependency.from {
      value_at(a, position(columns, name)) is not none
        and value_at(a, position(columns, name)) == value_at(b, position(columns, name))
    }
}

// All of the row's cells that the dependency names are locked.
pub spec fn is_locked_for(columns: [Text], dependency: Dependency, cells: [Cell]) -> Bool {
  is_locked_at(cells, position(columns, dependency.to))
    and every name in dependency.from { is_locked_at(cells, position(columns, name)) }
}

pub spec fn obeys(subject: Table, dependency: Dependency) -> Bool {
  every a in subject.rows {
    every b in subject.rows { not breaks(subject.columns, dependency, a, b) }
  }
}

pub spec fn obeys_where_unlocked(subject: Table, dependency: Dependency) -> Bool {
  every a in subject.rows {
    every b in subject.rows {
      is_locked_for(subject.columns, dependency, a) or not breaks(subject.columns, dependency, a, b)
    }
  }
}

// The columns have distinct names, the rows are full, and the dependencies name real columns.
pub spec fn is_well_formed(input: Table, dependencies: [Dependency]) -> Bool {
  (every at, name in input.columns { not input.columns[..at].has(name) })
    and (every cells in input.rows { cells.size == input.columns.size })
    and every dependency in dependencies {
      input.columns.has(dependency.to) and every name in dependency.from { input.columns.has(name) }
    }
}

// The output has the input's columns, rows and trust, and its locked cells are as they were.
pub spec fn keeps_locked_cells(input: Table, output: Table) -> Bool {
  output.columns == input.columns
    and output.rows.size == input.rows.size
    and every row, cells in output.rows {
      cells.size == input.rows[row].size and every column, cell in cells {
        cell.trust == input.rows[row][column].trust
          and (cell.trust is not :locked or cell.value == input.rows[row][column].value)
      }
    }
}

// Every cell that was locked still is.
pub spec fn unlocks_nothing(before: Table, after: Table) -> Bool {
  after.rows.size == before.rows.size and every row, cells in before.rows {
    every column, cell in cells {
      cell.trust is not :locked or is_locked_at(after.rows[row], column)
    }
  }
}

pub spec fn column_has(input: Table, column: Int, value: Text?) -> Bool {
  any source in input.rows { value_at(source, column) == value }
}

// Every known value in the output is in the same column of the input.
pub spec fn invents_nothing(input: Table, output: Table) -> Bool {
  every cells in output.rows {
    every column, cell in cells { cell.value is none or column_has(input, column, cell.value) }
  }
}

// The row has `key` in the dependency's `from` columns, and `value` in its `to` column.
pub spec fn says(
  columns: [Text],
  dependency: Dependency,
  cells: [Cell],
  key: [Text],
  value: Str,
) -> Bool {
  value_at(cells, position(columns, dependency.to)) == value
    and key.size == dependency.from.size
    and every at, name in dependency.from { value_at(cells, position(columns, name)) == key[at] }
}

pub spec fn is_in_scope(
  columns: [Text],
  dependency: Dependency,
  cells: [Cell],
  scope: Scope,
) -> Bool {
  scope is :all_rows or is_locked_for(columns, dependency, cells)
}

pub spec fn breaks_in_scope(
  columns: [Text],
  dependency: Dependency,
  a: [Cell],
  b: [Cell],
  scope: Scope,
) -> Bool {
  is_in_scope(columns, dependency, a, scope)
    and is_in_scope(columns, dependency, b, scope)
    and breaks(columns, dependency, a, b)
}

// There are two sides or more, each with a value of its own, and with rows that really have it.
pub spec fn is_real(subject: Table, violation: Violation, scope: Scope) -> Bool {
  violation.sides.size > 1 and every at, side in violation.sides {
    (every earlier in 0..at { violation.sides[earlier].value != side.value })
      and side.rows.size > 0
      and every row in side.rows {
        row < subject.rows.size
          and is_in_scope(subject.columns, violation.dependency, subject.rows[row], scope)
          and says(
            subject.columns,
            violation.dependency,
            subject.rows[row],
            violation.key,
            side.value,
          )
      }
  }
}

pub spec fn names_row(violation: Violation, row: Int) -> Bool {
  any side in violation.sides {
    any each in side.rows { each == row }
  }
}

pub spec fn names_pair(violations: [Violation], dependency: Dependency, a: Int, b: Int) -> Bool {
  any violation in violations {
    violation.dependency == dependency and names_row(violation, a) and names_row(violation, b)
  }
}

// Any two rows in scope that break the dependency are listed together.
pub spec fn misses_no_pair(
  subject: Table,
  dependency: Dependency,
  violations: [Violation],
  scope: Scope,
) -> Bool {
  every a, one in subject.rows {
    every b, other in subject.rows {
      if breaks_in_scope(subject.columns, dependency, one, other, scope) {
        names_pair(violations, dependency, a, b)
      }
    }
  }
}

// The list has the whole truth about the rows in scope, and nothing else.
pub spec fn reports_violations(
  subject: Table,
  dependencies: [Dependency],
  violations: [Violation],
  scope: Scope,
) -> Bool {
  (every violation in violations {
    dependencies.has(violation.dependency) and is_real(subject, violation, scope)
  }) and every dependency in dependencies { misses_no_pair(subject, dependency, violations, scope) }
}

pub spec data Columns { positions: List<Int> }

pub spec fn positions(columns: [Text], names: [Text]) -> [Int] {
  names.map(name => position(columns, name))
}

// No dependency leads from these columns to another.
pub spec fn is_closed(columns: [Text], dependencies: [Dependency], known: [Int]) -> Bool {
  every dependency in dependencies {
    if every name in dependency.from { known.has(position(columns, name)) } {
      known.has(position(columns, dependency.to))
    }
  }
}

// A chain of dependencies leads from these columns to that one, since it's in every closed set that
// has them.
pub spec fn determines(columns: [Text], dependencies: [Dependency], from: [Int], to: Int) -> Bool {
  opaque

  every known: Columns {
    if is_closed(columns, dependencies, known.positions)
        and every column in from { known.positions.has(column) } {
      known.positions.has(to)
    }
  }
}

pub spec fn locked_value(cells: [Cell], column: Int) -> Text? {
  if is_locked_at(cells, column) { value_at(cells, column) } else { none }
}

pub spec fn share_lock(a: [Cell], b: [Cell], column: Int) -> Bool {
  locked_value(a, column) is not none and locked_value(a, column) == locked_value(b, column)
}

pub spec fn locks_differ(a: [Cell], b: [Cell], column: Int) -> Bool {
  locked_value(a, column) is not none
    and locked_value(b, column) is not none
    and locked_value(a, column) != locked_value(b, column)
}

pub spec fn shared_locks(a: [Cell], b: [Cell]) -> [Int] {
  range_list(0, a.size).filter(column => share_lock(a, b, column))
}

// The locked cells of the two rows can't both be right.
pub spec fn are_in_conflict(
  columns: [Text],
  dependencies: [Dependency],
  a: [Cell],
  b: [Cell],
) -> Bool {
  any column in 0..columns.size {
    locks_differ(a, b, column) and determines(columns, dependencies, shared_locks(a, b), column)
  }
}

pub spec fn has_locked_conflict(subject: Table, dependencies: [Dependency]) -> Bool {
  any a in subject.rows {
    any b in subject.rows { are_in_conflict(subject.columns, dependencies, a, b) }
  }
}

// The declared dependencies lead from this one's key to its `to` column.
pub spec fn is_implied(columns: [Text], dependencies: [Dependency], implied: Dependency) -> Bool {
  determines(columns, dependencies, positions(columns, implied.from), position(columns, implied.to))
}

pub spec fn is_between(violation: Violation, a: Int, b: Int) -> Bool {
  any one in violation.sides {
    any other in violation.sides {
      one.value != other.value and one.rows.has(a) and other.rows.has(b)
    }
  }
}

// The two rows are on different sides of some violation.
pub spec fn opposes(violations: [Violation], a: Int, b: Int) -> Bool {
  any violation in violations { is_between(violation, a, b) }
}

// Each conflict is true of the locked cells, and two rows are opposed just if they're in conflict.
// If they break a declared dependency, they're listed under it.
pub spec fn reports_conflicts(
  subject: Table,
  dependencies: [Dependency],
  conflicts: [Violation],
) -> Bool {
  (every conflict in conflicts {
    is_implied(subject.columns, dependencies, conflict.dependency)
      and is_real(subject, conflict, :locked_rows)
  })
    and (every a, one in subject.rows {
      every b, other in subject.rows {
        opposes(conflicts, a, b) == are_in_conflict(subject.columns, dependencies, one, other)
      }
    })
    and every dependency in dependencies {
      misses_no_pair(subject, dependency, conflicts, :locked_rows)
    }
}

// The rows have the same known key, and both know the `to` column.
pub spec fn are_linked(columns: [Text], dependency: Dependency, a: [Cell], b: [Cell]) -> Bool {
  value_at(a, position(columns, dependency.to)) is not none
    and value_at(b, position(columns, dependency.to)) is not none
    and every name in dependency.from {
      value_at(a, position(columns, name)) is not none
        and value_at(a, position(columns, name)) == value_at(b, position(columns, name))
    }
}

pub spec data Links { count: Int }

// A chain of at most this many links leads from the row to one that breaks a dependency.
pub spec fn reaches_violation(
  subject: Table,
  dependencies: [Dependency],
  cells: [Cell],
  links: Int,
) -> Bool {
  decreases max(links, 0)

  any dependency in dependencies {
    any other in subject.rows {
      breaks(subject.columns, dependency, cells, other)
        or (links > 0
          and are_linked(subject.columns, dependency, cells, other)
          and reaches_violation(subject, dependencies, other, links - 1))
    }
  }
}

pub spec fn is_connected(subject: Table, dependencies: [Dependency], cells: [Cell]) -> Bool {
  any links: Links { reaches_violation(subject, dependencies, cells, links.count) }
}

pub spec fn keeps_unconnected_rows(
  input: Table,
  dependencies: [Dependency],
  output: Table,
) -> Bool {
  output.rows.size == input.rows.size and every row, cells in input.rows {
    is_connected(input, dependencies, cells) or output.rows[row] == cells
  }
}

// The change names a cell that really differs, with its old value, its new one and its weight.
pub spec fn is_real_change(input: Table, output: Table, change: Change) -> Bool {
  column = position(input.columns, change.column)
  change.row < input.rows.size
    and change.row < output.rows.size
    and column < input.rows[change.row].size
    and input.rows[change.row][column].value == change.before
    and value_at(output.rows[change.row], column) == change.after
    and change.after != change.before
    and input.rows[change.row][column].trust is :weight(weight)
    and weight == change.cost
}

pub spec fn comes_before(columns: [Text], change: Change, row: Int, column: Int) -> Bool {
  change.row < row or (change.row == row and position(columns, change.column) < column)
}

pub spec fn names_cell(changes: [Change], row: Int, name: Str) -> Bool {
  any change in changes { change.row == row and change.column == name }
}

// There is one change for each cell that differs and no other, in order of row and then column.
pub spec fn lists_changes(input: Table, output: Table, changes: [Change]) -> Bool {
  output.rows.size == input.rows.size
    and (every change in changes { is_real_change(input, output, change) })
    and is_in_order(input.columns, changes)
    and every row, cells in input.rows {
      every column, name in input.columns {
        value_at(cells, column) == value_at(output.rows[row], column)
          or names_cell(changes, row, name)
      }
    }
}

pub spec fn is_in_order(columns: [Text], changes: [Change]) -> Bool {
  every at, change in changes {
    every earlier in changes[..at] {
      comes_before(columns, earlier, change.row, position(columns, change.column))
    }
  }
}

// In the output the row has the evidence's key and value, and it had that value in the input too.
pub spec fn supports(input: Table, output: Table, evidence: Evidence, row: Int) -> Bool {
  0 <= row < min(input.rows.size, output.rows.size)
    and says(input.columns, evidence.dependency, output.rows[row], evidence.key, evidence.value)
    and value_at(input.rows[row], position(input.columns, evidence.dependency.to)) == evidence.value
}

// The witness has the key and the value, and the supporters are counted right.
pub spec fn is_true_evidence(input: Table, output: Table, evidence: Evidence) -> Bool {
  evidence.witness < output.rows.size
    and says(
      input.columns,
      evidence.dependency,
      output.rows[evidence.witness],
      evidence.key,
      evidence.value,
    )
    and evidence.support
      == range_list(0, output.rows.size).count(row => supports(input, output, evidence, row))
    and (evidence.support == 0 or supports(input, output, evidence, evidence.witness))
}

// With the old cell back, the row would break one of the caller's dependencies with the witness.
// A replacement is the value that this dependency gives the cell, and has some support.
pub spec fn is_justified(
  input: Table,
  dependencies: [Dependency],
  output: Table,
  change: Change,
) -> Bool {
  evidence = change.evidence
  dependency = evidence.dependency
  column = position(input.columns, change.column)
  change.row < min(input.rows.size, output.rows.size)
    and column < min(input.rows[change.row].size, output.rows[change.row].size)
    and dependencies.has(dependency)
    and (dependency.to == change.column or dependency.from.has(change.column))
    and is_true_evidence(input, output, evidence)
    and evidence.witness != change.row
    and breaks(
      input.columns,
      dependency,
      output.rows[change.row].with_item_at(column, input.rows[change.row][column]),
      output.rows[evidence.witness],
    )
    and (change.after is none
      or (change.after == evidence.value
        and change.column == dependency.to
        and evidence.support > 0))
}

// Every value that the first rows know is in the same place in the second.
pub spec fn keeps_known_values(before: [List<Cell>], after: [List<Cell>]) -> Bool {
  after.size == before.size and every row, cells in before {
    after[row].size == cells.size and every column, cell in cells {
      cell.value is none or after[row][column].value == cell.value
    }
  }
}

// Two rows only break the dependency in the output if they did in the input.
pub spec fn adds_no_violation(input: Table, dependency: Dependency, output: Table) -> Bool {
  output.rows.size == input.rows.size and every a, one in output.rows {
    every b, other in output.rows {
      if breaks(input.columns, dependency, one, other) {
        breaks(input.columns, dependency, input.rows[a], input.rows[b])
      }
    }
  }
}

pub spec fn with_value(rows: [List<Cell>], row: Int, column: Int, value: Text) -> [List<Cell>] {
  if not (0 <= row < rows.size and 0 <= column < rows[row].size) { return rows }
  cell = Cell { value, trust: rows[row][column].trust }
  rows.with_item_at(row, rows[row].with_item_at(column, cell))
}

// The input's rows, with these fills written in.
pub spec fn with_fills(input: Table, fills: [Fill]) -> [List<Cell>] {
  last = fills.last() else return input.rows
  before = with_fills(input, fills[..fills.size - 1])
  with_value(before, last.row, position(input.columns, last.column), last.value)
}

pub spec fn fills_before(fills: [Fill], round: Int) -> [Fill] {
  fills.filter(fill => fill.round < round)
}

// The cell is unknown, and its row has the evidence's key. The witness is the earliest row that has
// the key and the value, and the support is the number of such rows.
pub spec fn is_offer(
  columns: [Text],
  rows: [List<Cell>],
  row: Int,
  column: Int,
  evidence: Evidence,
) -> Bool {
  Evidence { dependency, key, value, witness, support } = evidence
  0 <= row < rows.size
    and column == position(columns, dependency.to)
    and value_at(rows[row], column) is none
    and key.size == dependency.from.size
    and (every at, name in dependency.from {
      value_at(rows[row], position(columns, name)) == key[at]
    })
    and witness < rows.size
    and says(columns, dependency, rows[witness], key, value)
    and (every earlier in 0..witness { not says(columns, dependency, rows[earlier], key, value) })
    and support == rows.count(cells => says(columns, dependency, cells, key, value))
}

// In these rows, one of the caller's dependencies offers the fill's value from enough of them.
pub spec fn follows(
  columns: [Text],
  rows: [List<Cell>],
  dependencies: [Dependency],
  enough_rows: Int,
  fill: Fill,
) -> Bool {
  dependencies.has(fill.evidence.dependency)
    and fill.value == fill.evidence.value
    and fill.evidence.support >= enough_rows
    and is_offer(columns, rows, fill.row, position(columns, fill.column), fill.evidence)
}

// Each fill follows from the input and the fills of earlier rounds.
pub spec fn never_guesses(
  input: Table,
  dependencies: [Dependency],
  enough_rows: Int,
  fills: [Fill],
) -> Bool {
  every fill in fills {
    follows(
      input.columns,
      with_fills(input, fills_before(fills, fill.round)),
      dependencies,
      enough_rows,
      fill,
    )
  }
}

// The cell is unknown, and some dependency names its column.
pub spec fn is_gap(output: Table, dependencies: [Dependency], row: Int, name: Text) -> Bool {
  0 <= row < output.rows.size
    and value_at(output.rows[row], position(output.columns, name)) is none
    and any dependency in dependencies { dependency.to == name or dependency.from.has(name) }
}

pub spec fn names_gap(gaps: [Gap], row: Int, name: Text) -> Bool {
  any gap in gaps { gap.row == row and gap.column == name }
}

pub spec fn lists_gaps(output: Table, dependencies: [Dependency], gaps: [Gap]) -> Bool {
  (every gap in gaps { is_gap(output, dependencies, gap.row, gap.column) })
    and every row in 0..output.rows.size {
      every name in output.columns {
        if is_gap(output, dependencies, row, name) { names_gap(gaps, row, name) }
      }
    }
}

// The table has the shape of these rows. A cell is unknown if its text is a mark, and otherwise it
// has that text.
pub spec fn is_read_from(input: Table, rows: [List<Text>], marks: [Text]) -> Bool {
  input.rows.size == rows.size and every row, cells in input.rows {
    cells.size == rows[row].size and every column, cell in cells {
      if marks.has(rows[row][column]) {
        cell.value is none
      } else {
        cell.value == rows[row][column]
      }
    }
  }
}

// The text has the table's shape and its known values. An unknown cell has its original text if
// that was a mark, and otherwise `blanked`.
pub spec fn is_written_as(
  output: Table,
  saved: [List<Text>],
  original: [List<Text>],
  marks: [Text],
  blanked: Str,
) -> Bool {
  saved.size == output.rows.size and original.size == saved.size and every row, texts in saved {
    texts.size == output.rows[row].size
      and original[row].size == texts.size
      and every column, text in texts {
        match output.rows[row][column].value {
          some(value) => text == value
          none if marks.has(original[row][column]) => text == original[row][column]
          none => text == blanked
        }
      }
  }
}
