// Compares the locked cells of two rows.

import ../rules { Rule }
import ../tables { Cell }

pub fn is_known_lock(cell: Cell) -> Bool { cell.trust is :locked and cell.value is not none }

pub fn are_same_lock(a: Cell, b: Cell) -> Bool { is_known_lock(a) and a == b }

pub fn are_other_locks(a: Cell, b: Cell) -> Bool {
  is_known_lock(a) and is_known_lock(b) and a.value != b.value
}

// Whether the locked cells of two rows are enough to break a rule.
pub fn sets_against(rule: Rule, a: [Cell], b: [Cell]) -> Bool {
  claim result == rule.opposes(a, b)

  are_other_locks(a[rule.to], b[rule.to])
    and rule.from.all(column => are_same_lock(a[column], b[column]))
}
