// Proposes low-cost cell changes that make a table obey rules such as "one product code, one name",
// even when the rules overlap.

pub module

import ./core/conflicts/conflicts { find_conflicts }
import ./core/evidence
import ./core/filling/filling
import ./core/filling/results
import ./core/promises {
  adds_no_violation, keeps_known_values, lists_gaps, never_guesses, with_fills, has_locked_conflict,
  invents_nothing, is_justified, is_well_formed, keeps_locked_cells, keeps_unconnected_rows,
  lists_changes, misses_no_pair, obeys, obeys_where_unlocked, opposes, reports_conflicts,
  reports_violations,
}
import ./core/repairing/changes
import ./core/repairing/effort
import ./core/repairing/repairing
import ./core/rules { rules_for }
import ./core/tables
import ./core/violations

pub type Table = tables.Table
pub type Cell = tables.Cell
pub type Trust = tables.Trust
pub type Dependency = tables.Dependency
pub type InvalidInput = tables.InvalidInput
pub type Violation = violations.Violation
pub type Side = violations.Side
pub type Effort = effort.Effort
pub type Repair = changes.Repair
pub type Change = changes.Change
pub type ChangeKind = changes.ChangeKind
pub type Evidence = evidence.Evidence
pub type Filling = results.Filling
pub type Fill = results.Fill
pub type Gap = results.Gap
pub type GapReason = results.GapReason

// Locked cells contradict each other. Each conflict lists only locked rows, under a dependency that
// was declared or that a chain of them implies.
pub data LockedConflicts { conflicts: List<Violation> }

LockedConflicts is Shown {
  fn text(self) -> Text {
    "locked cells conflict: {@conflicts.map(conflict => "{conflict}").join("; ")}"
  }
}

// Returns a copy of the table that obeys every dependency, and the changes that were made to it.
pub fn repair(input: Table, dependencies: [Dependency], effort: Effort = Effort {}) -> Repair
    fails InvalidInput | LockedConflicts {
  claim (fails InvalidInput) == not is_well_formed(input, dependencies)
  claim if fails LockedConflicts(_) { has_locked_conflict(input, dependencies) }
  claim if succeeds { not has_locked_conflict(input, dependencies) }
  claim if fails LockedConflicts(refusal) {
    reports_conflicts(input, dependencies, refusal.conflicts)
  }

  claim if succeeds {
    every dependency in dependencies { obeys(result.repaired, dependency) }
  }

  claim if succeeds { keeps_locked_cells(input, result.repaired) }
  claim if succeeds { invents_nothing(input, result.repaired) }
  claim if succeeds { keeps_unconnected_rows(input, dependencies, result.repaired) }
  claim if succeeds { lists_changes(input, result.repaired, result.changes) }
  claim if succeeds {
    every change in result.changes { is_justified(input, dependencies, result.repaired, change) }
  }

  rules = rules_for(input, dependencies)
  conflicts = find_conflicts(input, rules)
  if not conflicts.is_empty() {
    proof listed_conflict_is_real(input, dependencies, conflicts)
    fail LockedConflicts { conflicts }
  }

  found = repairing.repair(input, rules, effort)
  prove every dependency in dependencies { obeys(found.repaired, dependency) } by {
    only_conflicts_remain(input, found.repaired, dependency, conflicts)
  }

  found
}

// Like `repair`, but returns the conflicts among locked cells and repairs everything else. Those
// of declared dependencies are the only violations left. Any other row of such a group would
// contradict one side, so it gets an unknown cell or leaves the group.
pub fn repair_around_conflicts(
  input: Table,
  dependencies: [Dependency],
  effort: Effort = Effort {},
) -> (Repair, List<Violation>) fails InvalidInput {
  claim succeeds == is_well_formed(input, dependencies)
  claim if succeeds {
    every dependency in dependencies { obeys_where_unlocked(result.0.repaired, dependency) }
  }

  claim if succeeds { reports_conflicts(input, dependencies, result.1) }

  // The caller is never handed a table with a violation that they weren't told of.
  claim if succeeds {
    every dependency in dependencies {
      misses_no_pair(result.0.repaired, dependency, result.1, :all_rows)
    }
  }

  claim if succeeds { keeps_locked_cells(input, result.0.repaired) }
  claim if succeeds { invents_nothing(input, result.0.repaired) }
  claim if succeeds {
    keeps_unconnected_rows(input, dependencies, result.0.repaired)
  }

  claim if succeeds { lists_changes(input, result.0.repaired, result.0.changes) }
  claim if succeeds {
    every change in result.0.changes {
      is_justified(input, dependencies, result.0.repaired, change)
    }
  }

  rules = rules_for(input, dependencies)
  found = repairing.repair(input, rules, effort)
  conflicts = find_conflicts(input, rules)
  prove every dependency in dependencies {
    misses_no_pair(found.repaired, dependency, conflicts, :all_rows)
  } by {
    only_conflicts_remain(input, found.repaired, dependency, conflicts)
  }

  (found, conflicts)
}

// Lists the groups of rows that break a dependency, in the order of the dependencies.
pub fn find_violations(input: Table, dependencies: [Dependency]) -> List<Violation>
    fails InvalidInput {
  claim succeeds == is_well_formed(input, dependencies)
  claim if succeeds { reports_violations(input, dependencies, result, :all_rows) }

  violations.find(input, rules_for(input, dependencies), :all_rows)
}

// Fills the unknown cells that the dependencies settle, and returns the filled copy, the fills and
// the gaps. One dependency has to offer a value from `enough_rows` rows, and 0 acts as 1.
// Violations and conflicting locks don't stop it.
pub fn fill_unknowns(input: Table, dependencies: [Dependency], enough_rows: Size = 1) -> Filling
    fails InvalidInput {
  claim succeeds == is_well_formed(input, dependencies)
  claim if succeeds { keeps_locked_cells(input, result.filled) }
  claim if succeeds { keeps_known_values(input.rows, result.filled.rows) }
  claim if succeeds {
    every dependency in dependencies { adds_no_violation(input, dependency, result.filled) }
  }

  claim if succeeds { result.filled.rows == with_fills(input, result.fills) }
  claim if succeeds {
    never_guesses(input, dependencies, enough_rows, result.fills)
  }

  claim if succeeds { lists_gaps(result.filled, dependencies, result.gaps) }

  filling.fill(input, rules_for(input, dependencies), enough_rows)
}

// Rows that still disagree are locked, so they disagreed in the input, and are among its conflicts.
proof fn only_conflicts_remain(
  input: Table,
  output: Table,
  dependency: Dependency,
  conflicts: [Violation],
) {
  require keeps_locked_cells(input, output) and obeys_where_unlocked(output, dependency)
  require misses_no_pair(input, dependency, conflicts, :locked_rows)
  claim misses_no_pair(output, dependency, conflicts, :all_rows)
  claim if conflicts.is_empty() { obeys(output, dependency) }
}

// The first rows of a conflict's first two sides are opposed.
proof fn listed_conflict_is_real(input: Table, dependencies: [Dependency], conflicts: [Violation]) {
  require reports_conflicts(input, dependencies, conflicts) and conflicts.size > 0
  claim has_locked_conflict(input, dependencies)

  spec a = conflicts[0].sides[0].rows[0]
  spec b = conflicts[0].sides[1].rows[0]
  prove opposes(conflicts, a, b)
}
