// Proposes low-cost cell changes that make a table obey rules such as "one product code, one name",
// even when the rules overlap.

pub module

import ./core/tables
import ./core/violations

pub type Table = tables.Table
pub type Cell = tables.Cell
pub type Trust = tables.Trust
pub type Dependency = tables.Dependency
pub type InvalidInput = tables.InvalidInput
pub type Violation = violations.Violation
pub type Side = violations.Side

// Lists the groups of rows that break a dependency, in the order of the dependencies.
pub fn find_violations(input: Table, dependencies: [Dependency]) -> List<Violation>
    fails InvalidInput {
  violations.find(input, tables.rules_for(input, dependencies), :all_rows)
}
