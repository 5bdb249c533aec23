// Proposes low-cost cell changes that make a table obey rules such as "one product code, one name",
// even when the rules overlap.

pub module

import ./core/tables

pub type Table = tables.Table
pub type Cell = tables.Cell
pub type Trust = tables.Trust
pub type Dependency = tables.Dependency
pub type InvalidInput = tables.InvalidInput
