// What a repair returns.

import ../evidence { Evidence }
import ../tables { Table }

pub data Repair {
  // The input with the changes made. Every cell keeps its trust.
  repaired: Table,
  // These are in order of row, and then column.
  changes: List<Change>,
}

// The total weight of the cells that changed.
pub fn Repair.cost(self) -> Int { @changes.sum(change => change.cost) }

pub data Change {
  row: Size,
  column: Text,
  before: Text,
  // If this is none, the cell is now unknown.
  after: Text?,
  // The cell's weight.
  cost: Int,
  evidence: Evidence,
  // True if the row lost a tied vote, or could as well have changed another cell. Review these
  // first.
  is_tie: Bool,
}

pub type ChangeKind =
  // The cell took the value that its group agrees on.
  | corrected
  // A cell of the key became unknown, which takes the row out of a group that it contradicts.
  | moved_out
  // The cell contradicts its group, and became unknown because no supported value fits.
  | withheld

pub fn Change.kind(self) -> ChangeKind {
  if @after is not none {
    :corrected
  } else if @column == @evidence.dependency.to {
    :withheld
  } else {
    :moved_out
  }
}

Change is Shown {
  fn text(self) -> Text {
    after = if @after is some(value) { "\"{value}\"" } else { "unknown" }
    reason = match @kind() {
      :corrected => "{@evidence}"
      :moved_out => "{@evidence}, unlike this row"
      :withheld => "{@evidence}, but no supported value fits this row"
    }

    tie = if @is_tie { " (a tie)" } else { "" }
    "row {@row}, {@column}: \"{@before}\" -> {after}, since {reason}{tie}"
  }
}
