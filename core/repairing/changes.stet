// A change to one cell, and the evidence for it.

import ../tables { Dependency }

pub data Change {
  row: Size,
  column: Text,
  before: Text,
  // If this is none, the cell is now unknown.
  after: Text?,
  // The cell's weight.
  cost: Int,
  evidence: Evidence,
  // True if the row lost a tied vote, or could as well have changed another cell. Review these
  // first.
  is_tie: Bool,
}

// With its old value back, the changed row would have `key` in the dependency's `from` columns, and
// would disagree with the rows of the repaired table that have that key and `value`.
//
// In filling, the unknown cell's row has the key. The support is all the rows that had the key and
// the value as the round began, and the witness is the earliest of them.
pub data Evidence {
  dependency: Dependency,
  key: List<Text>,
  value: Text,
  // One of those rows. If any of them had the value in the input, it's one of them.
  witness: Size,
  // How many of those rows had the value in the input. For a replacement, at least one did.
  support: Size,
}

pub type ChangeKind =
  // The cell took the value that its group agrees on.
  | corrected
  // A cell of the key became unknown, which takes the row out of a group that it contradicts.
  | moved_out
  // The cell contradicts its group, and became unknown because no supported value fits.
  | withheld

pub fn Change.kind(self) -> ChangeKind {
  if @after is not none {
    :corrected
  } else if @column == @evidence.dependency.to {
    :withheld
  } else {
    :moved_out
  }
}

Change is Shown {
  fn text(self) -> Text {
    after = if @after is some(value) { "\"{value}\"" } else { "unknown" }
    reason = match @kind() {
      :corrected => "{@evidence}"
      :moved_out => "{@evidence}, unlike this row"
      :withheld => "{@evidence}, but no supported value fits this row"
    }

    tie = if @is_tie { " (a tie)" } else { "" }
    "row {@row}, {@column}: \"{@before}\" -> {after}, since {reason}{tie}"
  }
}

Evidence is Shown {
  fn text(self) -> Text {
    others = if @support > 1 { " and {(@support - 1).with_noun("other", "others")}" } else { "" }
    "{@dependency.describe(@key)} has {@dependency.to} \"{@value}\" in row {@witness}{others}"
  }
}
