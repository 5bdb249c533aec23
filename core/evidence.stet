// The rows that a change or a fill rests on.

import ./tables { Dependency }

// With its old value back, the changed row would have `key` in the dependency's `from` columns, and
// would disagree with the rows of the repaired table that have that key and `value`.
//
// In filling, the unknown cell's row has the key. The support is all the rows that had the key and
// the value as the round began, and the witness is the earliest of them.
pub data Evidence {
  dependency: Dependency,
  key: List<Text>,
  value: Text,
  // One of those rows. If any of them had the value in the input, it's one of them.
  witness: Size,
  // How many of those rows had the value in the input. For a replacement, at least one did.
  support: Size,
}

Evidence is Shown {
  fn text(self) -> Text {
    others = if @support > 1 { " and {(@support - 1).with_noun("other", "others")}" } else { "" }
    "{@dependency.describe(@key)} has {@dependency.to} \"{@value}\" in row {@witness}{others}"
  }
}
