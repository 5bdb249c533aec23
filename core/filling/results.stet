// What filling returns.

import ../evidence { Evidence }
import ../tables { Dependency, Table }

pub data Filling {
  // The input with the fills made. Every cell keeps its trust.
  filled: Table,
  // These are in order of round, row and column.
  fills: List<Fill>,
  // These are in order of row and column.
  gaps: List<Gap>,
}

pub data Fill {
  // Rounds are counted from 1.
  round: Size,
  row: Size,
  column: Text,
  value: Text,
  // The first declared dependency that offered the value from enough rows.
  evidence: Evidence,
}

Fill is Shown {
  fn text(self) -> Text {
    "row {@row}, {@column}: unknown -> \"{@value}\", since {@evidence}"
  }
}

// A cell that is still unknown, in a column that some dependency names.
pub data Gap { row: Size, column: Text, reason: GapReason }

// A gap has the first of these that applies in the last round.
pub type GapReason =
  | locked
  | no_offer
  // Two offers with different values. Each has a dependency, and a witness that offers it.
  | disputed(Evidence, Evidence)
  // `rows` is the most that one dependency offers the value from.
  | too_few(value: Text, rows: Size)
  // The value would break the dependency, alone or together with the round's other proposals.
  | would_clash(value: Text, dependency: Dependency, other_row: Size)

Gap is Shown {
  fn text(self) -> Text {
    reason = match @reason {
      :locked => "it's locked"
      :no_offer => "nothing offers a value"
      :disputed(one, other) => "it's disputed: {one}, but {other}"
      :too_few(value, rows) => "too few rows offer \"{value}\": {rows}"
      :would_clash(value, dependency, other_row) =>
        "\"{value}\" would clash with row {other_row} under {dependency}"
    }

    "row {@row}, {@column}: still unknown, since {reason}"
  }
}
