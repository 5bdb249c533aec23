// What filling returns.

import ./changes { Evidence }
import ./tables { Table }

pub data Filling {
  // The input with the fills made. Every cell keeps its trust.
  filled: Table,
  // These are in order of round, row and column.
  fills: List<Fill>,
}

pub data Fill {
  // Rounds are counted from 1.
  round: Size,
  row: Size,
  column: Text,
  value: Text,
  // The first declared dependency that offered the value from enough rows.
  evidence: Evidence,
}

Fill is Shown {
  fn text(self) -> Text {
    "row {@row}, {@column}: unknown -> \"{@value}\", since {@evidence}"
  }
}
