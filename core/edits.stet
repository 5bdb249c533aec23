// The only code that writes to the repaired table.

import ./promises { invents_nothing, keeps_locked_cells }
import ./tables { Table }

// Gives a cell the value that row `source` has in the same column of the input, or makes it
// unknown.
pub data Edit { row: Size, column: Size, source: Size? }

pub fn apply(input: Table, edits: [Edit]) -> Table {
  claim keeps_locked_cells(input, result)
  claim invents_nothing(input, result)

  var output = copy input
  for each in edits {
    if input.rows[each.row][each.column].trust is :locked { panic("a locked cell is never edited") }
    output.rows[each.row][each.column].value = match each.source {
      some(source) => input.rows[source][each.column].value
      none => none
    }
  }

  output
}
