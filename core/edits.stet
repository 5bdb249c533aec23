// The only code that writes to the repaired table.

import ./board { Board, Place, is_among }
import ./grid { stands_for, text_for }
import ./tables { Table }

// The table is the board in text, with the input's columns and trust.
pub spec fn shows(output: Table, board: Board) -> Bool {
  has_frame_of(board.grid.input, output) and every row, values in board.values.rows {
    stands_for(board.grid.input, values, output.rows[row])
  }
}

spec fn has_frame_of(input: Table, output: Table) -> Bool {
  output.columns == input.columns
    and output.rows.size == input.rows.size
    and every row, cells in output.rows {
      cells.size == input.rows[row].size
        and every column, cell in cells { cell.trust == input.rows[row][column].trust }
    }
}

// Returns a copy of the input that has the board's values in the freed cells.
pub fn apply(input: Table, board: Board, freed: [Place]) -> Table {
  proved require input == board.grid.input and freed == board.freed
  claim shows(result, board)

  var output = copy input
  for at, place in freed {
    invariant has_frame_of(input, output)
    invariant every row, cells in output.rows {
      every column, cell in cells {
        cell.value
          == if is_among(freed[..at], row, column) {
            text_for(input, column, board.number(row, column))
          } else {
            input.rows[row][column].value
          }
      }
    }

    output.rows[place.row][place.column].value = match board.get(place) {
      some(source) => input.rows[source][place.column].value
      none => none
    }
  }

  output
}
