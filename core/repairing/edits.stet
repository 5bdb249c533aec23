// The only code that writes to the repaired table.

import ../promises { breaks, is_locked_for, obeys_where_unlocked, value_at }
import ../rules { Rule }
import ../tables { Table }
import ./board { Board, Place, disagree, is_among }
import ./grid/distinct { are_alike, is_covered }
import ./grid/grid { number_at, stands_for, text_for }

// The table is the board in text, with the input's columns and trust.
pub spec fn shows(output: Table, board: Board) -> Bool {
  has_frame_of(board.grid.input, output) and every row, values in board.values.rows {
    stands_for(board.grid.input, values, output.rows[row])
  }
}

spec fn has_frame_of(input: Table, output: Table) -> Bool {
  output.columns == input.columns
    and output.rows.size == input.rows.size
    and every row, cells in output.rows {
      cells.size == input.rows[row].size
        and every column, cell in cells { cell.trust == input.rows[row][column].trust }
    }
}

// Returns a copy of the input that has the board's values in the freed cells.
pub fn apply(input: Table, board: Board, freed: [Place]) -> Table {
  proved require input == board.grid.input and freed == board.freed
  claim shows(result, board)

  var output = copy input
  for at, place in freed {
    invariant has_frame_of(input, output)
    invariant every row, cells in output.rows {
      every column, cell in cells {
        cell.value
          == if is_among(freed[..at], row, column) {
            text_for(input, column, board.number(row, column))
          } else {
            input.rows[row][column].value
          }
      }
    }

    output.rows[place.row][place.column].value = match board.get(place) {
      some(source) => input.rows[source][place.column].value
      none => none
    }
  }

  output
}

// Rows whose texts break a rule would have numbers that break it, or the repeat that stood for it.
pub proof fn text_obeys(output: Table, board: Board, rule: Rule) {
  require shows(output, board) and rule.is_resolved_in(output.columns)
  require is_covered(rule, board.grid.rules)
  claim obeys_where_unlocked(output, rule.declared)

  prove every a, one in output.rows {
    every b, other in output.rows {
      if breaks(output.columns, rule.declared, one, other) {
        is_locked_for(output.columns, rule.declared, one)
      }
    }
  } by {
    prove every column in rule.from {
      value_at(one, column) is not none and value_at(one, column) == value_at(other, column)
    }

    if board.grid.rules.first_where(each => are_alike(rule, each)) is some(kept) {
      spec rows = board.values.rows
      prove every column in kept.from {
        number_at(rows[a], column) is not none
          and number_at(rows[a], column) == number_at(rows[b], column)
      }

      prove disagree(kept, rows[a], rows[b])
      prove kept.locks(board.grid.input.rows[a])
      prove rule.locks(one)
    }
  }
}
