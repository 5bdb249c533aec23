// Rules that span reading a table from text, mending it and saving it.

import ./core/promises { is_locked_at, is_read_from, names_cell }
import ./core/tables { Dependency, Table }
import ./rowmend

// Every call sees only the table, so it gives the same answer for both. That covers marks that are
// reordered or named twice too.
pub proof fn spelling_is_ignored(
  columns: [Text],
  rows: [List<Text>],
  marks: [Text],
  other_rows: [List<Text>],
  other_marks: [Text],
) {
  require rows.size == other_rows.size
  require every row, texts in rows {
    texts.size == other_rows[row].size and every column, text in texts {
      if marks.has(text) {
        other_marks.has(other_rows[row][column])
      } else {
        other_rows[row][column] == text and not other_marks.has(text)
      }
    }
  }

  claim Table.from_text(columns, rows, marks: marks)
    == Table.from_text(columns, other_rows, marks: other_marks)
}

// Saving over the file changes no locked cell, and no cell that isn't listed.
pub fn saving_a_repair_hides_no_change(
  input: Table,
  original: [List<Text>],
  marks: [Text],
  blanked: Str,
  dependencies: [Dependency],
  effort: rowmend.Effort,
) -> ProofOnly<Bool> {
  proved require is_read_from(input, original, marks)
  claim if succeeds { result }

  found = rowmend.repair(input, dependencies, effort)
  saved = found.repaired.to_text(original, marks, blanked)
  proof_only(differs_only_by(found.changes, input, original, saved))
}

spec fn differs_only_by(
  changes: [rowmend.Change],
  input: Table,
  original: [List<Text>],
  saved: [List<Text>],
) -> Bool {
  saved.size == original.size and every row, texts in original {
    saved[row].size == texts.size and every column, text in texts {
      saved[row][column] == text
        or (not is_locked_at(input.rows[row], column)
          and names_cell(changes, row, input.columns[column]))
    }
  }
}

// Saving a filled table changes only unlocked blanks, and writes a fill in each that it changes.
pub fn saving_a_filling_changes_only_blanks(
  input: Table,
  original: [List<Text>],
  marks: [Text],
  blanked: Str,
  dependencies: [Dependency],
  enough_rows: Size,
) -> ProofOnly<Bool> {
  proved require is_read_from(input, original, marks)
  claim if succeeds { result }

  filled = rowmend.fill_unknowns(input, dependencies, enough_rows).filled
  saved = filled.to_text(original, marks, blanked)
  proof_only(differs_only_where_filled(filled, input, original, saved))
}

spec fn differs_only_where_filled(
  filled: Table,
  input: Table,
  original: [List<Text>],
  saved: [List<Text>],
) -> Bool {
  saved.size == original.size and every row, texts in original {
    saved[row].size == texts.size and every column, text in texts {
      saved[row][column] == text
        or (input.rows[row][column].value is none
          and not is_locked_at(input.rows[row], column)
          and filled.rows[row][column].value == saved[row][column])
    }
  }
}
