// What a caller hands in: a table whose cells each have a trust, and the dependencies to obey.

import ./promises { is_read_from, is_written_as, position, unlocks_nothing }

// A weight is what it costs to change a cell. A locked cell is never changed.
pub type Trust = weight(u32) | locked

// A value of none is unknown. It neither agrees nor disagrees with any other cell.
pub data Cell { value: Text?, trust: Trust = :weight(1) }

// Each row has one cell for each column. Rows and columns are counted from 0.
pub data Table { columns: List<Text>, rows: List<List<Cell>> }

// Rows that agree in all of the `from` columns have to agree in the `to` column.
pub data Dependency { from: List<Text>, to: Text }

Dependency is Shown {
  fn text(self) -> Text { "{@from.join(", ")} -> {@to}" }
}

// Names the rows that have this key, as in: town "Ayr" with street "High St".
pub fn Dependency.describe(self, key: [Text]) -> Text {
  require key.size == @from.size

  if key.is_empty() { return "the table" }
  List.filled_by(key.size, at => "{@from[at]} \"{key[at]}\"").join(" with ")
}

pub type InvalidInput =
  | duplicate_column(Text)
  | no_such_column(Text)
  | wrong_width(row: Size, cells: Size, columns: Size)

InvalidInput is Shown {
  fn text(self) -> Text {
    match self {
      :duplicate_column(name) => "two columns are named \"{name}\""
      :no_such_column(name) => "no column is named \"{name}\""
      :wrong_width(row, cells, columns) =>
        "row {row} has {cells.with_noun("cell", "cells")}, and should have {columns}"
    }
  }
}

// Makes a table whose cells all have a weight of 1. A cell is unknown if its whole text is
// `unknown` or one of the `marks`, such as "" or "NULL".
pub fn Table.from_text(
  columns: [Text],
  rows: [List<Text>],
  unknown: Str? = none,
  marks: [Text] = [],
) -> Table {
  claim result.columns == columns
  claim is_read_from(result, rows, if unknown is some(mark) { marks + [mark] } else { marks })
  claim every cells in result.rows {
    every cell in cells { cell.trust == :weight(1) }
  }

  Table {
    columns: copy columns,
    rows: rows.map(row => row.map(text => {
      is_mark = (unknown is some(mark) and text == mark) or marks.has(text)
      Cell { value: if is_mark { none } else { some(text) } }
    })),
  }
}

// Returns the rows as text, with no header. `original` and `marks` are what the table was read
// with, and it has to have the same shape still. An unknown cell keeps the mark that it had there,
// and one that had a value is written as `blanked`.
//
// The table doesn't remember its marks, so that cells are equal however their blanks were spelled.
pub fn Table.to_text(
  self,
  original: [List<Text>],
  marks: [Text],
  blanked: Str = "",
) -> List<List<Text>> {
  require original.size == @rows.size
  require every row, texts in original { texts.size == @rows[row].size }
  claim is_written_as(self, result, original, marks, blanked)

  List.filled_by(original.size, row => List.filled_by(original[row].size, column => {
    text = original[row][column]
    @rows[row][column].value else if marks.has(text) { text } else { "{blanked}" }
  }))
}

// Gives every cell of a column the same trust, except that a locked cell stays locked.
pub fn Table.trust_column(edit self, name: Str, trust: Trust) fails InvalidInput {
  claim succeeds == (promises.is_well_formed(old self, []) and (old @columns).has(name))
  claim if fails { self == old self }
  claim unlocks_nothing(old self, self)
  claim if succeeds {
    has_new_trust(old self, self, trust, row: none, column: position(@columns, name))
  }

  @check_shape()
  column = @column_named(name)
  for edit row in @rows { row[column].trust = row[column].trust_after(trust) }
}

// Gives every cell of a row the same trust, except that a locked cell stays locked. The row has to
// exist.
pub fn Table.trust_row(edit self, row: Size, trust: Trust) {
  require row < @rows.size
  claim unlocks_nothing(old self, self)
  claim has_new_trust(old self, self, trust, row, column: none)

  @rows[row] = @rows[row].map(cell => Cell { value: cell.value, trust: cell.trust_after(trust) })
}

// The cell's trust, once its whole row or column has been given this one.
fn Cell.trust_after(self, trust: Trust) -> Trust {
  if @trust is :locked { :locked } else { trust }
}

// The unlocked cells of this row or column have the trust, and nothing else has changed.
pub spec fn has_new_trust(
  before: Table,
  after: Table,
  trust: Trust,
  row: Int?,
  column: Int?,
) -> Bool {
  after.columns == before.columns
    and after.rows.size == before.rows.size
    and every down, cells in after.rows {
      cells.size == before.rows[down].size and every across, cell in cells {
        was = before.rows[down][across]
        is_set = (row == down or column == across) and was.trust is not :locked
        cell.value == was.value and cell.trust == if is_set { trust } else { was.trust }
      }
    }
}

internal fn Table.column_named(self, name: Str) -> Size fails InvalidInput {
  claim if succeeds { result == position(@columns, name) }

  @columns.find_where(column => column == name) else fail :no_such_column(name)
}

internal fn Table.check_shape(self) fails InvalidInput {
  var seen = Set<Text>()
  for name in @columns {
    if not seen.add(name) { fail :duplicate_column(name) }
  }

  for row, cells in @rows {
    if cells.size != @columns.size { fail :wrong_width(row, cells.size, @columns.size) }
  }
}
