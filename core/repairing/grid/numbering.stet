// Turns a table's texts into numbers, which are quicker to compare.

part of grid

// A value is numbered by the first row that has it in its column. So a number always stands for a
// text that the column really holds.
pub type Value = Size

pub spec fn number_at(values: [Value?], column: Int) -> Value? {
  if 0 <= column < values.size { values[column] } else { none }
}

// The text that a number stands for.
pub spec fn text_for(input: Table, column: Int, number: Value?) -> Text? {
  if number is some(row) and row < input.rows.size {
    value_at(input.rows[row], column)
  } else {
    none
  }
}

// No earlier row has this row's text, so no other number stands for it.
pub spec fn is_number(input: Table, column: Int, row: Value) -> Bool {
  opaque

  text_for(input, column, row) is not none and every earlier in 0..row {
    text_for(input, column, earlier) != text_for(input, column, row)
  }
}

pub proof fn numbers_are_unique(input: Table, column: Int, a: Value, b: Value) {
  about is_number(input, column, a), is_number(input, column, b)

  require is_number(input, column, a) and is_number(input, column, b)

  claim text_for(input, column, a) is not none
  claim (a == b) == (text_for(input, column, a) == text_for(input, column, b))
}

// The values stand for the texts of these cells.
pub spec fn stands_for(input: Table, values: [Value?], cells: [Cell]) -> Bool {
  values.size == cells.size and every column, value in values {
    text_for(input, column, value) == cells[column].value
      and if value is some(number) { is_number(input, column, number) }
  }
}

fn number_cells(input: Table) -> Sheet<Value?> {
  proved require every cells in input.rows { cells.size == input.columns.size }
  claim result.width == input.columns.size and result.rows.size == input.rows.size
  claim every row, values in result.rows { stands_for(input, values, input.rows[row]) }

  var sheet = Sheet<Value?>.new(input.columns.size), values = List<Value?>()
  var numbers = List.filled(sheet.width, Map<Text, Value>())
  for row, cells in input.rows {
    invariant sheet.width == input.columns.size and sheet.rows.size == row
    invariant every done, each in sheet.rows { stands_for(input, each, input.rows[done]) }
    invariant every at, known in numbers { has_numbers(input, at, known, row) }

    values.clear()
    for column in 0..cells.size {
      invariant stands_for(input, values, cells[..column])
      invariant every at, known in numbers {
        has_numbers(input, at, known, if at < column { row + 1 } else { row })
      }

      values.push(number_cell(input, edit numbers[column], row, column))
    }

    sheet.push(values)
  }

  sheet
}

// The map has the number of each text in the column's first rows.
spec fn has_numbers(input: Table, column: Int, known: Map<Text, Value>, rows: Int) -> Bool {
  (every text, number in known {
    is_number(input, column, number) and text_for(input, column, number) == text
  })
    and every row in 0..min(rows, input.rows.size) {
      if value_at(input.rows[row], column) is some(text) { known.has(text) }
    }
}

fn number_cell(input: Table, edit known: Map<Text, Value>, row: Size, column: Size) -> Value? {
  proved require has_numbers(input, column, known, row)
  claim has_numbers(input, column, known, row + 1)
  claim text_for(input, column, result) == input.rows[row][column].value
  claim if result is some(number) { is_number(input, column, number) }

  known.get_or_insert(try input.rows[row][column].value, row)
}

pub spec fn knows_key(rule: Rule, values: [Value?]) -> Bool {
  every column in rule.from { number_at(values, column) is not none }
}

pub spec fn is_compared(rule: Rule, values: [Value?]) -> Bool {
  knows_key(rule, values) and number_at(values, rule.to) is not none
}

pub spec fn key_numbers(rule: Rule, values: [Value?]) -> [Value] {
  rule.from.map(column => number_at(values, column) else 0)
}

// Returns a row's values in a rule's `from` columns, or none if any of them is unknown.
pub fn key_of(rule: Rule, values: [Value?]) -> List<Value>? {
  claim (result is not none) == knows_key(rule, values)
  claim if result is some(found) { found == key_numbers(rule, values) }

  var key = List<Value>()
  for column in rule.from { key.push(try values[column]) }
  key
}

// Returns what a rule compares in a row, or none if any of that is unknown.
pub fn key_and_value(rule: Rule, values: [Value?]) -> (List<Value>, Value)? {
  claim (result is not none) == is_compared(rule, values)
  claim if result is some((key, found)) {
    key == key_numbers(rule, values) and found == number_at(values, rule.to)
  }

  value = try values[rule.to]
  (try key_of(rule, values), value)
}
