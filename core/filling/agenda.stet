// Says which unknown cells are worth judging in a round, so that no round reads the whole table.
//
// A cell has no proposal until some rule offers it a value from enough rows, so it's due only when
// a rule comes to do that. Known cells never change, so a dispute or a clash never goes away.

import ./draft { Draft }

pub type Agenda {
  enough_rows: Size,
  // For each rule, the rows that don't know its `to` column, by their key.
  waiting: List<Map<List<Text>, List<Size>>>,
  // Rows and columns.
  due: List<(Size, Size)> = [],
}

pub fn Agenda.new(known: Draft, enough_rows: Size) -> Agenda {
  var agenda = Agenda { enough_rows, waiting: known.rules.map(_ => Map()) }
  for row in 0..known.contents.rows.size {
    for index, rule in known.rules {
      if known.is_unknown(row, rule.to) { agenda.visit(known, row, index) }
    }
  }

  agenda
}

// Call this after each fill, which may complete its row's key, or add a row to another's support.
pub fn Agenda.note_fill(edit self, known: Draft, row: Size, column: Size) {
  for index, rule in known.rules {
    if rule.reads(column) { @visit(known, row, index) }
  }
}

fn Agenda.visit(edit self, known: Draft, row: Size, index: Size) {
  rule = known.rules[index]
  key = rule.key_in(known.contents.rows[row]) else return
  if known.is_unknown(row, rule.to) { @waiting[index].get_or_insert(key, []).push(row) }

  // If the key has a second value, its cells are disputed, and may as well wait for ever.
  if known.first_backing(index, key) is some(backing) and backing.support >= @enough_rows {
    rows = @waiting[index].swap_remove(key) else return
    @due.append(rows.map(each => (each, rule.to)))
  }
}

// Returns the cells that have come due since the last call, once each, in order of row and column.
// Another rule may have settled some of them already.
pub fn Agenda.take_due(edit self) -> List<(Size, Size)> {
  var cells = replace(edit @due, [])
  cells.sort()
  cells.dedup()
  cells
}
