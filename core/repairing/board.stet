// The repaired table. It starts with the freed cells unknown, and gives as many of them a value as
// it can.
//
// A plan only consults the verdicts, so it can't tell whether a row still backs a verdict, or
// whether two repaired rows meet in a new group. The board checks each value against the rows
// themselves. A cell only ever goes from unknown to known, so a row that backs a value goes on
// backing it.

import ../ledger { Backing, Entry, Ledger, is_backed }
import ../rules { Rule }
import ./grid/grid {
  Grid, Value, is_compared, is_number, key_and_value, key_numbers, key_of, knows_key, number_at,
}
import ./grid/sheet { Sheet }

pub data Place { row: Size, column: Size }

// A rule and a key, under which other rows contradict a cell's old value.
pub data Grounds { rule: Size, key: List<Value>, backing: Backing<Value> }

pub type Board {
  pub readonly grid: read Grid,
  pub readonly freed: ProofOnly<List<Place>>,
  pub readonly values: Sheet<Value?>,
  // One for each rule. Only locked rows can give a key a second value.
  pub readonly ledgers: List<Ledger<Value>>,
  // The rule that supplied each new value.
  suppliers: Map<Place, Size> = Map(),
}
  claim every place in @freed { @grid.may_change(place.row, place.column) }
  claim is_drawn_from(@grid, @freed, @values.rows)
  claim every rule in @grid.rules { is_obeyed(@grid, rule, @values.rows) }
  claim @ledgers.size == @grid.rules.size
  claim every index, ledger in @ledgers {
    is_up_to_date(ledger, @grid, @grid.rules[index], @values.rows)
  }
  claim every place, index in @suppliers {
    is_supplied(@grid, @values.rows, @ledgers, place, index)
  }
  claim every row, values in @values.rows {
    every column, value in values {
      value is none or value == @grid.number(row, column) or @suppliers.has(Place { row, column })
    }
  }

// The cell has the value that the rule dictates for the row's key, which some row had in the input.
spec fn is_supplied(
  grid: Grid,
  rows: [List<Value?>],
  ledgers: [Ledger<Value>],
  place: Place,
  index: Size,
) -> Bool {
  if index >= grid.rules.size or index >= ledgers.size or place.row >= rows.size { return false }
  rule = grid.rules[index]
  rule.to == place.column
    and not rule.from.has(rule.to)
    and knows_key(rule, rows[place.row])
    and number_at(rows[place.row], rule.to) is some(value)
    and ledgers[index].vouches_for(key_numbers(rule, rows[place.row]), value)
}

// Only freed cells differ from the grid, and each known one has a number of its own column.
spec fn is_drawn_from(grid: Grid, freed: [Place], rows: [List<Value?>]) -> Bool {
  rows.size == grid.height and every row, values in rows {
    values.size == grid.width and every column, value in values {
      (value == grid.number(row, column) or is_among(freed, row, column))
        and if value is some(number) { is_number(grid.input, column, number) }
    }
  }
}

pub spec fn is_among(places: [Place], row: Int, column: Int) -> Bool {
  any place in places { place.row == row and place.column == column }
}

pub spec fn disagree(rule: Rule, a: [Value?], b: [Value?]) -> Bool {
  is_compared(rule, a)
    and is_compared(rule, b)
    and key_numbers(rule, a) == key_numbers(rule, b)
    and number_at(a, rule.to) != number_at(b, rule.to)
}

// No two rows disagree unless both are locked.
pub spec fn is_obeyed(grid: Grid, rule: Rule, rows: [List<Value?>]) -> Bool {
  rows.size == grid.height and every a, one in rows {
    every other in rows {
      rule.locks(grid.input.rows[a]) or not disagree(rule, one, other)
    }
  }
}

spec fn is_entry(each: Entry<Value>?, grid: Grid, rule: Rule, row: Int, values: [Value?]) -> Bool {
  (each is not none) == is_compared(rule, values)
    and if each is some(entry) {
      entry.key == key_numbers(rule, values)
        and entry.value == number_at(values, rule.to)
        and entry.counts == (grid.number(row, rule.to) == entry.value)
    }
}

spec fn is_up_to_date(ledger: Ledger<Value>, grid: Grid, rule: Rule, rows: [List<Value?>]) -> Bool {
  ledger.entries.size == rows.size
    and every row, values in rows { is_entry(ledger.entries[row], grid, rule, row, values) }
}

pub spec fn clears_clashes(grid: Grid, freed: [Place]) -> Bool {
  every rule in grid.rules { clears_rule(grid, rule, freed) }
}

// Without the freed cells, no two rows disagree unless both are locked.
pub spec fn clears_rule(grid: Grid, rule: Rule, freed: [Place]) -> Bool {
  every a, one in grid.values.rows {
    every b, other in grid.values.rows {
      if disagree(rule, one, other) {
        rule.locks(grid.input.rows[a]) or touches(freed, rule, a) or touches(freed, rule, b)
      }
    }
  }
}

pub spec fn touches(freed: [Place], rule: Rule, row: Int) -> Bool {
  any place in freed {
    place.row == row and (place.column == rule.to or rule.from.has(place.column))
  }
}

pub fn Board.new(grid: Grid, freed: [Place]) -> Board {
  proved require every place in freed { grid.may_change(place.row, place.column) }
  proved require clears_clashes(grid, freed)
  claim identical(result.grid, grid) and result.freed == freed

  values = blanked(grid, freed)
  var board = Board {
    grid,
    freed: proof_only(freed),
    values,
    ledgers: grid.rules.map(rule => ledger_for(grid, values, rule)),
  }

  // New values go in first, since an old one that is put back could block a planned correction.
  board.fill_all(freed)
  costs = freed.map(place => (place, board.cost(place)))
  for (place, _) in costs.sorted_by(each => -each.1) {
    if board.get(place) is none {
      _ = board.try_put(place, board.old_value(place), supplier: none)
    }
  }

  board.fill_all(freed)
  board
}

fn blanked(grid: Grid, freed: [Place]) -> Sheet<Value?> {
  proved require clears_clashes(grid, freed)
  claim is_drawn_from(grid, freed, result.rows)
  claim every rule in grid.rules { is_obeyed(grid, rule, result.rows) }

  var values = copy grid.values
  for at, place in freed {
    invariant every row, cells in values.rows {
      cells.size == grid.width and every column, value in cells {
        value == if is_among(freed[..at], row, column) { none } else { grid.number(row, column) }
      }
    }

    values.set(place.row, place.column, none)
  }

  prove every rule in grid.rules {
    every row, cells in values.rows {
      if is_compared(rule, cells) {
        not touches(freed, rule, row) and reads_alike(rule, cells, grid.values.rows[row])
      }
    }
  }

  values
}

spec fn reads_alike(rule: Rule, a: [Value?], b: [Value?]) -> Bool {
  is_compared(rule, a) == is_compared(rule, b)
    and key_numbers(rule, a) == key_numbers(rule, b)
    and number_at(a, rule.to) == number_at(b, rule.to)
}

fn ledger_for(grid: Grid, values: Sheet<Value?>, rule: Rule) -> Ledger<Value> {
  proved require values.rows.size == grid.height
  claim is_up_to_date(result, grid, rule, values.rows)

  var ledger = Ledger<Value>.new(grid.height, :first_enrolled)
  for row in 0..grid.height {
    invariant every at, entry in ledger.entries {
      if at < row { is_entry(entry, grid, rule, at, values.rows[at]) } else { entry is none }
    }

    enroll(edit ledger, grid, rule, row, values.row(row))
  }

  ledger
}

// Records what a row says under a rule, if it knows all the cells that the rule reads. It only
// counts as support for a value that it had in the input.
fn enroll(edit ledger: Ledger<Value>, grid: Grid, rule: Rule, row: Size, values: [Value?]) {
  proved require row < grid.height and row < ledger.entries.size and ledger.entries[row] is none
  claim ledger.entries.size == old ledger.entries.size
  claim ledger.entries == (old ledger.entries).with_item_at(row, ledger.entries[row])
  claim is_entry(ledger.entries[row], grid, rule, row, values)
  claim ledger.vouches_for_all_of(old ledger)

  (key, value) = key_and_value(rule, values) else return
  ledger.enroll(row, key, value, counts: grid.row(row)[rule.to] == value)
}

pub spec fn Board.number(self, row: Int, column: Int) -> Value? {
  if 0 <= row < @values.rows.size { number_at(@values.rows[row], column) } else { none }
}

pub fn Board.get(self, place: Place) -> Value? {
  claim place.row < @grid.height and place.column < @grid.width
  claim result == @number(place.row, place.column)

  @row(place.row)[place.column]
}

pub fn Board.old_value(self, place: Place) -> Value {
  @grid.row(place.row)[place.column] else panic("only a known cell is freed")
}

pub fn Board.cost(self, place: Place) -> Int {
  // So the lock isn't kept by the panic below, which can't be reached.
  proved require @grid.may_change(place.row, place.column)

  @grid.weight(place.row, place.column) else panic("a locked cell is never freed")
}

// With this value in the cell, the row would have the grounds' key, and not the value that's
// backed.
pub spec fn Board.rules_out(self, grounds: Grounds, place: Place, value: Value) -> Bool {
  if grounds.rule >= @grid.rules.size or place.row >= @grid.height or place.column >= @grid.width {
    return false
  }

  rule = @grid.rules[grounds.rule]
  values = @values.rows[place.row].with_item_at(place.column, value)
  (rule.to == place.column or rule.from.has(place.column))
    and is_compared(rule, values)
    and key_numbers(rule, values) == grounds.key
    and number_at(values, rule.to) != grounds.backing.value
    and is_backed(@ledgers[grounds.rule].entries, grounds.key, grounds.backing)
}

// The grounds rule out the cell's old value, and support its new one if it has one.
pub spec fn Board.explains(self, grounds: Grounds, place: Place) -> Bool {
  @grid.number(place.row, place.column) is some(before)
    and @number(place.row, place.column) != before
    and @rules_out(grounds, place, before)
    and if @number(place.row, place.column) is some(after) {
      @grid.rules[grounds.rule].to == place.column
        and grounds.backing.value == after
        and grounds.backing.support > 0
    }
}

// Says why a changed cell can't have its old value.
pub fn Board.grounds_for(self, place: Place) -> Grounds {
  proved require @number(place.row, place.column) != @grid.number(place.row, place.column)
  claim @explains(result, place)

  old_value = @old_value(place)
  rule = @suppliers.get(place) else {
    return @obstacle(place, old_value) else panic("an old value that fits is put back")
  }

  key = key_of(@grid.rules[rule], @row(place.row)) else panic("a supplier's key is known")
  backing = @ledgers[rule].first(key) else panic("a supplier's key is enrolled")
  spec undone = @values.rows[place.row].with_item_at(place.column, old_value)
  prove key_numbers(@grid.rules[rule], undone) == key
  Grounds { rule, key, backing }
}

fn Board.row(self, row: Size) -> [Value?] { @values.row(row) }

// What a rule lacks before it can supply a value: a cell of the key, or a row that supports one.
type Need = cell(Place) | support(rule: Size, key: List<Value>)

// One new value can complete the key or the support for another, so this goes on until nothing more
// fits. Such a chain can be as long as the table, so a cell is only tried again once a need is met.
fn Board.fill_all(edit self, freed: [Place]) {
  proved require freed == @freed

  // These hold positions in `freed`.
  var due = Deque.of(List<Size>.filled_by(freed.size, at => at)), waiting = Map<Need, Set<Size>>()
  while due.pop_front() is some(at) {
    place = freed[at]
    if @get(place) is not none { continue }
    if @fill(place) {
      for need in @needs_met_by(place) {
        woken = waiting.swap_remove(need) else continue
        for each in woken { due.push_back(each) }
      }
    } else {
      for need in @needs_of(place) { waiting.get_or_insert(need, Set()).add(at) }
    }
  }
}

// A rule whose supported value doesn't fit has no need, since that value never will.
fn Board.needs_of(self, place: Place) -> List<Need> {
  values = @row(place.row)
  var needs = List<Need>()
  for index, rule in @grid.rules {
    if rule.to != place.column { continue }
    if rule.from.first_where(each => values[each] is none) is some(column) {
      needs.push(:cell(Place { row: place.row, column }))
    } else if key_of(rule, values) is some(key) and not @has_support(index, key) {
      needs.push(:support(index, key))
    }
  }

  needs
}

// Returns the needs that may have been met when this cell got its value.
fn Board.needs_met_by(self, place: Place) -> List<Need> {
  var needs: List<Need> = [:cell(place)]
  for index, rule in @grid.rules {
    if not rule.reads(place.column) { continue }
    key = key_of(rule, @row(place.row)) else continue
    if @has_support(index, key) { needs.push(:support(index, key)) }
  }

  needs
}

fn Board.has_support(self, rule: Size, key: List<Value>) -> Bool {
  @ledgers[rule].first(key) is some(backing) and backing.support > 0
}

// Gives an unknown cell the value that a rule dictates, if a row had it in the input and it fits.
// Returns whether the cell is now known.
fn Board.fill(edit self, place: Place) -> Bool {
  proved require @freed.has(place) and @number(place.row, place.column) is none

  for index, rule in @grid.rules {
    if rule.to != place.column { continue }
    key = key_of(rule, @row(place.row)) else continue
    backing = @ledgers[index].first(key) else continue
    if backing.support > 0 and @try_put(place, backing.value, supplier: index) { return true }
  }

  false
}

// Gives an unknown cell a value, unless that would break a rule.
fn Board.try_put(edit self, place: Place, value: Value, supplier: Size?) -> Bool {
  proved require @freed.has(place) and @number(place.row, place.column) is none
  proved require is_number(@grid.input, place.column, value)
  proved require match supplier {
    some(index) => index < @grid.rules.size
      and @grid.rules[index].to == place.column
      and place.row < @grid.height
      and knows_key(@grid.rules[index], @values.rows[place.row])
      and @ledgers[index].vouches_for(
        key_numbers(@grid.rules[index], @values.rows[place.row]),
        value,
      )
    none => value == @grid.number(place.row, place.column)
  }

  claim result or identical(self, old self)

  if @obstacle(place, value) is not none { return false }

  spec before = @values.rows
  @values.set(place.row, place.column, value)
  spec after = @values.rows
  prove every rule in @grid.rules {
    if rule.to == place.column or rule.from.has(place.column) {
      not is_compared(rule, before[place.row])
    } else {
      reads_alike(rule, before[place.row], after[place.row])
    }
  }

  for index, rule in @grid.rules {
    invariant @ledgers.size == @grid.rules.size
    invariant every at, ledger in @ledgers {
      is_up_to_date(ledger, @grid, @grid.rules[at], if at < index { after } else { before })
    }

    invariant every at, ledger in @ledgers { ledger.vouches_for_all_of((old @ledgers)[at]) }

    if rule.reads(place.column) {
      enroll(edit @ledgers[index], @grid, rule, place.row, @values.row(place.row))
    }
  }

  prove every rule in @grid.rules {
    if knows_key(rule, before[place.row]) {
      knows_key(rule, after[place.row])
        and key_numbers(rule, before[place.row]) == key_numbers(rule, after[place.row])
    }
  }

  if supplier is some(index) { @suppliers[place] = index }
  true
}

// Returns rows that would contradict this value in an unknown cell, if there are any.
fn Board.obstacle(self, place: Place, value: Value) -> Grounds? {
  require place.row < @grid.height and place.column < @grid.width
  claim if result is some(grounds) { @rules_out(grounds, place, value) }
  claim if result is none {
    every rule in @grid.rules { @would_fit(rule, place, value) }
  }

  for index in 0..@grid.rules.size {
    if @obstacle_under(index, place, value) is some(grounds) { return grounds }
  }

  none
}

// Returns the rows that would contradict this value in a cell under one rule, if there are any.
pub fn Board.obstacle_under(self, index: Size, place: Place, value: Value) -> Grounds? {
  require place.row < @grid.height and place.column < @grid.width
  claim match result {
    some(grounds) => @rules_out(grounds, place, value)
    none => @would_fit(@grid.rules[index], place, value)
  }

  rule = @grid.rules[index]
  if not rule.reads(place.column) { return none }

  var values = copy @row(place.row)
  values[place.column] = value
  (key, own) = try key_and_value(rule, values)
  backing = try @ledgers[index].against(key, own)
  Grounds { rule: index, key, backing }
}

spec fn Board.would_fit(self, rule: Rule, place: Place, value: Value) -> Bool {
  place.row < @grid.height
    and place.column < @grid.width
    and if rule.to == place.column or rule.from.has(place.column) {
      every other in @values.rows {
        not disagree(rule, @values.rows[place.row].with_item_at(place.column, value), other)
      }
    }
}
