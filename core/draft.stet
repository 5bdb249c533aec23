// A table whose unknown cells are being filled, and what its other rows say about them.

import ./changes { Evidence }
import ./promises { breaks, is_offer, says, value_at, with_value }
import ./tables { Cell, Dependency, Rule, Table }
import ./tally { Backers, Entry, Tally, are_backers, is_entry }

pub type Draft {
  pub readonly contents: Table,
  pub readonly rules: List<Rule>,
  // One for each rule.
  tallies: List<Tally>,
}
  claim every rule in @rules { rule.is_resolved_in(@contents.columns) }
  claim @tallies.size == @rules.size
  claim every index, each in @tallies { is_tally_of(@contents.rows, @rules[index], each.entries) }

spec fn is_entry_of(cells: [Cell], rule: Rule, each: Entry?) -> Bool {
  match each {
    some(entry) => rule.compares(cells)
      and entry.key == rule.key(cells)
      and entry.value == value_at(cells, rule.to)
    none => not rule.compares(cells)
  }
}

spec fn is_tally_of(rows: [List<Cell>], rule: Rule, entries: [Entry?]) -> Bool {
  entries.size == rows.size and every row, cells in rows { is_entry_of(cells, rule, entries[row]) }
}

pub fn Draft.new(input: Table, rules: [Rule]) -> Draft {
  proved require every rule in rules { rule.is_resolved_in(input.columns) }
  claim result.contents == input and result.rules == rules

  Draft { contents: input, rules: copy rules, tallies: rules.map(rule => tally_of(input, rule)) }
}

fn tally_of(input: Table, rule: Rule) -> Tally {
  claim is_tally_of(input.rows, rule, result.entries)

  var found = Tally.new(input.rows.size)
  for row, cells in input.rows {
    invariant found.entries.size == input.rows.size
    invariant every later in row..input.rows.size { found.entries[later] is none }

    count_row(edit found, rule, row, cells)
  }

  found
}

fn count_row(edit found: Tally, rule: Rule, row: Size, cells: [Cell]) {
  proved require row < found.entries.size and found.entries[row] is none
  claim found.entries.size == old found.entries.size
    and is_entry_of(cells, rule, found.entries[row])
  claim found.entries == (old found.entries).with_item_at(row, found.entries[row])

  value = cells[rule.to].value else return
  found.add(row, rule.key_in(cells) else return, value)
}

pub fn Draft.is_unknown(self, row: Size, column: Size) -> Bool {
  @contents.rows[row][column].value is none
}

// Fills a cell. No rule that reads it could compare its row before, so none counts the row twice.
pub fn Draft.write(edit self, row: Size, column: Size, value: Str) {
  require @is_unknown(row, column)
  claim @rules == old @rules and @contents.columns == old @contents.columns
  claim @contents.rows == with_value(old @contents.rows, row, column, value)

  @contents.rows[row][column].value = value
  for index, rule in @rules {
    invariant @tallies.size == @rules.size
    invariant every at, each in @tallies {
      is_tally_of(
        if at < index { @contents.rows } else { old @contents.rows },
        @rules[at],
        each.entries,
      )
    }

    if rule.reads(column) {
      count_row(edit @tallies[index], rule, row, @contents.rows[row])
    }
  }
}

// Returns the rows that have this key under a rule, and the first value that was counted with it.
pub fn Draft.first_backers(self, rule: Size, key: List<Text>) -> read Backers? {
  @tallies[rule].get(key)?.first
}

// Returns the values that other rows offer an unknown cell, in the order of the rules, and at most
// two for each rule.
pub fn Draft.offers(self, row: Size, column: Size) -> List<Evidence> {
  proved require row < @contents.rows.size and value_at(@contents.rows[row], column) is none
  claim every evidence in result { @is_offered(row, column, evidence) }

  var found = List<Evidence>()
  for index, rule in @rules {
    if rule.to != column { continue }
    key = rule.key_in(@contents.rows[row]) else continue
    sides = @tallies[index].get(key) else continue
    proof entries_match_rows(@contents, rule, @tallies[index].entries, key, sides.first.value)
    found.push(offer(rule, key, sides.first))
    if sides.second is some(second) {
      proof entries_match_rows(@contents, rule, @tallies[index].entries, key, second.value)
      found.push(offer(rule, key, second))
    }
  }

  found
}

pub spec fn Draft.is_offered(self, row: Int, column: Int, evidence: Evidence) -> Bool {
  is_offer(@contents.columns, @contents.rows, row, column, evidence)
    and any rule in @rules { rule.declared == evidence.dependency }
}

fn offer(rule: Rule, key: [Text], backers: Backers) -> Evidence {
  Evidence {
    dependency: rule.declared,
    key: copy key,
    value: backers.value,
    witness: backers.earliest,
    support: backers.count,
  }
}

proof fn entries_match_rows(
  contents: Table,
  rule: Rule,
  entries: [Entry?],
  key: [Text],
  value: Text,
) {
  require rule.is_resolved_in(contents.columns) and is_tally_of(contents.rows, rule, entries)
  claim every row, cells in contents.rows {
    is_entry(entries[row], key, value) == says(contents.columns, rule.declared, cells, key, value)
  }

  claim entries.count(each => is_entry(each, key, value))
    == contents.rows.count(cells => says(contents.columns, rule.declared, cells, key, value))
}

// The cell has the value, and its row breaks no rule that reads its column.
pub spec fn Draft.fits(self, row: Int, column: Int, value: Text) -> Bool {
  0 <= row < @contents.rows.size
    and value_at(@contents.rows[row], column) == value
    and every rule in @rules { spares(@contents, rule, @contents.rows[row], column) }
}

pub spec fn spares(contents: Table, rule: Rule, cells: [Cell], column: Int) -> Bool {
  if rule.to == column or any each in rule.from { each == column } {
    every other in contents.rows { not breaks(contents.columns, rule.declared, cells, other) }
  }
}

proof fn agreeing_entries_spare(
  contents: Table,
  rule: Rule,
  entries: [Entry?],
  cells: [Cell],
  column: Int,
) {
  require rule.is_resolved_in(contents.columns) and is_tally_of(contents.rows, rule, entries)
  claim if every each in entries {
    if each is some(entry) and entry.key == rule.key(cells) {
      entry.value == value_at(cells, rule.to)
    }
  } {
    spares(contents, rule, cells, column)
  }

  claim rule.compares(cells) or spares(contents, rule, cells, column)
}

// With this value in the cell, would its row and another break a dependency that names its column?
// If so, returns the first such dependency and the other row.
pub fn Draft.clash(self, row: Size, column: Size, value: Str) -> (Dependency, Size)? {
  claim row < @contents.rows.size
  claim if result is none and value_at(@contents.rows[row], column) == value {
    @fits(row, column, value)
  }

  var cells = copy @contents.rows[row]
  cells[column].value = value
  prove if value_at(@contents.rows[row], column) == value { cells == @contents.rows[row] }
  for index, rule in @rules {
    invariant every done in @rules[..index] { spares(@contents, done, cells, column) }

    proof agreeing_entries_spare(@contents, rule, @tallies[index].entries, cells, column)
    if not rule.reads(column) { continue }
    key = rule.key_in(cells) else continue
    own = cells[rule.to].value else continue
    if @tallies[index].against(key, own) is some(other) { return (rule.declared, other) }
  }

  none
}
