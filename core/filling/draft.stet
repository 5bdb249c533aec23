// A table whose unknown cells are being filled, and what its other rows say about them.

import ../evidence { Evidence }
import ../ledger { Backing, Entry, Ledger, is_support }
import ../promises { breaks, is_offer, says, value_at, with_value }
import ../rules { Rule }
import ../tables { Cell, Dependency, Table }

pub type Draft {
  pub readonly contents: Table,
  pub readonly rules: List<Rule>,
  // One for each rule.
  ledgers: List<Ledger<Text>>,
}
  claim every rule in @rules { rule.is_resolved_in(@contents.columns) }
  claim @ledgers.size == @rules.size
  claim every index, each in @ledgers {
    each.choice is :earliest_row and is_ledger_of(@contents.rows, @rules[index], each.entries)
  }

spec fn is_entry_of(cells: [Cell], rule: Rule, each: Entry<Text>?) -> Bool {
  match each {
    some(entry) => rule.compares(cells)
      and entry.key == rule.key(cells)
      and entry.value == value_at(cells, rule.to)
      and entry.counts
    none => not rule.compares(cells)
  }
}

spec fn is_ledger_of(rows: [List<Cell>], rule: Rule, entries: [Entry<Text>?]) -> Bool {
  entries.size == rows.size and every row, cells in rows { is_entry_of(cells, rule, entries[row]) }
}

pub fn Draft.new(input: Table, rules: [Rule]) -> Draft {
  proved require every rule in rules { rule.is_resolved_in(input.columns) }
  claim result.contents == input and result.rules == rules

  Draft { contents: input, rules: copy rules, ledgers: rules.map(rule => ledger_of(input, rule)) }
}

fn ledger_of(input: Table, rule: Rule) -> Ledger<Text> {
  claim result.choice is :earliest_row and is_ledger_of(input.rows, rule, result.entries)

  var found = Ledger<Text>.new(input.rows.size, :earliest_row)
  for row, cells in input.rows {
    invariant found.entries.size == input.rows.size
    invariant every later in row..input.rows.size { found.entries[later] is none }

    count_row(edit found, rule, row, cells)
  }

  found
}

fn count_row(edit found: Ledger<Text>, rule: Rule, row: Size, cells: [Cell]) {
  proved require row < found.entries.size and found.entries[row] is none
  claim found.entries.size == old found.entries.size
    and is_entry_of(cells, rule, found.entries[row])
  claim found.entries == (old found.entries).with_item_at(row, found.entries[row])

  value = cells[rule.to].value else return
  found.enroll(row, rule.key_in(cells) else return, value, counts: true)
}

pub fn Draft.is_unknown(self, row: Size, column: Size) -> Bool {
  @contents.rows[row][column].value is none
}

// Fills a cell. No rule that reads it could compare its row before, so none counts the row twice.
pub fn Draft.write(edit self, row: Size, column: Size, value: Str) {
  require @is_unknown(row, column)
  claim @rules == old @rules and @contents.columns == old @contents.columns
  claim @contents.rows == with_value(old @contents.rows, row, column, value)

  @contents.rows[row][column].value = value
  for index, rule in @rules {
    invariant @ledgers.size == @rules.size
    invariant every at, each in @ledgers {
      is_ledger_of(
        if at < index { @contents.rows } else { old @contents.rows },
        @rules[at],
        each.entries,
      )
    }

    if rule.reads(column) {
      count_row(edit @ledgers[index], rule, row, @contents.rows[row])
    }
  }
}

// Returns the rows that have this key under a rule, and the first value that was counted with it.
pub fn Draft.first_backing(self, rule: Size, key: List<Text>) -> read Backing<Text>? {
  @ledgers[rule].first(key)
}

// Returns the values that other rows offer an unknown cell, in the order of the rules, and at most
// two for each rule.
pub fn Draft.offers(self, row: Size, column: Size) -> List<Evidence> {
  proved require row < @contents.rows.size and value_at(@contents.rows[row], column) is none
  claim every evidence in result { @is_offered(row, column, evidence) }

  var found = List<Evidence>()
  for index, rule in @rules {
    if rule.to != column { continue }
    key = rule.key_in(@contents.rows[row]) else continue
    sides = @ledgers[index].get(key) else continue
    proof entries_match_rows(@contents, rule, @ledgers[index].entries, key, sides.first.value)
    found.push(offer(rule, key, sides.first))
    if sides.second is some(second) {
      proof entries_match_rows(@contents, rule, @ledgers[index].entries, key, second.value)
      found.push(offer(rule, key, second))
    }
  }

  found
}

pub spec fn Draft.is_offered(self, row: Int, column: Int, evidence: Evidence) -> Bool {
  is_offer(@contents.columns, @contents.rows, row, column, evidence)
    and any rule in @rules { rule.declared == evidence.dependency }
}

fn offer(rule: Rule, key: [Text], backing: Backing<Text>) -> Evidence {
  Evidence {
    dependency: rule.declared,
    key: copy key,
    value: backing.value,
    witness: backing.witness,
    support: backing.support,
  }
}

proof fn entries_match_rows(
  contents: Table,
  rule: Rule,
  entries: [Entry<Text>?],
  key: [Text],
  value: Text,
) {
  require rule.is_resolved_in(contents.columns) and is_ledger_of(contents.rows, rule, entries)
  claim every row, cells in contents.rows {
    is_support(entries[row], key, value) == says(contents.columns, rule.declared, cells, key, value)
  }

  claim entries.count(each => is_support(each, key, value))
    == contents.rows.count(cells => says(contents.columns, rule.declared, cells, key, value))
}

// The cell has the value, and its row breaks no rule that reads its column.
pub spec fn Draft.fits(self, row: Int, column: Int, value: Text) -> Bool {
  0 <= row < @contents.rows.size
    and value_at(@contents.rows[row], column) == value
    and every rule in @rules { spares(@contents, rule, @contents.rows[row], column) }
}

pub spec fn spares(contents: Table, rule: Rule, cells: [Cell], column: Int) -> Bool {
  if rule.to == column or any each in rule.from { each == column } {
    every other in contents.rows { not breaks(contents.columns, rule.declared, cells, other) }
  }
}

proof fn agreeing_entries_spare(
  contents: Table,
  rule: Rule,
  entries: [Entry<Text>?],
  cells: [Cell],
  column: Int,
) {
  require rule.is_resolved_in(contents.columns) and is_ledger_of(contents.rows, rule, entries)
  claim if every each in entries {
    if each is some(entry) and entry.key == rule.key(cells) {
      entry.value == value_at(cells, rule.to)
    }
  } {
    spares(contents, rule, cells, column)
  }

  claim rule.compares(cells) or spares(contents, rule, cells, column)
}

// With this value in the cell, would its row and another break a dependency that names its column?
// If so, returns the first such dependency and the other row.
pub fn Draft.clash(self, row: Size, column: Size, value: Str) -> (Dependency, Size)? {
  claim row < @contents.rows.size
  claim if result is none and value_at(@contents.rows[row], column) == value {
    @fits(row, column, value)
  }

  var cells = copy @contents.rows[row]
  cells[column].value = value
  prove if value_at(@contents.rows[row], column) == value { cells == @contents.rows[row] }
  for index, rule in @rules {
    invariant every done in @rules[..index] { spares(@contents, done, cells, column) }

    proof agreeing_entries_spare(@contents, rule, @ledgers[index].entries, cells, column)
    if not rule.reads(column) { continue }
    key = rule.key_in(cells) else continue
    own = cells[rule.to].value else continue
    if @ledgers[index].against(key, own) is some(other) { return (rule.declared, other.witness) }
  }

  none
}
