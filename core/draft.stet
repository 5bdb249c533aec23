// A table whose unknown cells are being filled, and what its other rows say about them.

import ./changes { Evidence }
import ./tables { Cell, Dependency, Rule, Table }
import ./tally { Backers, Tally }

pub type Draft {
  pub readonly contents: Table,
  pub readonly rules: List<Rule>,
  // One for each rule.
  tallies: List<Tally>,
}

pub fn Draft.new(input: Table, rules: [Rule]) -> Draft {
  Draft { contents: input, rules: copy rules, tallies: rules.map(rule => tally_of(input, rule)) }
}

fn tally_of(input: Table, rule: Rule) -> Tally {
  var found = Tally.new()
  for row, cells in input.rows { count_row(edit found, rule, row, cells) }
  found
}

fn count_row(edit found: Tally, rule: Rule, row: Size, cells: [Cell]) {
  value = cells[rule.to].value else return
  found.add(row, rule.key_in(cells) else return, value)
}

pub fn Draft.is_unknown(self, row: Size, column: Size) -> Bool {
  @contents.rows[row][column].value is none
}

// Fills a cell. No rule that reads it could compare its row before, so none counts the row twice.
pub fn Draft.write(edit self, row: Size, column: Size, value: Str) {
  require @is_unknown(row, column)

  @contents.rows[row][column].value = value
  for index, rule in @rules {
    if rule.reads(column) {
      count_row(edit @tallies[index], rule, row, @contents.rows[row])
    }
  }
}

// Returns the rows that have this key under a rule, and the first value that was counted with it.
pub fn Draft.first_backers(self, rule: Size, key: List<Text>) -> read Backers? {
  @tallies[rule].get(key)?.first
}

// Returns the values that other rows offer an unknown cell, in the order of the rules, and at most
// two for each rule.
pub fn Draft.offers(self, row: Size, column: Size) -> List<Evidence> {
  var found = List<Evidence>()
  for index, rule in @rules {
    if rule.to != column { continue }
    key = rule.key_in(@contents.rows[row]) else continue
    sides = @tallies[index].get(key) else continue
    found.push(offer(rule, key, sides.first))
    if sides.second is some(second) { found.push(offer(rule, key, second)) }
  }

  found
}

fn offer(rule: Rule, key: [Text], backers: Backers) -> Evidence {
  Evidence {
    dependency: rule.declared,
    key: copy key,
    value: backers.value,
    witness: backers.earliest,
    support: backers.count,
  }
}

// With this value in the cell, would its row and another break a dependency that names its column?
// If so, returns the first such dependency and the other row.
pub fn Draft.clash(self, row: Size, column: Size, value: Str) -> (Dependency, Size)? {
  var cells = copy @contents.rows[row]
  cells[column].value = value
  for index, rule in @rules {
    if not rule.reads(column) { continue }
    key = rule.key_in(cells) else continue
    own = cells[rule.to].value else continue
    if @tallies[index].against(key, own) is some(other) { return (rule.declared, other) }
  }

  none
}
