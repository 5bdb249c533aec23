// Works out the rules that chains of dependencies imply between locked columns.

import ./keys { keys_by_column }
import ./tables { Cell, Dependency, Rule, Table, are_other_locks, are_same_lock }

// Returns enough implied rules that any two of these rows that are in conflict break one, or else a
// declared rule.
pub fn implied_rules(input: Table, rules: [Rule], rows: [Size]) -> List<Rule> {
  keys = keys_by_column(input, rules, rows) else return rules_between_pairs(input, rules, rows)
  var found = List<Rule>()
  for to, its_keys in keys {
    for key in its_keys { found.push(shortest_rule(input, rules, key.sorted(), to)) }
  }

  found
}

// Where the keys outnumber the rows, it's quicker to compare every two rows than to try every key.
fn rules_between_pairs(input: Table, rules: [Rule], rows: [Size]) -> List<Rule> {
  var found = List<Rule>()
  for at, row in rows {
    a = input.rows[row]
    for earlier in rows[..at] {
      b = input.rows[earlier]
      if rules.any(rule => rule.sets_against(a, b)) { continue }
      if found.any(rule => rule.sets_against(a, b)) { continue }
      if rule_between(input, rules, a, b) is some(rule) { found.push(rule) }
    }
  }

  found
}

// Returns an implied rule that the locked cells of two rows break, if there is one.
fn rule_between(input: Table, rules: [Rule], a: [Cell], b: [Cell]) -> Rule? {
  same = List<Size>
    .filled_by(a.size, column => column)
    .filter(column => are_same_lock(a[column], b[column]))
  known = determined_by(rules, same).keys()
  to = try known.first_where(column => are_other_locks(a[column], b[column]))
  shortest_rule(input, rules, same, to)
}

// Drops each column of the key that the chain can do without.
fn shortest_rule(input: Table, rules: [Rule], key: [Size], to: Size) -> Rule {
  var from = copy key
  for spare in key {
    others = from.filter(column => column != spare)
    if determined_by(rules, others).has(to) { from = others }
  }

  names = from.map(column => input.columns[column])
  Rule { from, to, declared: Dependency { from: names, to: input.columns[to] } }
}

// Returns these columns and all that they determine, each after those that it follows from.
fn determined_by(rules: [Rule], start: [Size]) -> Set<Size> {
  var known = Set.of(start), has_grown = true
  while has_grown {
    has_grown = false
    for rule in rules {
      if rule.from.all(column => known.has(column)) and known.add(rule.to) { has_grown = true }
    }
  }

  known
}
