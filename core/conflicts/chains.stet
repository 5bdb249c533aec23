// Works out the rules that chains of dependencies imply between locked columns.

import ../promises { are_in_conflict, shared_locks }
import ../rules { Rule }
import ../tables { Cell, Dependency, Table }
import ./closure { are_rules_of, declared, determined_by, is_within, leads_to, more_leads_there }
import ./keys { Keys }
import ./locks { are_other_locks, are_same_lock, sets_against }

pub spec fn follows_from(input: Table, rules: [Rule], rule: Rule) -> Bool {
  rule.is_resolved_in(input.columns) and leads_to(input, rules, rule.from, rule.to)
}

pub spec fn any_opposes(rules: [Rule], a: [Cell], b: [Cell]) -> Bool {
  any rule in rules { rule.opposes(a, b) }
}

// If the rows are in conflict, they break a declared rule or an implied one.
pub spec fn is_caught(input: Table, rules: [Rule], implied: [Rule], a: Size, b: Size) -> Bool {
  if a < input.rows.size
      and b < input.rows.size
      and are_in_conflict(input.columns, declared(rules), input.rows[a], input.rows[b]) {
    any_opposes(rules, input.rows[a], input.rows[b])
      or any_opposes(implied, input.rows[a], input.rows[b])
  }
}

pub spec fn catches_all(input: Table, rules: [Rule], implied: [Rule], rows: [Size]) -> Bool {
  every a in rows {
    every b in rows { is_caught(input, rules, implied, a, b) }
  }
}

// Returns a rule for each key of each column.
pub fn rules_from_keys(input: Table, rules: [Rule], keys: [Keys]) -> List<Rule> {
  proved require are_rules_of(input, rules)
  proved require every to, its_keys in keys {
    every key in its_keys { leads_to(input, rules, key, to) }
  }

  claim every rule in result { follows_from(input, rules, rule) }
  claim every to, its_keys in keys {
    every key in its_keys { has_rule_within(result, key, to) }
  }

  var found = List<Rule>()
  for to, its_keys in keys {
    for key in its_keys { found.push(shortest_rule(input, rules, key, to)) }
  }

  found
}

pub spec fn has_rule_within(rules: [Rule], key: [Size], to: Int) -> Bool {
  any rule in rules { rule.to == to and is_within(rule.from, key) }
}

// Where the keys outnumber the rows, it's quicker to compare every two rows than to try every key.
pub fn rules_between_pairs(input: Table, rules: [Rule], rows: [Size]) -> List<Rule> {
  proved require are_rules_of(input, rules)
  claim every rule in result { follows_from(input, rules, rule) }
  claim catches_all(input, rules, result, rows)

  var found = Set<Rule>()
  for at, row in rows {
    a = input.rows[row]
    for next, partner in rows[..at] {
      invariant catches_all(input, rules, found.keys(), rows[..at])
      invariant every other in rows[..next] { is_caught(input, rules, found.keys(), row, other) }

      b = input.rows[partner]
      if rules.any(rule => sets_against(rule, a, b)) { continue }
      if rule_between(input, rules, a, b) is some(rule) { found.add(rule) }
    }

    prove every other in rows[..at] { is_caught(input, rules, found.keys(), other, row) } by {
      is_caught_both_ways(input, rules, found.keys(), row, other)
    }
  }

  found.into_list()
}

proof fn is_caught_both_ways(input: Table, rules: [Rule], implied: [Rule], a: Size, b: Size) {
  require are_rules_of(input, rules) and is_caught(input, rules, implied, a, b)
  claim is_caught(input, rules, implied, b, a)

  if a < input.rows.size and b < input.rows.size {
    prove shared_locks(input.rows[a], input.rows[b]) == shared_locks(input.rows[b], input.rows[a])
  }
}

// Returns an implied rule that the locked cells of two rows break, if there is one.
fn rule_between(input: Table, rules: [Rule], a: [Cell], b: [Cell]) -> Rule? {
  proved require are_rules_of(input, rules) and a.size == input.columns.size and b.size == a.size
  claim match result {
    some(rule) => follows_from(input, rules, rule) and rule.opposes(a, b)
    none => not are_in_conflict(input.columns, declared(rules), a, b)
  }

  same = List<Size>
    .filled_by(a.size, column => column)
    .filter(column => are_same_lock(a[column], b[column]))
  prove every column in shared_locks(a, b) { same.has(column) }
  prove every column in 0..a.size {
    if leads_to(input, rules, shared_locks(a, b), column) { leads_to(input, rules, same, column) }
  }

  known = determined_by(input, rules, same).keys()
  to = try known.first_where(column => are_other_locks(a[column], b[column]))
  shortest_rule(input, rules, same, to)
}

// Puts the key in the table's order, and drops each column that the chain can do without.
fn shortest_rule(input: Table, rules: [Rule], key: [Size], to: Size) -> Rule {
  proved require are_rules_of(input, rules) and leads_to(input, rules, key, to)
  claim follows_from(input, rules, result) and result.to == to and is_within(result.from, key)

  var from = key.sorted()
  proof more_leads_there(input, rules, key, from, to)
  for spare in key {
    others = from.filter(column => column != spare)
    if determined_by(input, rules, others).has(to) { from = others }
  }

  names = from.map(column => input.columns[column])
  Rule { from, to, declared: Dependency { from: names, to: input.columns[to] } }
}
