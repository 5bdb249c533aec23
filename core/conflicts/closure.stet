// Follows chains of dependencies from a set of columns.

import ../promises { Columns, determines, position }
import ../rules { Rule }
import ../tables { Dependency, Table }

pub spec fn declared(rules: [Rule]) -> [Dependency] { rules.map(rule => rule.declared) }

// The table's columns have distinct names, its rows are full, and the rules are about it.
pub spec fn are_rules_of(input: Table, rules: [Rule]) -> Bool {
  (every at, name in input.columns { position(input.columns, name) == at })
    and (every cells in input.rows { cells.size == input.columns.size })
    and every rule in rules { rule.is_resolved_in(input.columns) }
}

pub spec fn is_within(part: [Int], whole: [Int]) -> Bool {
  every column in part { whole.has(column) }
}

pub spec fn leads_to(input: Table, rules: [Rule], from: [Int], to: Int) -> Bool {
  determines(input.columns, declared(rules), from, to)
}

// Returns these columns and all that they determine, each after those that it follows from.
pub fn determined_by(input: Table, rules: [Rule], start: [Size]) -> Set<Size> {
  proved require are_rules_of(input, rules)
  claim every column: Size { result.has(column) == leads_to(input, rules, start, column) }

  var known = Set.of(start), has_grown = true
  proof leads_to_itself(input, rules, start)
  while has_grown {
    invariant every column in known { leads_to(input, rules, start, column) }
    invariant every column in start { known.has(column) }
    invariant has_grown or every rule in rules { is_followed(rule, known) }

    has_grown = false
    for at, rule in rules {
      invariant every column in known { leads_to(input, rules, start, column) }
      invariant every column in start { known.has(column) }
      invariant has_grown or every done in rules[..at] { is_followed(done, known) }

      if not rule.from.all(column => known.has(column)) { continue }
      proof leads_on(input, rules, start, rule)
      if known.add(rule.to) { has_grown = true }
    }
  }

  prove every column: Size {
    if leads_to(input, rules, start, column) { known.has(column) }
  } by {
    stays_within(input, rules, start, column, Columns { positions: known.keys() })
  }

  known
}

spec fn is_followed(rule: Rule, known: Set<Size>) -> Bool {
  if every column in rule.from { known.has(column) } { known.has(rule.to) }
}

pub spec fn is_closed_under(rules: [Rule], known: [Int]) -> Bool {
  every rule in rules {
    if every column in rule.from { known.has(column) } { known.has(rule.to) }
  }
}

pub proof fn leads_to_itself(input: Table, rules: [Rule], from: [Int]) {
  claim every column in from { leads_to(input, rules, from, column) }
}

pub proof fn leads_on(input: Table, rules: [Rule], from: [Int], rule: Rule) {
  require are_rules_of(input, rules) and rules.has(rule)
  require every column in rule.from { leads_to(input, rules, from, column) }
  claim leads_to(input, rules, from, rule.to)
}

pub proof fn more_leads_there(input: Table, rules: [Rule], from: [Int], more: [Int], to: Int) {
  require leads_to(input, rules, from, to) and is_within(from, more)
  claim leads_to(input, rules, more, to)
}

pub proof fn stays_within(input: Table, rules: [Rule], from: [Int], to: Int, known: Columns) {
  require are_rules_of(input, rules) and leads_to(input, rules, from, to)
  require is_closed_under(rules, known.positions) and is_within(from, known.positions)
  claim known.positions.has(to)
}
