// Finds the rows whose locked cells can't both be right, by one dependency or through a chain. Only
// the rows that have locks take part, in these steps:
//
// 1. suspects.stet finds the rows that could be in a conflict. Usually there are none, which ends
//    the search. Fallback: if a cycle of rules keeps it from settling, it suspects them all.
// 2. violations.stet lists the conflicts of the declared rules.
// 3. keys.stet finds the sets of locked columns that lead to each column, and chains.stet makes a
//    rule of each. Fallback: if those keys would outnumber the rows, chains.stet finds the rules by
//    comparing every two suspects.
// 4. Each of those rules has its conflicts listed, from among the suspects. repeats.stet drops the
//    ones that set no new pair of rows against each other.
//
// closure.stet says which columns follow from which, for steps 1 and 3, and locks.stet compares
// locked cells.

import ../promises {
  are_in_conflict, breaks_in_scope, locked_value, is_between, is_implied, is_real, locks_differ,
  misses_no_pair, opposes, position, positions, reports_conflicts, share_lock, shared_locks,
}
import ../rules { Rule }
import ../tables { Table }
import ../violations { Violation, has_all_breakers }
import ./chains {
  any_opposes, catches_all, follows_from, is_caught, rules_between_pairs, rules_from_keys,
}
import ./closure { are_rules_of, declared, more_leads_there }
import ./keys { is_subset, keys_by_column }
import ./locks { is_known_lock }
import ./repeats { has_new_pair }
import ./suspects { are_suspects, conflict_in, suspects_by_column }

// Those of the declared rules come first. Each later one sets some new pair against each other.
pub fn find_conflicts(input: Table, rules: [Rule]) -> List<Violation> {
  proved require are_rules_of(input, rules)
  claim reports_conflicts(input, declared(rules), result)

  rows = List<Size>
    .filled_by(input.rows.size, row => row)
    .filter(row => input.rows[row].any(is_known_lock))
  suspects = suspects_by_column(input, rules, rows)
  if suspects.all(each => each.is_empty()) {
    proof none_to_report(input, rules, rows, suspects)
    return []
  }

  var found = violations.find(input, rules, :locked_rows), earlier = copy rules
  prove every rule in rules {
    follows_from(input, rules, rule) and lists_pairs(input, rule, found)
  } by {
    pairs_are_listed(input, rule, found)
  }

  implied = implied_rules(input, rules, rows, suspects)
  for rule in implied {
    invariant are_true(input, rules, found)

    proof breakers_are_suspects(input, rules, rows, suspects, rule)
    more = new_conflicts(input, earlier, rule, suspects[rule.to])
    proof lists_more(input, earlier, rule, found, more)
    found.append(more)
    earlier.push(rule)
  }

  proof are_all_reported(input, rules, implied, found)
  found
}

// Returns enough implied rules to catch every conflict among these rows.
fn implied_rules(input: Table, rules: [Rule], rows: [Size], suspects: [List<Size>]) -> List<Rule> {
  proved require are_rules_of(input, rules) and every row in rows { row < input.rows.size }
  proved require are_suspects(input, rules, rows, suspects)
  claim every rule in result { follows_from(input, rules, rule) }
  claim catches_all(input, rules, result, rows)

  if keys_by_column(input, rules, rows) is some(keys) { return rules_from_keys(input, rules, keys) }

  in_any = Set.of(suspects.flat_map(each => each))
  rules_between_pairs(input, rules, rows.filter(row => in_any.has(row)))
}

// Returns the rule's conflicts that have a pair of rows which no earlier rule sets against each
// other.
fn new_conflicts(input: Table, earlier: [Rule], rule: Rule, suspects: [Size]) -> List<Violation> {
  proved require rule.is_resolved_in(input.columns)
  proved require has_all_breakers(input, rule, :locked_rows, suspects)
  claim every conflict in result {
    conflict.dependency == rule.declared and is_real(input, conflict, :locked_rows)
  }

  claim lists_new_pairs(input, earlier, rule, result)

  if earlier.any(other => other.to == rule.to and is_subset(other.from, rule.from)) { return [] }

  all = violations.violations_of(input, rule, :locked_rows, suspects)
  proof pairs_are_listed(input, rule, all)
  all.filter(
    conflict => has_new_pair(input, earlier, rule, conflict.sides.flat_map(side => side.rows))
  )
}

spec fn has_all_locks(input: Table, rows: [Size]) -> Bool {
  every row, cells in input.rows {
    every column in 0..cells.size { locked_value(cells, column) is none or rows.has(row) }
  }
}

proof fn breakers_are_suspects(
  input: Table,
  rules: [Rule],
  rows: [Size],
  suspects: [List<Size>],
  rule: Rule,
) {
  require are_rules_of(input, rules) and follows_from(input, rules, rule)
  require has_all_locks(input, rows) and are_suspects(input, rules, rows, suspects)
  claim has_all_breakers(input, rule, :locked_rows, suspects.get(rule.to) else [])

  prove every a, one in input.rows {
    every b, other in input.rows {
      if breaks_in_scope(input.columns, rule.declared, one, other, :locked_rows) {
        conflict_in(input, rules, a, b, rule.to) and rows.has(a) and rows.has(b)
      }
    }
  } by {
    prove locks_differ(one, other, rule.to)
    prove every column in rule.from { share_lock(one, other, column) }
    more_leads_there(input, rules, rule.from, shared_locks(one, other), rule.to)
  }
}

proof fn none_to_report(input: Table, rules: [Rule], rows: [Size], suspects: [List<Size>]) {
  require are_rules_of(input, rules) and every each in suspects { each.size == 0 }
  require has_all_locks(input, rows) and are_suspects(input, rules, rows, suspects)
  claim reports_conflicts(input, declared(rules), [])

  prove every rule in rules { misses_no_pair(input, rule.declared, [], :locked_rows) } by {
    breakers_are_suspects(input, rules, rows, suspects, rule)
  }
}

spec fn are_true(input: Table, rules: [Rule], conflicts: [Violation]) -> Bool {
  every conflict in conflicts {
    is_implied(input.columns, declared(rules), conflict.dependency)
      and is_real(input, conflict, :locked_rows)
  }
}

spec fn lists_pairs(input: Table, rule: Rule, conflicts: [Violation]) -> Bool {
  every a, one in input.rows {
    every b, other in input.rows {
      if rule.opposes(one, other) { opposes(conflicts, a, b) }
    }
  }
}

spec fn lists_new_pairs(input: Table, earlier: [Rule], rule: Rule, conflicts: [Violation]) -> Bool {
  every a, one in input.rows {
    every b, other in input.rows {
      if rule.opposes(one, other) { any_opposes(earlier, one, other) or opposes(conflicts, a, b) }
    }
  }
}

proof fn lists_more(
  input: Table,
  earlier: [Rule],
  rule: Rule,
  found: [Violation],
  more: [Violation],
) {
  require every each in earlier { lists_pairs(input, each, found) }
  require lists_new_pairs(input, earlier, rule, more)
  claim lists_pairs(input, rule, found + more)
}

// Rows that are listed together and differ are on different sides.
proof fn pairs_are_listed(input: Table, rule: Rule, conflicts: [Violation]) {
  require rule.is_resolved_in(input.columns)
    and misses_no_pair(input, rule.declared, conflicts, :locked_rows)
  require every conflict in conflicts { is_real(input, conflict, :locked_rows) }
  claim lists_pairs(input, rule, conflicts)
}

proof fn sides_are_in_conflict(input: Table, rules: [Rule], conflict: Violation, a: Int, b: Int) {
  require are_rules_of(input, rules) and 0 <= a < input.rows.size and 0 <= b < input.rows.size
  require is_implied(input.columns, declared(rules), conflict.dependency)
  require is_real(input, conflict, :locked_rows) and is_between(conflict, a, b)
  claim are_in_conflict(input.columns, declared(rules), input.rows[a], input.rows[b])

  spec from = positions(input.columns, conflict.dependency.from)
  spec to = position(input.columns, conflict.dependency.to)
  prove locks_differ(input.rows[a], input.rows[b], to)
  prove every column in from { share_lock(input.rows[a], input.rows[b], column) }
  more_leads_there(input, rules, from, shared_locks(input.rows[a], input.rows[b]), to)
}

proof fn are_all_reported(input: Table, rules: [Rule], implied: [Rule], conflicts: [Violation]) {
  require are_rules_of(input, rules) and are_true(input, rules, conflicts)
  require every rule in rules {
    misses_no_pair(input, rule.declared, conflicts, :locked_rows)
  }

  require every rule in rules { lists_pairs(input, rule, conflicts) }
  require every rule in implied { lists_pairs(input, rule, conflicts) }
  require every a in 0..input.rows.size {
    every b in 0..input.rows.size { is_caught(input, rules, implied, a, b) }
  }

  claim reports_conflicts(input, declared(rules), conflicts)

  prove every conflict in conflicts {
    every a, one in input.rows {
      every b, other in input.rows {
        if is_between(conflict, a, b) {
          are_in_conflict(input.columns, declared(rules), one, other)
        }
      }
    }
  } by {
    sides_are_in_conflict(input, rules, conflict, a, b)
  }
}
