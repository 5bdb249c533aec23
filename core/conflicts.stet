// Finds the rows whose locked cells can't both be right, by one dependency or through a chain.

import ./chains
import ./keys { is_subset }
import ./tables { Rule, Table, is_known_lock }
import ./violations { Violation }

// Those of the declared rules come first. Each later one sets some new pair against each other.
pub fn find(input: Table, rules: [Rule]) -> List<Violation> {
  rows = List<Size>
    .filled_by(input.rows.size, row => row)
    .filter(row => input.rows[row].any(is_known_lock))
  if rows.is_empty() { return [] }

  var found = violations.find(input, rules, :locked_rows), earlier = copy rules
  for rule in chains.implied_rules(input, rules, rows) {
    if earlier.any(other => other.to == rule.to and is_subset(other.from, rule.from)) { continue }
    for conflict in violations.violations_of(input, rule, :locked_rows) {
      if has_new_pair(input, earlier, rule, conflict) { found.push(conflict) }
    }

    earlier.push(rule)
  }

  found
}

fn has_new_pair(input: Table, earlier: [Rule], rule: Rule, conflict: Violation) -> Bool {
  rows = conflict.sides.flat_map(side => side.rows)
  rows.any(a => rows.any(b => {
    rule.sets_against(input.rows[a], input.rows[b])
      and not earlier.any(other => other.sets_against(input.rows[a], input.rows[b]))
  }))
}
