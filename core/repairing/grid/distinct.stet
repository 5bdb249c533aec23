// Picks the rules that a repair has to work on.

import ../../rules { Rule }

// Leaves out the rules that can't be broken, and the repeats. A repeat would give each group a
// twin, and an appeal could only win by changing both.
pub fn distinct_rules(rules: [Rule]) -> List<Rule> {
  claim every rule in result { rules.has(rule) }
  claim every rule in rules { is_covered(rule, result) }

  var kept = List<Rule>()
  for rule in rules {
    if not rule.from.has(rule.to) and not kept.any(other => is_repeat(rule, other)) {
      kept.push(rule)
    }
  }

  kept
}

fn is_repeat(a: Rule, b: Rule) -> Bool {
  claim result == are_alike(a, b)

  a.to == b.to
    and a.from.all(column => b.from.has(column))
    and b.from.all(column => a.from.has(column))
}

pub spec fn are_alike(a: Rule, b: Rule) -> Bool {
  a.to == b.to
    and (every column in a.from { b.from.has(column) })
    and every column in b.from { a.from.has(column) }
}

pub spec fn is_covered(rule: Rule, kept: [Rule]) -> Bool {
  rule.from.has(rule.to) or any other in kept { are_alike(rule, other) }
}
