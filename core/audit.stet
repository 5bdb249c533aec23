// Checks a finished table against a rule. It works on the text, and not on the search's numbers,
// so a mistake there can't reach the caller as a table that breaks a dependency.

import ./promises { value_at }
import ./tables { Rule, Table }

// Whether no row disagrees with another. With `excuse_locked`, two locked rows may.
pub fn passes(subject: Table, rule: Rule, excuse_locked: Bool) -> Bool {
  claim if result and rule.is_resolved_in(subject.columns) {
    if excuse_locked {
      promises.obeys_where_unlocked(subject, rule.declared)
    } else {
      promises.obeys(subject, rule.declared)
    }
  }

  var values = Map<List<Text>, Text>()
  for row, cells in subject.rows {
    invariant every done in subject.rows[..row] {
      if not (excuse_locked and rule.locks(done)) and rule.compares(done) {
        values.has(rule.key(done))
      }
    }

    if excuse_locked and rule.is_locked_in(cells) { continue }
    key = rule.key_in(cells) else continue
    value = cells[rule.to].value else continue
    if not values.has(key) { values[key] = value }
  }

  for row, cells in subject.rows {
    invariant every done in subject.rows[..row] {
      if rule.compares(done) and values.has(rule.key(done)) {
        values.get(rule.key(done)) == value_at(done, rule.to)
      }
    }

    key = rule.key_in(cells) else continue
    value = cells[rule.to].value else continue
    if values.get(key) is some(expected) and expected != value { return false }
  }

  true
}
