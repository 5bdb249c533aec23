// Finds the rows whose locked cells can't both be right, by one dependency or through a chain.

import ./chains
import ./keys { is_subset }
import ./tables { Cell, Rule, Table, are_same_lock, is_known_lock }
import ./violations { Violation }

// Those of the declared rules come first. Each later one sets some new pair against each other.
pub fn find(input: Table, rules: [Rule]) -> List<Violation> {
  rows = List<Size>
    .filled_by(input.rows.size, row => row)
    .filter(row => input.rows[row].any(is_known_lock))
  if rows.is_empty() { return [] }

  var found = violations.find(input, rules, :locked_rows), earlier = copy rules
  for rule in chains.implied_rules(input, rules, rows) {
    if earlier.any(other => other.to == rule.to and is_subset(other.from, rule.from)) { continue }
    for conflict in violations.violations_of(input, rule, :locked_rows) {
      if has_new_pair(input, earlier, rule, conflict) { found.push(conflict) }
    }

    earlier.push(rule)
  }

  found
}

// Each row on the left, paired with each row on the right.
data Pairs { left: List<Size>, right: List<Size> }

// Whether two rows of the conflict break its rule, and none of the earlier ones. A conflict can
// have too many pairs to try, so each pair that isn't new rules out all those like it.
fn has_new_pair(input: Table, earlier: [Rule], rule: Rule, conflict: Violation) -> Bool {
  rows = conflict.sides.flat_map(side => side.rows)
  var waiting: List<Pairs> = [Pairs { left: rows, right: rows }]
  while waiting.pop() is some(pairs) {
    a = input.rows[pairs.left.first() else continue]
    b = input.rows[pairs.right.first() else continue]
    if a[rule.to].value == b[rule.to].value {
      waiting.append(pairs.without_value(input, rule.to, a[rule.to].value))
    } else {
      other = earlier.first_where(each => each.sets_against(a, b)) else return true
      waiting.append(pairs.without_conflict(input, other, a))
    }
  }

  false
}

// Leaves out the pairs in which both rows have this value.
fn Pairs.without_value(self, input: Table, column: Size, value: Text?) -> List<Pairs> {
  [
    Pairs {
      left: @left.filter(row => input.rows[row][column].value == value),
      right: @right.filter(row => input.rows[row][column].value != value),
    },
    Pairs { left: @left.filter(row => input.rows[row][column].value != value), right: @right },
  ]
}

// Leaves out the pairs that are on different sides of the conflict that `member` has under a rule.
fn Pairs.without_conflict(self, input: Table, rule: Rule, member: [Cell]) -> List<Pairs> {
  left = @left.group_by(row => side_of(rule, member, input.rows[row]))
  right = @right.group_by(row => side_of(rule, member, input.rows[row]))
  var rest = List<Pairs>()
  for side, rows in left {
    if side is none {
      rest.push(Pairs { left: rows, right: @right })
    } else if right.get(side) is some(alike) {
      rest.push(Pairs { left: rows, right: alike })
    }
  }

  if right.get(none) is some(outside) {
    inside = @left.filter(row => side_of(rule, member, input.rows[row]) is not none)
    rest.push(Pairs { left: inside, right: outside })
  }

  rest
}

// The value of the row's side in the conflict that `member` is in, or none if it isn't in that one.
fn side_of(rule: Rule, member: [Cell], cells: [Cell]) -> Text? {
  has_key = rule.from.all(column => are_same_lock(member[column], cells[column]))
  if has_key and is_known_lock(cells[rule.to]) { cells[rule.to].value } else { none }
}
