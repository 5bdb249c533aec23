// Tells whether a conflict only repeats earlier ones. It doesn't if its rule sets two rows against
// each other, and no earlier rule does. There can be too many pairs to try, so each pair that isn't
// new rules out all those like it.

import ../promises { locked_value, share_lock, value_at }
import ../rules { Rule }
import ../tables { Cell, Table }
import ./chains { any_opposes }
import ./locks { are_same_lock, is_known_lock, sets_against }

// Each row on the left, paired with each row on the right.
data Pairs { left: List<Size>, right: List<Size> }

spec fn holds(list: [Pairs], a: Size, b: Size) -> Bool {
  any pairs in list { pairs.left.has(a) and pairs.right.has(b) }
}

spec fn is_new(input: Table, earlier: [Rule], rule: Rule, a: Size, b: Size) -> Bool {
  a < input.rows.size
    and b < input.rows.size
    and rule.opposes(input.rows[a], input.rows[b])
    and not any_opposes(earlier, input.rows[a], input.rows[b])
}

// The rows are those of one of the rule's conflicts.
pub fn has_new_pair(input: Table, earlier: [Rule], rule: Rule, rows: [Size]) -> Bool {
  claim result or every a in rows {
    every b in rows { not is_new(input, earlier, rule, a, b) }
  }

  var waiting: List<Pairs> = [Pairs { left: copy rows, right: copy rows }]
  while waiting.pop() is some(pairs) {
    invariant every one in rows {
      every other in rows {
        if is_new(input, earlier, rule, one, other) { holds(waiting, one, other) }
      }
    }

    a = input.rows[pairs.left.first() else continue]
    b = input.rows[pairs.right.first() else continue]
    if a[rule.to].value == b[rule.to].value {
      waiting.append(pairs.without_value(input, rule.to, a[rule.to].value))
    } else {
      breached = earlier.first_where(each => sets_against(each, a, b)) else return true
      waiting.append(pairs.without_conflict(input, breached, a))
    }
  }

  false
}

// Leaves out the pairs in which both rows have this value.
fn Pairs.without_value(self, input: Table, column: Size, value: Text?) -> List<Pairs> {
  claim every a in @left {
    every b in @right {
      holds(result, a, b)
        or (a < input.rows.size
          and b < input.rows.size
          and value_at(input.rows[a], column) == value_at(input.rows[b], column))
    }
  }

  [
    Pairs {
      left: @left.filter(row => input.rows[row][column].value == value),
      right: @right.filter(row => input.rows[row][column].value != value),
    },
    Pairs { left: @left.filter(row => input.rows[row][column].value != value), right: @right },
  ]
}

// Leaves out the pairs that are on different sides of the conflict that `member` has under a rule.
fn Pairs.without_conflict(self, input: Table, rule: Rule, member: [Cell]) -> List<Pairs> {
  claim every a in @left {
    every b in @right {
      holds(result, a, b)
        or (a < input.rows.size
          and b < input.rows.size
          and rule.opposes(input.rows[a], input.rows[b]))
    }
  }

  left = by_side(input, rule, member, @left)
  right = by_side(input, rule, member, @right)
  var rest = left.filter_map((side, rows) => Pairs {
    left: rows,
    right: if side is none { @right } else { try right.get(side) },
  })

  if right.get(none) is some(outside) {
    inside = @left.filter(row => side_of(rule, member, input.rows[row]) is not none)
    rest.push(Pairs { left: inside, right: outside })
  }

  rest
}

fn by_side(input: Table, rule: Rule, member: [Cell], rows: [Size]) -> Map<Text?, List<Size>> {
  claim every row in rows {
    row < input.rows.size
      and result.get(side_for(rule, member, input.rows[row])) is some(side)
      and side.has(row)
  }

  rows.group_by(row => side_of(rule, member, input.rows[row]))
}

spec fn side_for(rule: Rule, member: [Cell], cells: [Cell]) -> Text? {
  if every column in rule.from { share_lock(member, cells, column) } {
    locked_value(cells, rule.to)
  } else {
    none
  }
}

// The value of the row's side in the conflict that `member` is in, or none if it isn't in that one.
fn side_of(rule: Rule, member: [Cell], cells: [Cell]) -> Text? {
  claim result == side_for(rule, member, cells)

  has_key = rule.from.all(column => are_same_lock(member[column], cells[column]))
  if has_key and is_known_lock(cells[rule.to]) { cells[rule.to].value } else { none }
}
