// Finds the rows that break a dependency.

import ./promises { has_locked_conflict, value_at }
import ./tables { Cell, Dependency, Rule, Table }

// Rows that have the same `key` in a dependency's `from` columns, and differ in its `to` column.
// There are at least two sides, in the order of their first rows.
pub data Violation { dependency: Dependency, key: List<Text>, sides: List<Side> }

// The rows of a violation that have one value in the `to` column.
pub data Side { value: Text, rows: List<Size> }

Violation is Shown {
  fn text(self) -> Text {
    sides = @sides.map(side => {
      noun = if side.rows.size == 1 { "row" } else { "rows" }
      "\"{side.value}\" in {noun} {side.rows.map(row => "{row}").join(", ")}"
    })

    "{@dependency.describe(@key)} has {@dependency.to} {sides.join(" but ")}"
  }
}

// Which rows to compare. Rows whose cells for a rule are all locked can't be made to obey it.
pub type Scope = all_rows | locked_rows

pub fn find(input: Table, rules: [Rule], scope: Scope) -> List<Violation> {
  claim if scope is :locked_rows and not result.is_empty() {
    any rule in rules { is_real_conflict(input, rule) }
  }

  var found = List<Violation>()
  for rule in rules {
    for key, sides in sides_by_key(input.rows, rule, scope) {
      if sides.size > 1 {
        // A row from each of the first two sides shows that the conflict is real.
        spec one = sides.entry_list()[0]
        spec other = sides.entry_list()[1]
        prove is_side(input.rows, rule, scope, key, one.key, one.value)
        prove is_side(input.rows, rule, scope, key, other.key, other.value)
        prove if scope is :locked_rows { is_real_conflict(input, rule) }
        found.push(Violation {
          dependency: rule.declared,
          key,
          sides: sides.map((value, rows) => Side { value, rows }),
        })
      }
    }
  }

  found
}

spec fn is_real_conflict(input: Table, rule: Rule) -> Bool {
  if rule.is_resolved_in(input.columns) { has_locked_conflict(input, rule.declared) }
}

// There is at least one member, and each is a row in scope that has this key and value.
spec fn is_side(
  rows: [List<Cell>],
  rule: Rule,
  scope: Scope,
  key: [Text],
  value: Str,
  members: [Size],
) -> Bool {
  members.size > 0 and every row in members {
    row < rows.size
      and (scope is :all_rows or rule.locks(rows[row]))
      and rule.has_key(rows[row])
      and rule.key(rows[row]) == key
      and value_at(rows[row], rule.to) == value
  }
}

fn sides_by_key(
  rows: [List<Cell>],
  rule: Rule,
  scope: Scope,
) -> Map<List<Text>, Map<Text, List<Size>>> {
  claim every key, sides in result {
    every value, members in sides { is_side(rows, rule, scope, key, value, members) }
  }

  var groups = Map<List<Text>, Map<Text, List<Size>>>()
  for row, cells in rows {
    invariant every each, sides in groups {
      every text, members in sides { is_side(rows, rule, scope, each, text, members) }
    }

    if scope is :locked_rows and not rule.is_locked_in(cells) { continue }
    key = rule.key_in(cells) else continue
    value = cells[rule.to].value else continue
    groups.get_or_insert(key, Map()).get_or_insert(value, []).push(row)
  }

  groups
}
