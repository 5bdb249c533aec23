// Finds the rows that break a dependency.

import ./promises { breaks_in_scope, is_real, misses_no_pair, names_pair, names_row, value_at }
import ./rules { Rule }
import ./tables { Cell, Dependency, Table }

// Rows that have the same `key` in a dependency's `from` columns, and differ in its `to` column.
// There are at least two sides, in the order of their first rows.
pub data Violation { dependency: Dependency, key: List<Text>, sides: List<Side> }

// The rows of a violation that have one value in the `to` column.
pub data Side { value: Text, rows: List<Size> }

Violation is Shown {
  fn text(self) -> Text {
    sides = @sides.map(side => {
      noun = if side.rows.size == 1 { "row" } else { "rows" }
      "\"{side.value}\" in {noun} {side.rows.map(row => "{row}").join(", ")}"
    })

    "{@dependency.describe(@key)} has {@dependency.to} {sides.join(" but ")}"
  }
}

// Which rows to compare. Rows whose cells for a rule are all locked can't be made to obey it.
pub type Scope = all_rows | locked_rows

pub fn find(input: Table, rules: [Rule], scope: Scope) -> List<Violation> {
  proved require every rule in rules { rule.is_resolved_in(input.columns) }
  claim every violation in result {
    is_real(input, violation, scope) and any rule in rules { rule.declared == violation.dependency }
  }

  claim every rule in rules { misses_no_pair(input, rule.declared, result, scope) }

  rows = List<Size>.filled_by(input.rows.size, row => row)
  var found = List<Violation>()
  for rule in rules { found.append(violations_of(input, rule, scope, rows)) }
  found
}

// Every row in scope that breaks the rule is among these.
pub spec fn has_all_breakers(input: Table, rule: Rule, scope: Scope, among: [Size]) -> Bool {
  every a, one in input.rows {
    every b, other in input.rows {
      if breaks_in_scope(input.columns, rule.declared, one, other, scope) {
        among.has(a) and among.has(b)
      }
    }
  }
}

// Looks only at the rows in `among`, which have to be in order.
pub fn violations_of(input: Table, rule: Rule, scope: Scope, among: [Size]) -> List<Violation> {
  proved require rule.is_resolved_in(input.columns) and has_all_breakers(input, rule, scope, among)
  claim every violation in result {
    violation.dependency == rule.declared and is_real(input, violation, scope)
  }

  claim misses_no_pair(input, rule.declared, result, scope)

  groups = sides_by_key(input.rows, rule, scope, among)
  var found = List<Violation>()
  for key, sides in groups {
    invariant every violation in found {
      violation.dependency == rule.declared and is_real(input, violation, scope)
    }

    invariant every each, its_sides in groups {
      if not _rest.has(each) and its_sides.size > 1 {
        any violation in found { names_all(violation, its_sides) }
      }
    }

    if sides.size > 1 { found.push(violation_at(input, rule, scope, key, sides)) }
  }

  // Two rows that disagree are filed under one key and two values, so that key was reported.
  prove every a, one in input.rows {
    every b, other in input.rows {
      if breaks_in_scope(input.columns, rule.declared, one, other, scope) {
        names_pair(found, rule.declared, a, b)
      }
    }
  } by {
    prove rule.key(one) == rule.key(other)
    prove is_filed(groups, rule, one, a) and is_filed(groups, rule, other, b)
  }

  found
}

type RowsByValue = Map<Text, List<Size>>

spec fn names_all(violation: Violation, sides: RowsByValue) -> Bool {
  every _, members in sides {
    every row in members { names_row(violation, row) }
  }
}

fn violation_at(
  input: Table,
  rule: Rule,
  scope: Scope,
  key: [Text],
  sides: RowsByValue,
) -> Violation {
  proved require rule.is_resolved_in(input.columns) and sides.size > 1
  proved require every value, members in sides {
    is_side(input.rows, rule, scope, key, value, members)
  }

  claim result.dependency == rule.declared and is_real(input, result, scope)
  claim names_all(result, sides)

  Violation {
    dependency: rule.declared,
    key: copy key,
    sides: sides.map((value, rows) => Side { value, rows }),
  }
}

spec fn is_counted(rule: Rule, scope: Scope, cells: [Cell]) -> Bool {
  (scope is :all_rows or rule.locks(cells)) and rule.compares(cells)
}

// There is at least one member, and each is a row in scope that has this key and value.
spec fn is_side(
  rows: [List<Cell>],
  rule: Rule,
  scope: Scope,
  key: [Text],
  value: Str,
  members: [Size],
) -> Bool {
  members.size > 0 and every row in members {
    row < rows.size
      and is_counted(rule, scope, rows[row])
      and rule.key(rows[row]) == key
      and value_at(rows[row], rule.to) == value
  }
}

// The row is listed under its key and its value.
spec fn is_filed(
  groups: Map<List<Text>, RowsByValue>,
  rule: Rule,
  cells: [Cell],
  row: Size,
) -> Bool {
  groups.get(rule.key(cells)) is some(sides)
    and value_at(cells, rule.to) is some(value)
    and sides.get(value) is some(members)
    and members.has(row)
}

fn sides_by_key(
  rows: [List<Cell>],
  rule: Rule,
  scope: Scope,
  among: [Size],
) -> Map<List<Text>, RowsByValue> {
  claim every key, sides in result {
    every value, members in sides { is_side(rows, rule, scope, key, value, members) }
  }

  claim every row in among {
    row < rows.size
      and if is_counted(rule, scope, rows[row]) { is_filed(result, rule, rows[row], row) }
  }

  var groups = Map<List<Text>, RowsByValue>()
  for at, row in among {
    invariant every each, sides in groups {
      every text, members in sides { is_side(rows, rule, scope, each, text, members) }
    }

    invariant every done in among[..at] {
      done < rows.size
        and if is_counted(rule, scope, rows[done]) { is_filed(groups, rule, rows[done], done) }
    }

    cells = rows[row]
    if scope is :locked_rows and not rule.is_locked_in(cells) { continue }
    key = rule.key_in(cells) else continue
    value = cells[rule.to].value else continue
    groups.get_or_insert(key, Map()).get_or_insert(value, []).push(row)
  }

  groups
}
