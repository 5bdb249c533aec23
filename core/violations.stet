// Finds the rows that break a dependency.

import ./tables { Cell, Dependency, Rule, Table }

// Rows that have the same `key` in a dependency's `from` columns, and differ in its `to` column.
// There are at least two sides, in the order of their first rows.
pub data Violation { dependency: Dependency, key: List<Text>, sides: List<Side> }

// The rows of a violation that have one value in the `to` column.
pub data Side { value: Text, rows: List<Size> }

Violation is Shown {
  fn text(self) -> Text {
    sides = @sides.map(side => {
      noun = if side.rows.size == 1 { "row" } else { "rows" }
      "\"{side.value}\" in {noun} {side.rows.map(row => "{row}").join(", ")}"
    })

    "{@dependency.describe(@key)} has {@dependency.to} {sides.join(" but ")}"
  }
}

// Which rows to compare. Rows whose cells for a rule are all locked can't be made to obey it.
pub type Scope = all_rows | locked_rows

pub fn find(input: Table, rules: [Rule], scope: Scope) -> List<Violation> {
  var found = List<Violation>()
  for rule in rules {
    for key, sides in sides_by_key(input.rows, rule, scope) {
      if sides.size > 1 {
        found.push(Violation {
          dependency: rule.declared,
          key,
          sides: sides.map((value, rows) => Side { value, rows }),
        })
      }
    }
  }

  found
}

fn sides_by_key(
  rows: [List<Cell>],
  rule: Rule,
  scope: Scope,
) -> Map<List<Text>, Map<Text, List<Size>>> {
  var groups = Map<List<Text>, Map<Text, List<Size>>>()
  for row, cells in rows {
    if scope is :locked_rows and not rule.is_locked_in(cells) { continue }
    key = rule.key_in(cells) else continue
    value = cells[rule.to].value else continue
    groups.get_or_insert(key, Map()).get_or_insert(value, []).push(row)
  }

  groups
}
