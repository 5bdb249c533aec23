// Finds the sets of locked columns that a chain of dependencies can start from.

import ./tables { Rule, Table, is_known_lock }

// Sets of columns, none of which holds another.
type Keys = List<List<Size>>

// Returns the keys that lead to each column in which one of these rows has a lock. There may be
// exponentially many, so this gives up once they outnumber the rows.
pub fn keys_by_column(input: Table, rules: [Rule], rows: [Size]) -> List<Keys>? {
  locks = List.filled_by(input.columns.size, column => {
    rows.count(row => is_known_lock(input.rows[row][column]))
  })

  var keys = List<Keys>.filled_by(locks.size, at => if locks[at] > 0 { [[at]] } else { [] })
  var has_grown = true
  while has_grown {
    has_grown = false
    for rule in rules {
      // A chain needn't pass a column that every row has locked. Two rows either agree there, and
      // it can start afresh, or they're in conflict already.
      choices: List<Keys> =
        rule.from.map(at => if locks[at] == rows.size { [[at]] } else { keys[at] })
      for key in try unions_of(choices, limit: rows.size) {
        if add_key(edit keys[rule.to], key) { has_grown = true }
      }
    }
  }

  List.filled_by(keys.size, at => keys[at].filter(key => locks[at] > 0 and not key.has(at)))
}

// Joins one key from each of the choices, in every way.
fn unions_of(choices: [Keys], limit: Size) -> Keys? {
  var unions: Keys = [[]]
  for keys in choices {
    if unions.size * keys.size > limit { return none }
    var longer = Keys()
    for start in unions {
      for key in keys {
        _ = add_key(edit longer, start[..] + key.filter(column => not start.has(column)))
      }
    }

    unions = longer
  }

  unions
}

// Returns false, and adds nothing, if the key holds one that is there already.
fn add_key(edit keys: Keys, key: [Size]) -> Bool {
  if keys.any(other => is_subset(other, key)) { return false }
  keys.retain(other => not is_subset(key, other))
  keys.push(copy key)
  true
}

pub fn is_subset(some_columns: [Size], all_columns: [Size]) -> Bool {
  some_columns.all(column => all_columns.has(column))
}
