// Finds the sets of locked columns that a chain of dependencies can start from.

import ../promises {
  Columns, are_in_conflict, locked_value, locks_differ, share_lock, shared_locks,
}
import ../rules { Rule }
import ../tables { Cell, Table }
import ./closure { are_rules_of, declared, is_closed_under, is_within, leads_to, stays_within }
import ./locks { is_known_lock }

// Sets of columns, none of which holds another.
pub type Keys = List<List<Size>>

pub spec fn has_key_within(keys: [List<Size>], held: [Int]) -> Bool {
  any key in keys { is_within(key, held) }
}

// The rows have different locks in some column, and share the locks of one of its keys.
pub spec fn shows_conflict(keys: [Keys], a: [Cell], b: [Cell]) -> Bool {
  any at in 0..keys.size {
    locks_differ(a, b, at) and has_key_within(keys[at], shared_locks(a, b))
  }
}

// Returns the keys that lead to each column in which one of these rows has a lock. There may be
// exponentially many, so this gives up once they outnumber the rows.
pub fn keys_by_column(input: Table, rules: [Rule], rows: [Size]) -> List<Keys>? {
  proved require are_rules_of(input, rules) and every row in rows { row < input.rows.size }
  claim if result is some(found) {
    every at, keys in found {
      every key in keys { leads_to(input, rules, key, at) }
    }
  }

  claim if result is some(found) {
    every a in rows {
      every b in rows {
        if are_in_conflict(input.columns, declared(rules), input.rows[a], input.rows[b]) {
          shows_conflict(found, input.rows[a], input.rows[b])
        }
      }
    }
  }

  width = input.columns.size
  has_lock = List.filled_by(width, at => rows.any(row => is_known_lock(input.rows[row][at])))
  is_all_locked = List.filled_by(width, at => rows.all(row => is_known_lock(input.rows[row][at])))
  keys = try follow_rules(rules, has_lock, is_all_locked, limit: rows.size)

  prove every a in rows {
    every b in rows {
      if are_in_conflict(input.columns, declared(rules), input.rows[a], input.rows[b]) {
        shows_conflict(keys, input.rows[a], input.rows[b])
      }
    }
  } by {
    keys_show_conflict(input, rules, has_lock, is_all_locked, keys, input.rows[a], input.rows[b])
  }

  List.filled_by(width, at => keys[at].filter(key => has_lock[at] and not key.has(at)))
}

// Passes keys along the rules, until no column gains one. A locked column starts as its own key.
fn follow_rules(
  rules: [Rule],
  has_lock: [Bool],
  is_all_locked: [Bool],
  limit: Size,
) -> List<Keys>? {
  claim if result is some(keys) {
    keys.size == has_lock.size
      and are_true_keys(rules, keys)
      and has_own_keys(has_lock, keys)
      and every rule in rules { is_passed_on(rule, is_all_locked, keys) }
  }

  var keys = List<Keys>.filled_by(has_lock.size, at => if has_lock[at] { [[at]] } else { [] })
  var has_grown = true
  while has_grown {
    has_grown = false
    for index, rule in rules {
      invariant has_grown
        or every done in rules[..index] { is_passed_on(done, is_all_locked, keys) }

      // A chain needn't pass a column that every row has locked. Two rows either agree there, and
      // it can start afresh, or they're in conflict already.
      choices: List<Keys> = rule.from.map(at => if is_all_locked[at] { [[at]] } else { keys[at] })
      unions = try unions_of(choices, limit)
      if add_keys(edit keys[rule.to], unions) { has_grown = true }
    }
  }

  keys
}

// A closed set that holds a column's key has that column too.
spec fn are_true_keys(rules: [Rule], keys: [Keys]) -> Bool {
  every held: Columns {
    every at, each in keys {
      if is_closed_under(rules, held.positions) and has_key_within(each, held.positions) {
        held.positions.has(at)
      }
    }
  }
}

spec fn has_own_keys(has_lock: [Bool], keys: [Keys]) -> Bool {
  every held: Columns {
    every at, each in keys {
      if at < has_lock.size and has_lock[at] and held.positions.has(at) {
        has_key_within(each, held.positions)
      }
    }
  }
}

spec fn is_offered(is_all_locked: [Bool], keys: [Keys], at: Size, held: [Int]) -> Bool {
  at < is_all_locked.size
    and if is_all_locked[at] {
      held.has(at)
    } else {
      at < keys.size and has_key_within(keys[at], held)
    }
}

spec fn is_passed_on(rule: Rule, is_all_locked: [Bool], keys: [Keys]) -> Bool {
  rule.to < keys.size and every held: Columns {
    if every at in rule.from { is_offered(is_all_locked, keys, at, held.positions) } {
      has_key_within(keys[rule.to], held.positions)
    }
  }
}

// If the keys showed no conflict, the columns that they reach would be closed, and so would hold
// all that the rows' shared locks determine.
proof fn keys_show_conflict(
  input: Table,
  rules: [Rule],
  has_lock: [Bool],
  is_all_locked: [Bool],
  keys: [Keys],
  a: [Cell],
  b: [Cell],
) {
  spec width = input.columns.size

  require are_rules_of(input, rules) and are_in_conflict(input.columns, declared(rules), a, b)
  require keys.size == width
    and has_lock.size == width
    and is_all_locked.size == width
    and a.size == width
  require has_own_keys(has_lock, keys)
    and every rule in rules { is_passed_on(rule, is_all_locked, keys) }
  require every at in 0..width {
    (has_lock[at] or locked_value(a, at) is none)
      and if is_all_locked[at] { share_lock(a, b, at) or locks_differ(a, b, at) }
  }

  claim shows_conflict(keys, a, b)

  if not shows_conflict(keys, a, b) {
    spec held = Columns { positions: shared_locks(a, b) }
    spec reached = Columns {
      positions: range_list(0, width).filter(at => has_key_within(keys[at], held.positions)),
    }

    prove every at in 0..width {
      reached.positions.has(at) == has_key_within(keys[at], held.positions)
    }

    prove every at in 0..width { held.positions.has(at) == share_lock(a, b, at) }
    prove is_within(held.positions, reached.positions)
    prove every at in reached.positions {
      0 <= at < width and is_offered(is_all_locked, keys, at, held.positions)
    }

    prove is_closed_under(rules, reached.positions)
    prove every at in 0..width {
      if leads_to(input, rules, held.positions, at) { reached.positions.has(at) }
    } by {
      stays_within(input, rules, held.positions, at, reached)
    }
  }
}

// Joins one key from each of the choices, in every way.
fn unions_of(choices: [Keys], limit: Size) -> Keys? {
  claim if result is some(found) {
    every held: Columns {
      has_key_within(found, held.positions)
        == every keys in choices { has_key_within(keys, held.positions) }
    }
  }

  var unions: Keys = [[]]
  for keys in choices {
    if unions.size * keys.size > limit { return none }
    unions = joined(unions, keys)
  }

  unions
}

fn joined(starts: Keys, ends: Keys) -> Keys {
  claim every held: Columns {
    has_key_within(result, held.positions)
      == (has_key_within(starts, held.positions) and has_key_within(ends, held.positions))
  }

  var found = Keys()
  for start in starts { _ = add_keys(edit found, ends.map(end => union(start, end))) }
  found
}

fn union(start: [Size], end: [Size]) -> List<Size> {
  claim every held: Columns {
    is_within(result, held.positions)
      == (is_within(start, held.positions) and is_within(end, held.positions))
  }

  start + end.filter(column => not start.has(column))
}

// Skips a key that holds one that is there already. Returns whether any was added.
fn add_keys(edit keys: Keys, more: Keys) -> Bool {
  claim result or keys == old keys
  claim every held: Columns {
    has_key_within(keys, held.positions)
      == (has_key_within(old keys, held.positions) or has_key_within(more, held.positions))
  }

  var has_grown = false
  for at, key in more {
    invariant every held: Columns {
      has_key_within(keys, held.positions)
        == (has_key_within(old keys, held.positions) or has_key_within(more[..at], held.positions))
    }

    if keys.any(other => is_subset(other, key)) { continue }
    keys.retain(other => not is_subset(key, other))
    keys.push(key)
    has_grown = true
  }

  has_grown
}

pub fn is_subset(some_columns: [Size], all_columns: [Size]) -> Bool {
  claim result == is_within(some_columns, all_columns)

  some_columns.all(column => all_columns.has(column))
}
