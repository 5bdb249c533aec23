// Narrows down the rows that could be in a conflict, without listing the keys of any chain.
//
// Each cell of a key gets a label. Cells of a column share one if they have the same lock, or if a
// rule makes them agree because their keys do. Two rows that conflict then have one key's labels
// and different locks. So may rows whose contradiction takes three to show, so they're only
// suspects.

import graph
import ../promises { Columns, locked_value, locks_differ, share_lock, shared_locks }
import ../rules { Rule }
import ../tables { Table }
import ./closure { are_rules_of, is_closed_under, leads_to, stays_within }
import ./locks { is_known_lock }

// The labels of one column, in the order of the rows that have locks. It has none if it's in no
// key.
type Labels = List<Size>

// The two rows conflict, and this column shows it.
pub spec fn conflict_in(input: Table, rules: [Rule], a: Size, b: Size, column: Int) -> Bool {
  a < input.rows.size
    and b < input.rows.size
    and locks_differ(input.rows[a], input.rows[b], column)
    and leads_to(input, rules, shared_locks(input.rows[a], input.rows[b]), column)
}

pub spec fn are_suspects(input: Table, rules: [Rule], rows: [Size], found: [List<Size>]) -> Bool {
  found.size == input.columns.size and every column, suspects in found {
    every a in rows {
      every b in rows {
        if conflict_in(input, rules, a, b, column) { suspects.has(a) and suspects.has(b) }
      }
    }
  }
}

// For each column, returns those of these rows that may conflict in it, in order.
pub fn suspects_by_column(input: Table, rules: [Rule], rows: [Size]) -> List<List<Size>> {
  proved require are_rules_of(input, rules) and every row in rows { row < input.rows.size }
  claim are_suspects(input, rules, rows, result)

  labels = label_keys(input, rules, rows)
  var found = List.filled(input.columns.size, Set<Size>())
  for at, rule in rules {
    invariant found.size == input.columns.size
    invariant every done in rules[..at] {
      has_disputes(input, rows, done, labels, found[done.to].keys())
    }

    found[rule.to].extend(disputed_rows(input, rows, rule, labels))
  }

  prove every column, suspects in found {
    every a, one in rows {
      every b, other in rows {
        if conflict_in(input, rules, one, other, column) {
          suspects.has(one) and suspects.has(other)
        }
      }
    }
  } by {
    conflict_shares_a_key(input, rules, rows, labels, a, b, column)
  }

  found.map(suspects => suspects.keys().sorted())
}

// The rows at these two positions share a label, or the column has none.
spec fn agree(labels: [Labels], column: Int, a: Int, b: Int) -> Bool {
  if 0 <= column < labels.size and 0 <= a < labels[column].size and 0 <= b < labels[column].size {
    labels[column][a] == labels[column][b]
  }
}

spec fn share_key(labels: [Labels], rule: Rule, a: Int, b: Int) -> Bool {
  every column in rule.from { agree(labels, column, a, b) }
}

spec fn follows_rule(labels: [Labels], rule: Rule) -> Bool {
  rule.to >= labels.size or every a, _ in labels[rule.to] {
    every b, _ in labels[rule.to] {
      if share_key(labels, rule, a, b) { agree(labels, rule.to, a, b) }
    }
  }
}

spec fn follows_locks(input: Table, rows: [Size], labels: [Labels]) -> Bool {
  every column in 0..labels.size {
    every a, one in rows {
      every b, other in rows {
        if one < input.rows.size
            and other < input.rows.size
            and share_lock(input.rows[one], input.rows[other], column) {
          agree(labels, column, a, b)
        }
      }
    }
  }
}

// If no rule led to the column from labels that the rows share, their other shared labels would be
// closed, and so would hold all that their shared locks determine.
proof fn conflict_shares_a_key(
  input: Table,
  rules: [Rule],
  rows: [Size],
  labels: [Labels],
  a: Size,
  b: Size,
  column: Int,
) {
  require are_rules_of(input, rules) and a < rows.size and b < rows.size
  require conflict_in(input, rules, rows[a], rows[b], column)
  require follows_locks(input, rows, labels)
  require every rule in rules { follows_rule(labels, rule) }
  claim any rule in rules { rule.to == column and share_key(labels, rule, a, b) }

  if not any rule in rules { rule.to == column and share_key(labels, rule, a, b) } {
    spec width = input.columns.size
    spec held = shared_locks(input.rows[rows[a]], input.rows[rows[b]])
    spec reached = Columns {
      positions: range_list(0, width + 1).filter(at => at != column and agree(labels, at, a, b)),
    }

    prove every at in 0..width + 1 {
      reached.positions.has(at) == (at != column and agree(labels, at, a, b))
    }

    // This is where the labels have to follow the rules.
    prove is_closed_under(rules, reached.positions)
    stays_within(input, rules, held, column, reached)
  }
}

fn label_keys(input: Table, rules: [Rule], rows: [Size]) -> List<Labels> {
  claim follows_locks(input, rows, result)
  claim every rule in rules { follows_rule(result, rule) }

  width = input.columns.size
  var labels = List<Labels>.filled_by(width, column => {
    if rules.any(rule => rule.from.has(column)) { label_locks(input, rows, column) } else { [] }
  })

  // Only a cycle takes more than two rounds. It can pass labels from row to row for as long as the
  // table is, so if it outlasts any chain between two rows, all cells just get one label.
  ordered = in_chain_order(width, rules)
  for _ in 0..width + 2 {
    var has_merged = false
    for at, rule in ordered {
      invariant has_merged or every done in ordered[..at] { follows_rule(labels, done) }

      labels[rule.to] = merged_by(rule, labels) else continue
      has_merged = true
    }

    if not has_merged { return labels }
  }

  labels.map(each => each.map(_ => Size(0)))
}

// Puts each rule after those that determine its key, as far as cycles allow.
fn in_chain_order(width: Size, rules: [Rule]) -> List<Rule> {
  claim every rule in rules { result.has(rule) }

  columns = List<Size>.filled_by(width, column => column)
  needs = rules.flat_map(rule => rule.from.map(column => (rule.to, column)))
  order = graph.strongly_connected_components(columns, needs).flat_map(cycle => cycle)
  rules.sorted_by(rule => order.find(rule.to) else panic("each column is in a component"))
}

// A cell is labeled by the first row that has the same lock, or else by its own.
fn label_locks(input: Table, rows: [Size], column: Size) -> Labels {
  claim result.size == rows.size
  claim every a, one in rows {
    every b, other in rows {
      if one < input.rows.size
          and other < input.rows.size
          and share_lock(input.rows[one], input.rows[other], column) {
        result[a] == result[b]
      }
    }
  }

  var firsts = Map<Text?, Size>(), labels = Labels()
  for at, row in rows {
    invariant labels.size == at and every done, each in rows[..at] {
      each < input.rows.size
        and if locked_value(input.rows[each], column) is not none {
          firsts.get(locked_value(input.rows[each], column)) == labels[done]
        }
    }

    cell = input.rows[row][column]
    labels.push(if is_known_lock(cell) { firsts.get_or_insert(cell.value, at) } else { at })
  }

  labels
}

spec fn key_labels(rule: Rule, labels: [Labels], at: Int) -> [Size] {
  rule.from.map(column => if column < labels.size { labels[column].get(at) else 0 } else { 0 })
}

spec fn has_key(rule: Rule, labels: [Labels], at: Int) -> Bool {
  every column in rule.from { column < labels.size and 0 <= at < labels[column].size }
}

fn key_at(rule: Rule, labels: [Labels], at: Size) -> List<Size> {
  claim has_key(rule, labels, at) and result == key_labels(rule, labels, at)

  rule.from.map(column => labels[column][at])
}

// Returns new labels for the rule's `to` column, or none if rows with one key share one already.
fn merged_by(rule: Rule, labels: [Labels]) -> Labels? {
  claim if result is none { follows_rule(labels, rule) }
  claim if result is some(merged) {
    rule.to < labels.size and merged.size == labels[rule.to].size and every a, one in merged {
      every b, other in merged {
        if agree(labels, rule.to, a, b) { one == other }
      }
    }
  }

  var firsts = Map<List<Size>, Size>(), sets = graph.UnionFind.new(), has_merged = false
  for at, label in labels[rule.to] {
    invariant has_merged or every done in 0..at {
      has_key(rule, labels, done)
        and firsts.get(key_labels(rule, labels, done)) == labels[rule.to][done]
    }

    first = firsts.get_or_insert(key_at(rule, labels, at), label)
    if first == label { continue }
    _ = sets.union(first, label)
    has_merged = true
  }

  if not has_merged { return none }
  roots = sets.labels(labels[rule.to].size)
  labels[rule.to].map(label => roots[label])
}

spec fn has_disputes(
  input: Table,
  rows: [Size],
  rule: Rule,
  labels: [Labels],
  found: [Size],
) -> Bool {
  every a, one in rows {
    every b, other in rows {
      if one < input.rows.size
          and other < input.rows.size
          and share_key(labels, rule, a, b)
          and locks_differ(input.rows[one], input.rows[other], rule.to) {
        found.has(one) and found.has(other)
      }
    }
  }
}

// Returns the rows whose key's labels go with two different locks in the rule's `to` column.
fn disputed_rows(input: Table, rows: [Size], rule: Rule, labels: [Labels]) -> List<Size> {
  claim has_disputes(input, rows, rule, labels, result)

  var firsts = Map<List<Size>, Text?>(), disputed = Set<List<Size>>()
  for at, row in rows {
    invariant every done, each in rows[..at] {
      each < input.rows.size
        and if locked_value(input.rows[each], rule.to) is not none {
          has_key(rule, labels, done)
            and (disputed.has(key_labels(rule, labels, done))
              or firsts.get(key_labels(rule, labels, done))
                == some(locked_value(input.rows[each], rule.to)))
        }
    }

    cell = input.rows[row][rule.to]
    if not is_known_lock(cell) { continue }
    if firsts.get_or_insert(key_at(rule, labels, at), cell.value) != cell.value {
      disputed.add(key_at(rule, labels, at))
    }
  }

  if disputed.is_empty() { return [] }
  List<Size>
    .filled_by(rows.size, at => at)
    .filter(at => disputed.has(key_at(rule, labels, at)))
    .map(at => rows[at])
}
