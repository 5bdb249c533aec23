// Sorts rows into the groups that have to agree.

part of grid

// The rows that one rule compares: they have the same known key, and know the `to` column.
pub data Group {
  rule: Size,
  members: List<Size> = [],
  // The members whose cells for the rule are all locked.
  locked_members: List<Size> = [],
}

// Finds the groups of one rule.
type Grouping { by_key: Map<List<Value>, Size> = Map(), by_row: List<Size?> = [] }

// Each row that the rule compares is in the group of the rows that have its key, and no others.
spec fn is_grouped(
  input: Table,
  rows: [List<Value?>],
  groups: [Group],
  index: Size,
  rule: Rule,
  by_row: [Size?],
) -> Bool {
  by_row.size == rows.size
    and by_row.size == input.rows.size
    and (every row, place in by_row {
      is_placed(groups, index, rule, row, input.rows[row], rows[row], place)
    })
    and every a in 0..rows.size {
      every b in 0..rows.size {
        if by_row[a] is not none and by_row[b] is not none {
          (by_row[a] == by_row[b]) == (key_numbers(rule, rows[a]) == key_numbers(rule, rows[b]))
        }
      }
    }
}

spec fn is_placed(
  groups: [Group],
  index: Size,
  rule: Rule,
  row: Size,
  cells: [Cell],
  values: [Value?],
  place: Size?,
) -> Bool {
  (place is not none) == is_compared(rule, values)
    and if place is some(id) {
      id < groups.size
        and groups[id].rule == index
        and groups[id].members.has(row)
        and if rule.locks(cells) { groups[id].locked_members.has(row) }
    }
}

spec fn lists_own_rows(group: Group, id: Size, by_row: [Size?]) -> Bool {
  (every member in group.members { member < by_row.size and by_row[member] == id })
    and every member in group.locked_members { group.members.has(member) }
}

fn add_groups(
  edit groups: List<Group>,
  input: Table,
  values: Sheet<Value?>,
  index: Size,
  rule: Rule,
) -> Grouping {
  proved require values.rows.size == input.rows.size
  spec first = old groups.size
  claim groups.size >= first and every id in 0..first { groups[id] == (old groups)[id] }
  claim is_grouped(input, values.rows, groups, index, rule, result.by_row)
  claim every id in first..groups.size {
    groups[id].rule == index and lists_own_rows(groups[id], id, result.by_row)
  }

  var by_key = Map<List<Value>, Size>(), by_row = List<Size?>.filled(input.rows.size, none)

  // The key of each new group, which shows that no two keys share one.
  spec var keys = List<List<Value>>()
  for row, cells in input.rows {
    invariant groups.size == first + keys.size and by_row.size == input.rows.size
    invariant every id in first..groups.size {
      groups[id].rule == index and lists_own_rows(groups[id], id, by_row)
    }

    invariant every each, id in by_key { first <= id < groups.size and keys[id - first] == each }
    invariant every done in 0..row {
      is_placed(groups, index, rule, done, input.rows[done], values.rows[done], by_row[done])
    }

    invariant every done in 0..row {
      if by_row[done] is some(id) { by_key.get(key_numbers(rule, values.rows[done])) == id }
    }

    invariant every later in row..by_row.size { by_row[later] is none }

    (key, _) = key_and_value(rule, values.row(row)) else continue
    group = by_key.get_or_insert(key, groups.size)
    if group == groups.size {
      groups.push(Group { rule: index })
      spec keys = keys + [key]
    }

    groups[group].members.push(row)
    if rule.is_locked_in(cells) { groups[group].locked_members.push(row) }
    by_row[row] = group
  }

  Grouping { by_key, by_row }
}
