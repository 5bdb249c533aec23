// Prices what a verdict would do to a group's members, for the vote and the appeals.

import ./grid/grid { Grid, Group }

// The least that a member pays if its group settles on another value. It can change the `to` cell,
// or leave the group by changing a cell of the key. Returns none if all of those are locked.
pub fn cost_of_losing(grid: Grid, group: Group, member: Size) -> Int? {
  rule = grid.rules[group.rule]
  var least = grid.weight(member, rule.to)
  for column in rule.from {
    weight = grid.weight(member, column) else continue
    least = min(weight, least else weight)
  }

  least
}

// Members that give up the `to` cell and keep their key may differ in a column that it helps to
// determine, and the unknown then hides that. Returns what it would cost to mend those
// contradictions, or none if locks forbid it.
pub fn cost_of_hidden(grid: Grid, group: Group) -> Int? {
  rule = grid.rules[group.rule]
  staying = group.members.filter(
    member => grid.weight(member, rule.to) == cost_of_losing(grid, group, member)
  )
  var total = 0
  for next in grid.rules {
    if not next.from.has(rule.to) { continue }

    // Most groups agree, and this saves sorting them into sides.
    if staying.all(member => grid.row(member)[next.to] == grid.row(staying[0])[next.to]) {
      continue
    }

    others = next.from.filter(column => column != rule.to)
    key = rule.from[..] + others[..]
    compared = staying.filter(member => {
      grid.row(member)[next.to] is not none
        and others.all(column => grid.row(member)[column] is not none)
    })

    for _, members in compared.group_by(member => others.map(column => grid.row(member)[column])) {
      total += try cost_of_agreeing(grid, members, key, next.to)
    }
  }

  total
}

// What it costs for all but one side to give up the `to` cell, or else a cell of the key.
fn cost_of_agreeing(grid: Grid, rows: [Size], key: [Size], to: Size) -> Int? {
  columns = [to] + key
  var costs = List<Int>(), locked_sides = 0
  for _, side in rows.group_by(row => grid.row(row)[to]) {
    ways = side.filter_map(row => columns.filter_map(column => grid.weight(row, column)).min())
    if ways.size == side.size { costs.push(ways.sum()) } else { locked_sides += 1 }
  }

  match locked_sides {
    0 => costs.sum() - (costs.max() else panic("there is a row"))
    1 => costs.sum()
    else => none
  }
}
