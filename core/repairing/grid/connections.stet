// Finds the groups that are connected to a violation, whose verdicts a repair may change.

part of grid

pub spec fn Grid.is_connected(self, row: Int) -> Bool {
  opaque

  0 <= row < @height and promises.is_connected(@input, @dependencies, @input.rows[row])
}

pub spec fn Grid.is_connected_group(self, group: Size) -> Bool {
  group < @groups.size and every member in @groups[group].members { @is_connected(member) }
}

// For each group, whether a chain of shared rows leads from it to a group that disagrees. A chain
// stays in one family, so that a violation has no bearing on the search in another.
pub fn Grid.connected_groups(self) -> List<Bool> {
  claim @are_connected(result)

  var is_reached = List.filled(@groups.size, false)
  for family in @families { @mark_connected(family, edit is_reached) }
  is_reached
}

pub spec fn Grid.are_connected(self, is_reached: [Bool]) -> Bool {
  every id, is_marked in is_reached {
    if is_marked { @is_connected_group(id) }
  }
}

fn Grid.mark_connected(self, family: Family, edit is_reached: List<Bool>) {
  proved require @are_connected(is_reached)
  claim @are_connected(is_reached)

  var is_seen = List.filled(@height, false), waiting = List<Size>()
  for id in @groups_under(family) {
    if @common_value(@groups[id], @groups[id].members) is none {
      proof disagreement_connects(self, id)
      is_reached[id] = true
      waiting.push(id)
    }
  }

  while waiting.pop() is some(id) {
    invariant every each in waiting { @is_connected_group(each) }

    for member in @groups[id].members {
      if replace(edit is_seen[member], true) { continue }
      for rule in family {
        next = @group_of(member, rule) else continue
        proof member_connects(self, next, member)
        if not replace(edit is_reached[next], true) { waiting.push(next) }
      }
    }
  }
}

// Two members of a group are linked, and break its dependency if their numbers differ.
proof fn members_are_linked(grid: Grid, id: Size, a: Size, b: Size) {
  require id < grid.groups.size
    and grid.groups[id].members.has(a)
    and grid.groups[id].members.has(b)

  spec rule = grid.rules[grid.groups[id].rule]
  spec input = grid.input
  claim a < grid.height and b < grid.height
  claim are_linked(input.columns, rule.declared, input.rows[a], input.rows[b])
  claim if grid.number(a, rule.to) != grid.number(b, rule.to) {
    breaks(input.columns, rule.declared, input.rows[a], input.rows[b])
  }

  prove key_numbers(rule, grid.values.rows[a]) == key_numbers(rule, grid.values.rows[b])
  prove every at, column in rule.from {
    key_numbers(rule, grid.values.rows[a])[at] == grid.number(a, column)
      and key_numbers(rule, grid.values.rows[b])[at] == grid.number(b, column)
  }
}

proof fn member_connects(grid: Grid, id: Size, member: Size) {
  require id < grid.groups.size and grid.groups[id].members.has(member)
  require grid.is_connected(member)
  claim grid.is_connected_group(id)

  prove every other in grid.groups[id].members { grid.is_connected(other) } by {
    members_are_linked(grid, id, other, member)
    link_connects(
      grid.input,
      grid.dependencies,
      grid.rules[grid.groups[id].rule].declared,
      other,
      member,
    )
  }
}

proof fn link_connects(
  input: Table,
  dependencies: [Dependency],
  dependency: Dependency,
  a: Size,
  b: Size,
) {
  require a < input.rows.size and b < input.rows.size and dependencies.has(dependency)
  require are_linked(input.columns, dependency, input.rows[a], input.rows[b])
  claim if breaks(input.columns, dependency, input.rows[a], input.rows[b])
      or promises.is_connected(input, dependencies, input.rows[b]) {
    promises.is_connected(input, dependencies, input.rows[a])
  }

  if breaks(input.columns, dependency, input.rows[a], input.rows[b]) {
    chain_connects(input, dependencies, input.rows[a], Links { count: 0 })
  }

  prove every links: Links {
    if reaches_violation(input, dependencies, input.rows[b], links.count) {
      promises.is_connected(input, dependencies, input.rows[a])
    }
  } by {
    prove reaches_violation(input, dependencies, input.rows[b], max(links.count, 0))
    chain_connects(input, dependencies, input.rows[a], Links { count: max(links.count, 0) + 1 })
  }
}

proof fn chain_connects(input: Table, dependencies: [Dependency], cells: [Cell], links: Links) {
  require reaches_violation(input, dependencies, cells, links.count)
  claim promises.is_connected(input, dependencies, cells)
}

pub proof fn disagreement_connects(grid: Grid, id: Size) {
  require id < grid.groups.size

  spec members = grid.groups[id].members
  spec rule = grid.rules[grid.groups[id].rule]

  require any member in members {
    grid.number(member, rule.to) != grid.number(members[0], rule.to)
  }

  claim grid.is_connected_group(id)

  if members.first_where(member => grid.number(member, rule.to) != grid.number(members[0], rule.to))
      is some(odd) {
    members_are_linked(grid, id, odd, members[0])
    link_connects(grid.input, grid.dependencies, rule.declared, odd, members[0])
    member_connects(grid, id, odd)
  }
}
