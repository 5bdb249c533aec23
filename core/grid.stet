// The input in the form that the search uses: values as numbers, and rows sorted into groups.

import graph
import ./tables { Rule, Table, Trust }

// A value is numbered by the first row that has it in its column. So a number always stands for a
// text that the column really holds.
pub type Value = Size

// The rows that one rule compares: they have the same known key, and know the `to` column.
pub data Group {
  rule: Size,
  members: List<Size> = [],
  // The members whose cells for the rule are all locked.
  locked_members: List<Size> = [],
}

pub type Grid {
  pub readonly height: Size,
  pub readonly width: Size,
  pub readonly rules: List<Rule>,
  pub readonly groups: List<Group> = [],
  // These two have an item for each cell, a row at a time.
  values: List<Value?> = [],
  trusts: List<Trust> = [],
  // These two have an item for each rule.
  groups_by_key: List<Map<List<Value>, Size>> = [],
  groups_by_row: List<List<Size?>> = [],
}

pub fn Grid.new(input: Table, rules: [Rule]) -> Grid {
  var grid = Grid { height: input.rows.size, width: input.columns.size, rules: copy rules }
  var numbers = List.filled(grid.width, Map<Text, Value>())
  for row, cells in input.rows {
    for column, cell in cells {
      grid.values.push(cell.value.map(text => numbers[column].get_or_insert(text, row)))
      grid.trusts.push(cell.trust)
    }
  }

  for rule in 0..rules.size { grid.add_groups(input, rule) }
  grid
}

fn Grid.add_groups(edit self, input: Table, rule: Size) {
  var by_key = Map<List<Value>, Size>(), by_row = List<Size?>.filled(@height, none)
  for row in 0..@height {
    (key, _) = key_and_value(@rules[rule], @row(row)) else continue
    group = by_key.get_or_insert(key, @groups.size)
    if group == @groups.size { @groups.push(Group { rule }) }
    @groups[group].members.push(row)
    if @rules[rule].is_locked_in(input.rows[row]) { @groups[group].locked_members.push(row) }
    by_row[row] = group
  }

  @groups_by_key.push(by_key)
  @groups_by_row.push(by_row)
}

// Returns a row's values in a rule's `from` columns, or none if any of them is unknown.
pub fn key_of(rule: Rule, values: [Value?]) -> List<Value>? {
  var key = List<Value>()
  for column in rule.from { key.push(try values[column]) }
  key
}

// Returns what a rule compares in a row, or none if any of that is unknown.
pub fn key_and_value(rule: Rule, values: [Value?]) -> (List<Value>, Value)? {
  value = try values[rule.to]
  (try key_of(rule, values), value)
}

pub fn Grid.row(self, row: Size) -> [Value?] { @values[row * @width..(row + 1) * @width] }

// What it costs to change a cell, or none if it's locked.
pub fn Grid.weight(self, row: Size, column: Size) -> Int? {
  match @trusts[row * @width + column] {
    :weight(weight) => Int(weight)
    :locked => none
  }
}

pub fn Grid.group_of(self, row: Size, rule: Size) -> Size? { @groups_by_row[rule][row] }

pub fn Grid.group_with_key(self, rule: Size, key: List<Value>) -> Size? {
  @groups_by_key[rule].get(key)
}

// A member's value in the column that its group has to agree on.
pub fn Grid.value_in(self, group: Group, member: Size) -> Value {
  @row(member)[@rules[group.rule].to] else panic("a member knows the `to` column")
}

// Returns the value that these members share, or none if they differ. There has to be one member.
pub fn Grid.common_value(self, group: Group, members: [Size]) -> Value? {
  first = @value_in(group, members[0])
  if members.all(member => @value_in(group, member) == first) { first } else { none }
}

// The least that a member pays if its group settles on another value. It can change the `to` cell,
// or leave the group by changing a cell of the key. Returns none if all of those are locked.
pub fn Grid.cost_of_losing(self, group: Group, member: Size) -> Int? {
  rule = @rules[group.rule]
  var least = @weight(member, rule.to)
  for column in rule.from {
    weight = @weight(member, column) else continue
    least = min(weight, least else weight)
  }

  least
}

// For each row, whether a chain of shared groups leads from it to a group that disagrees.
pub fn Grid.connected_rows(self) -> List<Bool> {
  var linked = graph.UnionFind.new()
  for group in @groups {
    for member in group.members[1..] { _ = linked.union(group.members[0], member) }
  }

  var has_violation = List.filled(@height, false)
  for group in @groups {
    if @common_value(group, group.members) is none {
      has_violation[linked.find(group.members[0])] = true
    }
  }

  List.filled_by(@height, row => has_violation[linked.find(row)])
}

// Whether the members that would rather give up the `to` cell than leave the group differ in a
// column that it helps to determine.
pub fn Grid.splits_further_on(self, group: Group) -> Bool {
  to = @rules[group.rule].to
  staying = group.members.filter(member => @weight(member, to) == @cost_of_losing(group, member))
  @rules.any(next => {
    if not next.from.has(to) { return false }
    values = staying.filter_map(member => @row(member)[next.to])
    values.any(value => value != values[0])
  })
}
