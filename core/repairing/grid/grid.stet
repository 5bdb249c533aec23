// The input in the form that the search uses: values as numbers, and rows sorted into groups.

part connections, grouping, numbering

import ../../promises { Links, are_linked, breaks, is_locked_at, reaches_violation, value_at }
import ../../rules { Rule }
import ../../tables { Cell, Dependency, Table, Trust }
import ./distinct { distinct_rules, is_covered }
import ./families { Family, families_of, is_in_a_family }
import ./sheet { Sheet }

pub type Grid {
  pub readonly input: ProofOnly<Table>,
  pub readonly height: Size,
  pub readonly width: Size,
  pub readonly rules: List<Rule>,
  pub readonly families: List<Family>,
  // The caller's dependencies, of which the rules may leave some out.
  pub readonly dependencies: ProofOnly<List<Dependency>>,
  pub readonly groups: List<Group>,
  pub readonly values: Sheet<Value?>,
  trusts: Sheet<Trust>,
  // One for each rule.
  groupings: List<Grouping>,
}
  claim @height == @input.rows.size and @width == @input.columns.size
  claim @values.width == @width and @values.rows.size == @height
  claim every row, values in @values.rows { stands_for(@input, values, @input.rows[row]) }
  claim @trusts.rows == @input.rows.map(cells => cells.map(cell => cell.trust))
  claim every rule in @rules {
    rule.is_resolved_in(@input.columns) and @dependencies.has(rule.declared)
  }
  claim every index in 0..@rules.size { is_in_a_family(@families, index) }
  claim @groupings.size == @rules.size
  claim every index, grouping in @groupings {
    is_grouped(@input, @values.rows, @groups, index, @rules[index], grouping.by_row)
  }
  claim every id, group in @groups {
    group.rule < @rules.size and lists_own_rows(group, id, @groupings[group.rule].by_row)
  }

pub fn Grid.new(input: Table, all_rules: [Rule]) -> Grid {
  proved require every cells in input.rows { cells.size == input.columns.size }
  proved require every rule in all_rules { rule.is_resolved_in(input.columns) }
  claim result.input == input and result.dependencies == all_rules.map(rule => rule.declared)
  claim every rule in all_rules { is_covered(rule, result.rules) }

  rules = distinct_rules(all_rules)
  values = number_cells(input)
  var groups = List<Group>(), groupings = List<Grouping>()
  for index, rule in rules {
    invariant groupings.size == index

    invariant every id, group in groups {
      group.rule < index and lists_own_rows(group, id, groupings[group.rule].by_row)
    }

    groupings.push(add_groups(edit groups, input, values, index, rule))
  }

  Grid {
    input: proof_only(input),
    height: input.rows.size,
    width: input.columns.size,
    families: families_of(rules),
    rules,
    dependencies: proof_only(all_rules.map(rule => rule.declared)),
    groups,
    values,
    trusts: trusts_in(input),
    groupings,
  }
}

fn trusts_in(input: Table) -> Sheet<Trust> {
  claim result.rows == input.rows.map(cells => cells.map(cell => cell.trust))

  var trusts = Sheet<Trust>.new(input.columns.size)
  for cells in input.rows { trusts.push(cells.map(cell => cell.trust)) }
  trusts
}

pub fn Grid.row(self, row: Size) -> [Value?] { @values.row(row) }

// What it costs to change a cell, or none if it's locked.
pub fn Grid.weight(self, row: Size, column: Size) -> Int? {
  claim row < @height and column < @input.rows[row].size
  claim match @input.rows[row][column].trust {
    :weight(weight) => result == weight
    :locked => result is none
  }

  match @trusts.row(row)[column] {
    :weight(weight) => Int(weight)
    :locked => none
  }
}

pub spec fn Grid.group_at(self, row: Int, rule: Int) -> Size? {
  if 0 <= rule < @rules.size and 0 <= row < @height { @groupings[rule].by_row[row] } else { none }
}

pub spec fn Grid.number(self, row: Int, column: Int) -> Value? {
  if 0 <= row < @height { number_at(@values.rows[row], column) } else { none }
}

pub spec fn Grid.may_change(self, row: Int, column: Int) -> Bool {
  0 <= row < @height and 0 <= column < @width and not is_locked_at(@input.rows[row], column)
}

pub fn Grid.group_of(self, row: Size, rule: Size) -> Size? {
  claim row < @height and result == @group_at(row, rule)

  @groupings[rule].by_row[row]
}

pub fn Grid.group_with_key(self, rule: Size, key: List<Value>) -> Size? {
  @groupings[rule].by_key.get(key)
}

pub fn Grid.groups_under(self, rules: [Size]) -> List<Size> {
  rules.flat_map(rule => @groupings[rule].by_key.values())
}

// A member's value in the column that its group has to agree on.
pub fn Grid.value_in(self, group: Group, member: Size) -> Value {
  @row(member)[@rules[group.rule].to] else panic("a member knows the `to` column")
}

// Returns the value that these members share, or none if they differ. There has to be one member.
pub fn Grid.common_value(self, group: Group, members: [Size]) -> Value? {
  spec to = @rules[group.rule].to
  claim members.size > 0 and group.rule < @rules.size
  claim match result {
    some(value) => every member in members { @number(member, to) == value }
    none => any member in members { @number(member, to) != @number(members[0], to) }
  }

  first = @value_in(group, members[0])
  if members.all(member => @value_in(group, member) == first) { first } else { none }
}
