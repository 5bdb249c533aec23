// The input in the form that the search uses: values as numbers, and rows sorted into groups.

part connections, grouping, numbering

import ../../promises { Links, are_linked, breaks, is_locked_at, reaches_violation, value_at }
import ../../rules { Rule }
import ../../tables { Cell, Dependency, Table, Trust }
import ./families { Family, families_of, is_in_a_family }
import ./sheet { Sheet }

pub type Grid {
  pub readonly input: ProofOnly<Table>,
  pub readonly height: Size,
  pub readonly width: Size,
  pub readonly rules: List<Rule>,
  pub readonly families: List<Family>,
  // The caller's dependencies, of which the rules may leave some out.
  pub readonly dependencies: ProofOnly<List<Dependency>>,
  pub readonly groups: List<Group>,
  pub readonly values: Sheet<Value?>,
  trusts: Sheet<Trust>,
  // One for each rule.
  groupings: List<Grouping>,
}
  claim @height == @input.rows.size and @width == @input.columns.size
  claim @values.width == @width and @values.rows.size == @height
  claim every row, values in @values.rows { stands_for(@input, values, @input.rows[row]) }
  claim @trusts.rows == @input.rows.map(cells => cells.map(cell => cell.trust))
  claim every rule in @rules {
    rule.is_resolved_in(@input.columns) and @dependencies.has(rule.declared)
  }
  claim every index in 0..@rules.size { is_in_a_family(@families, index) }
  claim @groupings.size == @rules.size
  claim every index, grouping in @groupings {
    is_grouped(@input, @values.rows, @groups, index, @rules[index], grouping.by_row)
  }
  claim every id, group in @groups {
    group.rule < @rules.size and lists_own_rows(group, id, @groupings[group.rule].by_row)
  }

pub fn Grid.new(input: Table, all_rules: [Rule]) -> Grid {
  proved require every cells in input.rows { cells.size == input.columns.size }
  proved require every rule in all_rules { rule.is_resolved_in(input.columns) }
  claim result.input == input and result.dependencies == all_rules.map(rule => rule.declared)
  claim every rule in all_rules { is_covered(rule, result.rules) }

  rules = distinct(all_rules)
  values = number_cells(input)
  var groups = List<Group>(), groupings = List<Grouping>()
  for index, rule in rules {
    invariant groupings.size == index

    invariant every id, group in groups {
      group.rule < index and lists_own_rows(group, id, groupings[group.rule].by_row)
    }

    groupings.push(add_groups(edit groups, input, values, index, rule))
  }

  Grid {
    input: proof_only(input),
    height: input.rows.size,
    width: input.columns.size,
    families: families_of(rules),
    rules,
    dependencies: proof_only(all_rules.map(rule => rule.declared)),
    groups,
    values,
    trusts: trusts_in(input),
    groupings,
  }
}

// Leaves out the rules that can't be broken, and the repeats. A repeat would give each group a
// twin, and an appeal could only win by changing both.
fn distinct(rules: [Rule]) -> List<Rule> {
  claim every rule in result { rules.has(rule) }
  claim every rule in rules { is_covered(rule, result) }

  var kept = List<Rule>()
  for rule in rules {
    if not rule.from.has(rule.to) and not kept.any(other => is_repeat(rule, other)) {
      kept.push(rule)
    }
  }

  kept
}

fn is_repeat(a: Rule, b: Rule) -> Bool {
  claim result == are_alike(a, b)

  a.to == b.to
    and a.from.all(column => b.from.has(column))
    and b.from.all(column => a.from.has(column))
}

pub spec fn are_alike(a: Rule, b: Rule) -> Bool {
  a.to == b.to
    and (every column in a.from { b.from.has(column) })
    and every column in b.from { a.from.has(column) }
}

pub spec fn is_covered(rule: Rule, kept: [Rule]) -> Bool {
  rule.from.has(rule.to) or any other in kept { are_alike(rule, other) }
}

fn trusts_in(input: Table) -> Sheet<Trust> {
  claim result.rows == input.rows.map(cells => cells.map(cell => cell.trust))

  var trusts = Sheet<Trust>.new(input.columns.size)
  for cells in input.rows { trusts.push(cells.map(cell => cell.trust)) }
  trusts
}

pub fn Grid.row(self, row: Size) -> [Value?] { @values.row(row) }

// What it costs to change a cell, or none if it's locked.
pub fn Grid.weight(self, row: Size, column: Size) -> Int? {
  claim row < @height and column < @input.rows[row].size
  claim match @input.rows[row][column].trust {
    :weight(weight) => result == weight
    :locked => result is none
  }

  match @trusts.row(row)[column] {
    :weight(weight) => Int(weight)
    :locked => none
  }
}

pub spec fn Grid.group_at(self, row: Int, rule: Int) -> Size? {
  if 0 <= rule < @rules.size and 0 <= row < @height { @groupings[rule].by_row[row] } else { none }
}

pub spec fn Grid.number(self, row: Int, column: Int) -> Value? {
  if 0 <= row < @height { number_at(@values.rows[row], column) } else { none }
}

pub spec fn Grid.may_change(self, row: Int, column: Int) -> Bool {
  0 <= row < @height and 0 <= column < @width and not is_locked_at(@input.rows[row], column)
}

pub fn Grid.group_of(self, row: Size, rule: Size) -> Size? {
  claim row < @height and result == @group_at(row, rule)

  @groupings[rule].by_row[row]
}

pub fn Grid.group_with_key(self, rule: Size, key: List<Value>) -> Size? {
  @groupings[rule].by_key.get(key)
}

pub fn Grid.groups_under(self, rules: [Size]) -> List<Size> {
  rules.flat_map(rule => @groupings[rule].by_key.values())
}

// A member's value in the column that its group has to agree on.
pub fn Grid.value_in(self, group: Group, member: Size) -> Value {
  @row(member)[@rules[group.rule].to] else panic("a member knows the `to` column")
}

// Returns the value that these members share, or none if they differ. There has to be one member.
pub fn Grid.common_value(self, group: Group, members: [Size]) -> Value? {
  spec to = @rules[group.rule].to
  claim members.size > 0 and group.rule < @rules.size
  claim match result {
    some(value) => every member in members { @number(member, to) == value }
    none => any member in members { @number(member, to) != @number(members[0], to) }
  }

  first = @value_in(group, members[0])
  if members.all(member => @value_in(group, member) == first) { first } else { none }
}

// The least that a member pays if its group settles on another value. It can change the `to` cell,
// or leave the group by changing a cell of the key. Returns none if all of those are locked.
pub fn Grid.cost_of_losing(self, group: Group, member: Size) -> Int? {
  rule = @rules[group.rule]
  var least = @weight(member, rule.to)
  for column in rule.from {
    weight = @weight(member, column) else continue
    least = min(weight, least else weight)
  }

  least
}

// Members that give up the `to` cell and keep their key may differ in a column that it helps to
// determine, and the unknown then hides that. Returns what it would cost to mend those
// contradictions, or none if locks forbid it.
pub fn Grid.cost_of_hidden(self, group: Group) -> Int? {
  rule = @rules[group.rule]
  staying =
    group.members.filter(member => @weight(member, rule.to) == @cost_of_losing(group, member))
  var total = 0
  for next in @rules {
    if not next.from.has(rule.to) { continue }

    // Most groups agree, and this saves sorting them into sides.
    if staying.all(member => @row(member)[next.to] == @row(staying[0])[next.to]) { continue }

    others = next.from.filter(column => column != rule.to)
    key = rule.from[..] + others[..]
    compared = staying.filter(member => {
      @row(member)[next.to] is not none and others.all(column => @row(member)[column] is not none)
    })

    for _, members in compared.group_by(member => others.map(column => @row(member)[column])) {
      total += try @cost_of_agreeing(members, key, next.to)
    }
  }

  total
}

// What it costs for all but one side to give up the `to` cell, or else a cell of the key.
fn Grid.cost_of_agreeing(self, rows: [Size], key: [Size], to: Size) -> Int? {
  columns = [to] + key
  var costs = List<Int>(), locked_sides = 0
  for _, side in rows.group_by(row => @row(row)[to]) {
    ways = side.filter_map(row => columns.filter_map(column => @weight(row, column)).min())
    if ways.size == side.size { costs.push(ways.sum()) } else { locked_sides += 1 }
  }

  match locked_sides {
    0 => costs.sum() - (costs.max() else panic("there is a row"))
    1 => costs.sum()
    else => none
  }
}
