// What the stages of the search guarantee to each other. Only claims use these.

import ../rules { Rule }
import ./grid/families { Family }
import ./grid/grid { Grid }
import ./vote { Verdict }

// If the row keeps all the cells that a rule compares, it has the value that its group settled on,
// or else they're all locked.
pub spec fn gives_way(
  grid: Grid,
  verdicts: [Verdict],
  row: Size,
  freed: [Size],
  index: Int,
) -> Bool {
  if grid.group_at(row, index) is some(group) {
    rule = grid.rules[index]
    frees_any(rule, freed) or rule.locks(grid.input.rows[row]) or agrees(grid, verdicts, row, group)
  }
}

pub spec fn agrees(grid: Grid, verdicts: [Verdict], row: Size, group: Size) -> Bool {
  group < verdicts.size
    and group < grid.groups.size
    and verdicts[group].value == grid.number(row, grid.rules[grid.groups[group].rule].to)
}

pub spec fn frees_any(rule: Rule, freed: [Size]) -> Bool {
  any column in freed { column == rule.to or rule.from.has(column) }
}

pub spec fn agrees_with_all(grid: Grid, rules: [Size], verdicts: [Verdict], row: Size) -> Bool {
  every index in rules {
    if grid.group_at(row, index) is some(group) { agrees(grid, verdicts, row, group) }
  }
}

pub spec fn may_free(grid: Grid, row: Size, freed: [Size]) -> Bool {
  every column in freed { grid.may_change(row, column) }
}

pub spec fn is_enough(
  grid: Grid,
  family: Family,
  verdicts: [Verdict],
  row: Size,
  freed: [Size],
) -> Bool {
  every index in family { gives_way(grid, verdicts, row, freed, index) }
}

// The row gives up enough, nothing that is locked, and nothing at all if it already agrees.
pub spec fn is_sound_plan(
  grid: Grid,
  family: Family,
  verdicts: [Verdict],
  row: Size,
  freed: [Size],
) -> Bool {
  is_enough(grid, family, verdicts, row, freed)
    and may_free(grid, row, freed)
    and if agrees_with_all(grid, family, verdicts, row) { freed.is_empty() }
}

// A verdict never contradicts a locked member. In a group that isn't connected to a violation, it's
// the value that every member has. Neither kind can be appealed.
pub spec fn is_sound_verdict(grid: Grid, id: Size, verdict: Verdict) -> Bool {
  if id >= grid.groups.size { return false }
  group = grid.groups[id]
  to = grid.rules[group.rule].to
  (every member in group.locked_members {
    verdict.is_final and (verdict.value is none or verdict.value == grid.number(member, to))
  })
    and (grid.is_connected_group(id) or every member in group.members {
      verdict.is_final and verdict.value == grid.number(member, to)
    })
}

pub spec fn are_sound_verdicts(grid: Grid, verdicts: [Verdict]) -> Bool {
  verdicts.size == grid.groups.size
    and every id, verdict in verdicts { is_sound_verdict(grid, id, verdict) }
}
