// What the stages of the search guarantee to each other. Only claims use these.

import ./grid { Grid }
import ./tables { Rule }
import ./vote { Verdict }

// If the row keeps all the cells that a rule compares, it has the value that its group settled on,
// or else they're all locked.
pub spec fn gives_way(
  grid: Grid,
  verdicts: [Verdict],
  row: Size,
  freed: [Size],
  index: Int,
) -> Bool {
  if grid.group_at(row, index) is some(group) {
    rule = grid.rules[index]
    frees_any(rule, freed) or rule.locks(grid.input.rows[row]) or agrees(grid, verdicts, row, group)
  }
}

pub spec fn agrees(grid: Grid, verdicts: [Verdict], row: Size, group: Size) -> Bool {
  group < verdicts.size
    and group < grid.groups.size
    and verdicts[group].value == grid.number(row, grid.rules[grid.groups[group].rule].to)
}

pub spec fn frees_any(rule: Rule, freed: [Size]) -> Bool {
  any column in freed { column == rule.to or rule.from.has(column) }
}

pub spec fn agrees_with_all(grid: Grid, verdicts: [Verdict], row: Size) -> Bool {
  every index in 0..grid.rules.size {
    if grid.group_at(row, index) is some(group) { agrees(grid, verdicts, row, group) }
  }
}

pub spec fn may_free(grid: Grid, row: Size, freed: [Size]) -> Bool {
  every column in freed { grid.may_change(row, column) }
}

pub spec fn is_enough(grid: Grid, verdicts: [Verdict], row: Size, freed: [Size]) -> Bool {
  every index in 0..grid.rules.size { gives_way(grid, verdicts, row, freed, index) }
}

// The row gives up enough, nothing that is locked, and nothing at all if it already agrees.
pub spec fn is_sound_plan(grid: Grid, verdicts: [Verdict], row: Size, freed: [Size]) -> Bool {
  is_enough(grid, verdicts, row, freed)
    and may_free(grid, row, freed)
    and if agrees_with_all(grid, verdicts, row) { freed.is_empty() }
}
