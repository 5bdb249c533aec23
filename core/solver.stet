// Runs the stages of a repair, and turns their numbers back into text.

import ./appeals { Effort }
import ./board { Board, Grounds, Place, clears_clashes, disagree, is_among, touches }
import ./changes { Change, Evidence }
import ./edits { Edit }
import ./grid { Grid, Value }
import ./plans { Plan }
import ./promises { invents_nothing, keeps_locked_cells }
import ./soundness { are_sound_verdicts, gives_way, is_sound_plan }
import ./tables { Rule, Table }
import ./vote { Verdict }

pub data Repair {
  // The input with the changes made. Every cell keeps its trust.
  repaired: Table,
  // These are in order of row, and then column.
  changes: List<Change>,
}

// The total weight of the cells that changed.
pub fn Repair.cost(self) -> Int { @changes.sum(change => change.cost) }

pub fn solve(input: Table, rules: [Rule], effort: Effort) -> Repair {
  proved require every cells in input.rows { cells.size == input.columns.size }
  proved require every rule in rules { rule.is_resolved_in(input.columns) }
  claim keeps_locked_cells(input, result.repaired)
  claim invents_nothing(input, result.repaired)

  (proposed, changes) = propose(input, rules, effort)
  Repair { repaired: edits.apply(input, proposed), changes }
}

fn propose(input: Table, rules: [Rule], effort: Effort) -> (List<Edit>, List<Change>) {
  proved require every cells in input.rows { cells.size == input.columns.size }
  proved require every rule in rules { rule.is_resolved_in(input.columns) }

  grid = Grid.new(input, rules)
  settlement = appeals.settle(grid, effort)

  freed = freed_cells(settlement.plans)
  proof plans_clear_clashes(grid, settlement.verdicts, settlement.plans, freed)
  board = Board.new(grid, freed)
  changed = freed.filter(place => board.get(place) != board.old_value(place))
  proposed =
    changed.map(place => Edit { row: place.row, column: place.column, source: board.get(place) })
  changes = changed.map(place => {
    grounds = board.grounds_for(place)
    Change {
      row: place.row,
      column: input.columns[place.column],
      before: text_of(input, place.column, board.old_value(place)),
      after: board.get(place).map(value => text_of(input, place.column, value)),
      cost: board.cost(place),
      evidence: evidence_from(input, grid.rules[grounds.rule], grounds),
      is_tie: settlement.plans[place.row].tied.has(place.column)
        or lost_tied_vote(grid, settlement.verdicts, place.row, grounds),
    }
  })

  (proposed, changes)
}

spec fn lists_freed(plans: [Plan], freed: [Place]) -> Bool {
  (every place in freed {
    place.row < plans.size and plans[place.row].freed.has(place.column)
  })
    and every row, plan in plans {
      every column in plan.freed { is_among(freed, row, column) }
    }
}

fn freed_cells(plans: [Plan]) -> List<Place> {
  claim lists_freed(plans, result)

  var freed = List<Place>()
  for row, plan in plans {
    freed.append(plan.freed.map(column => Place { row, column }))
  }

  freed
}

// Two rows that keep their cells and disagree are in one group, and can't both follow its verdict.
proof fn plans_clear_clashes(grid: Grid, verdicts: [Verdict], plans: [Plan], freed: [Place]) {
  require are_sound_verdicts(grid, verdicts) and plans.size == grid.height
  require every row, plan in plans { is_sound_plan(grid, verdicts, row, plan.freed) }
  require lists_freed(plans, freed)
  claim clears_clashes(grid, freed)

  prove every index, rule in grid.rules {
    every a, one in grid.values.rows {
      every b, other in grid.values.rows {
        if disagree(rule, one, other) {
          rule.locks(grid.input.rows[a]) or touches(freed, rule, a) or touches(freed, rule, b)
        }
      }
    }
  } by {
    prove grid.group_at(a, index) is not none and grid.group_at(a, index) == grid.group_at(b, index)
    prove gives_way(grid, verdicts, a, plans[a].freed, index)
    prove gives_way(grid, verdicts, b, plans[b].freed, index)
  }
}

fn text_of(input: Table, column: Size, value: Value) -> Text {
  input.rows[value][column].value else panic("a value is numbered by a row that has it")
}

fn evidence_from(input: Table, rule: Rule, grounds: Grounds) -> Evidence {
  Evidence {
    dependency: rule.declared,
    key: List.filled_by(rule.from.size, at => text_of(input, rule.from[at], grounds.key[at])),
    value: text_of(input, rule.to, grounds.backing.value),
    witness: grounds.backing.witness,
    support: grounds.backing.support,
  }
}

// Whether the row's own value got as many votes in its group as the one that overruled it.
fn lost_tied_vote(grid: Grid, verdicts: [Verdict], row: Size, grounds: Grounds) -> Bool {
  group = grid.group_of(row, grounds.rule) else return false
  tied = verdicts[group].tied
  tied.has(grounds.backing.value) and tied.has(grid.value_in(grid.groups[group], row))
}
