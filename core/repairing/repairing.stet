// Repairs a table, in these steps:
//
// 1. grid/ numbers the table's values, sorts its rows into the groups that have to agree, and sorts
//    its rules into families that share no column.
// 2. vote.stet gives each group a first verdict, which is the value that it settles on.
// 3. For each family, plans.stet finds the cells that each row has to give up to follow the
//    verdicts, and appeals/ changes the verdicts wherever that makes the plans cheaper.
// 4. board.stet blanks those cells, and then gives a value to each one that it can.
// 5. edits.stet writes the board into a copy of the table.
// 6. `changes_in` lists the cells that differ, each with its evidence from grounds.stet.
//
// For steps 2 and 3, costs.stet prices the choices, and soundness.stet says what they guarantee.
// effort.stet has the limits on step 3, and changes.stet has what the caller gets back.

import ../promises {
  comes_before, invents_nothing, is_in_order, is_justified, is_real_change, is_well_formed,
  keeps_locked_cells, keeps_unconnected_rows, lists_changes, obeys_where_unlocked, names_cell,
  position, value_at,
}
import ../rules { Rule }
import ../tables { Table }
import ./appeals/appeals
import ./board { Board, Place, clears_clashes, clears_rule, disagree, is_among, touches }
import ./changes { Change, Repair }
import ./edits { shows, text_obeys }
import ./effort { Effort }
import ./grid/families { Family }
import ./grid/grid { Grid }
import ./grounds { evidence_from, grounds_justify, text_of }
import ./plans { Plan }
import ./soundness { are_sound_verdicts, gives_way, is_sound_plan }
import ./vote { Verdict }

pub fn repair(input: Table, rules: [Rule], effort: Effort) -> Repair {
  spec dependencies = rules.map(rule => rule.declared)
  proved require is_well_formed(input, dependencies)
  proved require every rule in rules { rule.is_resolved_in(input.columns) }
  claim every dependency in dependencies { obeys_where_unlocked(result.repaired, dependency) }
  claim keeps_locked_cells(input, result.repaired)
  claim invents_nothing(input, result.repaired)
  claim keeps_unconnected_rows(input, dependencies, result.repaired)
  claim lists_changes(input, result.repaired, result.changes)
  claim every change in result.changes {
    is_justified(input, dependencies, result.repaired, change)
  }

  grid = Grid.new(input, rules)
  choices = choose(grid, effort)
  freed = choices.freed
  board = Board.new(grid, freed)
  repaired = edits.apply(input, board, freed)
  prove every row, cells in input.rows { grid.is_connected(row) or repaired.rows[row] == cells }
  prove every rule in rules { obeys_where_unlocked(repaired, rule.declared) } by {
    text_obeys(repaired, board, rule)
  }

  Repair { repaired, changes: changes_in(input, repaired, board, choices) }
}

// What the searches have settled on.
data Choices {
  verdicts: List<Verdict>,
  // The cells to give up.
  freed: List<Place> = [],
  // Those of them that an equally good plan would have kept.
  tied: Set<Place> = Set(),
}

spec fn may_all_change(grid: Grid, freed: [Place]) -> Bool {
  every place in freed {
    grid.may_change(place.row, place.column) and grid.is_connected(place.row)
  }
}

// Searches each family alone. Together, their choices would multiply and use up each other's tries.
fn choose(grid: Grid, effort: Effort) -> Choices {
  claim clears_clashes(grid, result.freed) and may_all_change(grid, result.freed)

  var choices = Choices { verdicts: vote.verdicts_for(grid) }
  for at, family in grid.families {
    invariant every done in grid.families[..at] { clears_family(grid, done, choices.freed) }

    plans = appeals.settle(grid, family, edit choices.verdicts, effort)
    freed = freed_cells(plans)
    proof plans_clear_clashes(grid, family, choices.verdicts, plans, freed)
    choices.tied.extend(freed.filter(place => plans[place.row].tied.has(place.column)))
    choices.freed.append(freed)
  }

  choices
}

// Compares the board with the input, so that no change can be left out.
fn changes_in(input: Table, repaired: Table, board: Board, choices: Choices) -> List<Change> {
  proved require input == board.grid.input and shows(repaired, board) and is_well_formed(input, [])
  claim lists_changes(input, repaired, result)
  claim every change in result {
    is_justified(input, board.grid.dependencies, repaired, change)
  }

  var changes = List<Change>()
  for row in 0..input.rows.size {
    for column in 0..input.columns.size {
      invariant lists_up_to(input, repaired, changes, row, column)
      invariant every change in changes {
        is_justified(input, board.grid.dependencies, repaired, change)
      }

      place = Place { row, column }
      if board.get(place) == board.grid.row(row)[column] { continue }
      changes.push(change_at(input, repaired, board, choices, place))
    }
  }

  changes
}

spec fn lists_up_to(input: Table, output: Table, changes: [Change], row: Int, column: Int) -> Bool {
  output.rows.size == input.rows.size
    and (every change in changes {
      is_real_change(input, output, change) and comes_before(input.columns, change, row, column)
    })
    and is_in_order(input.columns, changes)
    and every done, cells in input.rows {
      every at, name in input.columns {
        if done < row or (done == row and at < column) {
          value_at(cells, at) == value_at(output.rows[done], at) or names_cell(changes, done, name)
        }
      }
    }
}

fn change_at(
  input: Table,
  repaired: Table,
  board: Board,
  choices: Choices,
  place: Place,
) -> Change {
  proved require input == board.grid.input and shows(repaired, board) and is_well_formed(input, [])
  proved require board.number(place.row, place.column) != board.grid.number(place.row, place.column)
  claim result.row == place.row and result.column == input.columns[place.column]
  claim position(input.columns, result.column) == place.column
  claim is_real_change(input, repaired, result)
  claim is_justified(input, board.grid.dependencies, repaired, result)

  grounds = board.grounds_for(place)
  change = Change {
    row: place.row,
    column: input.columns[place.column],
    before: text_of(input, place.column, board.old_value(place)),
    after: repaired.rows[place.row][place.column].value,
    cost: board.cost(place),
    evidence: evidence_from(input, board.grid.rules[grounds.rule], grounds),
    is_tie: choices.tied.has(place) or lost_tied_vote(board, choices.verdicts, place),
  }

  proof grounds_justify(repaired, board, place, grounds, change)
  change
}

spec fn lists_freed(plans: [Plan], freed: [Place]) -> Bool {
  (every place in freed {
    place.row < plans.size and plans[place.row].freed.has(place.column)
  })
    and every row, plan in plans {
      every column in plan.freed { is_among(freed, row, column) }
    }
}

fn freed_cells(plans: [Plan]) -> List<Place> {
  claim lists_freed(plans, result)

  var freed = List<Place>()
  for row, plan in plans {
    freed.append(plan.freed.map(column => Place { row, column }))
  }

  freed
}

spec fn clears_family(grid: Grid, family: Family, freed: [Place]) -> Bool {
  every index in family {
    if index < grid.rules.size { clears_rule(grid, grid.rules[index], freed) }
  }
}

// Two rows that keep their cells and disagree are in one group, and can't both follow its verdict.
proof fn plans_clear_clashes(
  grid: Grid,
  family: Family,
  verdicts: [Verdict],
  plans: [Plan],
  freed: [Place],
) {
  require are_sound_verdicts(grid, verdicts) and plans.size == grid.height
  require every row, plan in plans { is_sound_plan(grid, family, verdicts, row, plan.freed) }
  require lists_freed(plans, freed)
  claim clears_family(grid, family, freed) and may_all_change(grid, freed)

  prove every index, rule in grid.rules {
    every a, one in grid.values.rows {
      every b, other in grid.values.rows {
        if family.has(index) and disagree(rule, one, other) {
          rule.locks(grid.input.rows[a]) or touches(freed, rule, a) or touches(freed, rule, b)
        }
      }
    }
  } by {
    prove grid.group_at(a, index) is not none and grid.group_at(a, index) == grid.group_at(b, index)
    prove gives_way(grid, verdicts, a, plans[a].freed, index)
    prove gives_way(grid, verdicts, b, plans[b].freed, index)
  }

  // Only a row that disagrees with a verdict frees a cell, and an unconnected row never does.
  prove every place in freed {
    grid.may_change(place.row, place.column) and grid.is_connected(place.row)
  }
}

// Whether, under any rule that the old value would break, the row's own value got as many votes as
// the one that overruled it. The evidence names just one of those rules.
fn lost_tied_vote(board: Board, verdicts: [Verdict], place: Place) -> Bool {
  grid = board.grid
  for rule in 0..grid.rules.size {
    grounds = board.obstacle_under(rule, place, board.old_value(place)) else continue
    group = grid.group_of(place.row, rule) else continue
    own = grid.value_in(grid.groups[group], place.row)
    if verdicts[group].is_tie_between(own, grounds.backing.value) { return true }
  }

  false
}
