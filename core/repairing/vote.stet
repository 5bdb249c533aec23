// Chooses a first value for each group, by a vote among its members.

import ./costs { cost_of_losing }
import ./grid/grid { Grid, Group, Value, disagreement_connects }
import ./soundness { are_sound_verdicts, is_sound_verdict }

// What a group has settled on. A member may keep both its key and its value only if that value is
// this one, so rows that follow the verdicts can't disagree with each other.
pub data Verdict {
  // If this is none, the group supports no value, and every member has to give way.
  value: Value?,
  // A final verdict can't be appealed.
  is_final: Bool,
  // The votes for each value, if there was a vote. An appeal leaves these as they are.
  tallies: Map<Value, Tally> = Map(),
}

// Whether these are two different values that did equally well in the vote.
pub fn Verdict.is_tie_between(self, a: Value, b: Value) -> Bool {
  a != b and @tallies.get(a) is some(tally) and @tallies.get(b) == tally
}

// The votes for one value. The fields are compared in order, so the later ones only break ties.
pub type Tally { cost_of_losing: Int = 0, locked_cells: Size = 0, weight: Int = 0, rows: Size = 0 }

Tally is Ordered

// Returns a verdict for each of the grid's groups.
pub fn verdicts_for(grid: Grid) -> List<Verdict> {
  claim are_sound_verdicts(grid, result)

  is_connected = grid.connected_groups()
  List.filled_by(grid.groups.size, id => verdict_for(grid, id, is_connected))
}

fn verdict_for(grid: Grid, id: Size, is_connected: [Bool]) -> Verdict {
  proved require grid.are_connected(is_connected)
  claim is_sound_verdict(grid, id, result)

  group = grid.groups[id]
  common = grid.common_value(group, group.members)
  prove if common is none { grid.is_connected_group(id) } by { disagreement_connects(grid, id) }
  if not group.locked_members.is_empty() {
    return Verdict { value: grid.common_value(group, group.locked_members), is_final: true }
  }

  if common is none { return count_votes(grid, group) }

  // Rows that aren't connected to a violation stay as they are, because their groups are final.
  Verdict { value: common, is_final: not is_connected[id] }
}

fn count_votes(grid: Grid, group: Group) -> Verdict {
  var tallies = Map<Value, Tally>()
  for member in group.members {
    edit tally = tallies.get_or_insert(grid.value_in(group, member), Tally {})
    tally.cost_of_losing += cost_of_losing(grid, group, member) else panic("no member is locked")
    tally.rows += 1
    match grid.weight(member, grid.rules[group.rule].to) {
      some(weight) => tally.weight += weight
      none => tally.locked_cells += 1
    }
  }

  most = tallies.values().max() else panic("a group has a member")
  winners = tallies.filter_map((value, tally) => if tally == most { some(value) } else { none })
  Verdict { value: winners[0], is_final: false, tallies }
}
