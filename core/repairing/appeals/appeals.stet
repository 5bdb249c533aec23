// Improves on the vote, which looks at each group alone and so can't see what a verdict really
// costs.
//
// An appeal gives some groups other values, and plans again for the rows that read them
// (settlement.stet). It stands only if those rows' total score goes down, with any charge for a
// contradiction that it hides, so appeals can't go round in circles. There are three kinds:
//
// 1. single_appeals.stet changes one group. Each round hears the groups whose rows have new plans.
// 2. joint_appeals.stet changes up to four, one after another, once no group is left to hear.
// 3. pool_appeals.stet changes all the groups that have to agree on one column, after the rounds.
//
// The first and the third are judged in one go (motions.stet), but a joint appeal lets the total
// rise on the way.

part joint_appeals, motions, pool_appeals, settlement, single_appeals

import ../costs { cost_of_hidden, cost_of_losing }
import ../effort { Effort }
import ../grid/families { Family }
import ../grid/grid { Grid, Value }
import ../plans { Plan, Score, follows_verdicts }
import ../soundness { are_sound_verdicts, is_sound_plan }
import ../vote { Verdict }

// Improves the verdicts of one family's groups, and returns each row's plan for following them.
pub fn settle(
  grid: Grid,
  family: Family,
  edit verdicts: List<Verdict>,
  effort: Effort,
) -> List<Plan> {
  proved require are_sound_verdicts(grid, verdicts)
  claim are_sound_verdicts(grid, verdicts) and result.size == grid.height
  claim every row, plan in result { is_sound_plan(grid, family, verdicts, row, plan.freed) }

  pools = Pools.new(grid, family, verdicts)
  var settlement = Settlement {
    grid,
    family,
    effort,
    verdicts: replace(edit verdicts, []),
    plans: List.filled(grid.height, Plan {}),
    appeal_tries_spent: List.filled(grid.height, 0),
  }

  for row in 0..grid.height {
    invariant settlement.plans.size == grid.height
    invariant every done in 0..row {
      is_sound_plan(grid, family, settlement.verdicts, done, settlement.plans[done].freed)
    }

    settlement.adopt(row, settlement.plan_for(row))
  }

  // Pools come last, since a pool's value can overwrite many rows where a small appeal would do.
  settlement.hear_rounds()
  if settlement.hear_pools(pools) { settlement.hear_rounds() }

  verdicts = take settlement.verdicts
  take settlement.plans
}

fn Settlement.hear_rounds(edit self) {
  proved require @is_sound()
  claim @is_sound()

  for _ in 0..@effort.rounds {
    invariant @is_sound()

    if @due.is_empty() and not @hear_dear_rows() { break }
    for group in replace(edit @due, Set()) { @hear_group(group) }
  }
}
