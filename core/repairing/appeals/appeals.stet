// Improves on the vote, which looks at each group alone and so can't see what a verdict really
// costs.
//
// An appeal gives one group or a pool of them another value, and plans again for their readers.
// It stands only if those rows' total score goes down, with any charge for a contradiction that it
// hides, so appeals can't go round in circles.

part joint_appeals

import ../grid/grid { Grid, Value }
import ../plans { Plan, Score }
import ../soundness { are_sound_verdicts, is_sound_plan }
import ../vote { Verdict }
import ./pools { Pools }

// How hard to look for a cheap repair. The dependencies hold in the result whatever this says. Sets
// of dependencies that share no column are searched apart, and each gets these limits in full.
pub data Effort {
  // How many sets of cells to compare for one row, before settling for a greedy choice.
  tries_per_row: Size = 200,
  // How many times to go over the groups whose rows might pay less with another value.
  rounds: Size = 16,
  // How many other values to try for a group in one round.
  rivals_per_group: Size = 4,
  // Once appeals have compared this many sets of cells for one row, its groups get no more of them.
  // This keeps the time in proportion to the rows, even if nearly every cell is wrong.
  appeal_tries_per_row: Size = 1_000,
  // How many sets of cells joint appeals may compare in the whole table. They change the values of
  // several groups at once, and start from the dearest rows.
  joint_tries: Size = 100_000,
  // Joint appeals leave out groups with more rows than this, which would use up all their tries.
  joint_group_size: Size = 200,
}

// Asks for a group's verdict to have this value.
pub data Motion { group: Size, value: Value? }

pub spec fn are_open(verdicts: [Verdict], motions: [Motion]) -> Bool {
  every motion in motions {
    motion.group < verdicts.size and not verdicts[motion.group].is_final
  }
}

type Settlement {
  grid: read Grid,
  family: [Size],
  effort: Effort,
  // One for each group.
  verdicts: List<Verdict>,
  // One for each row. Each is always the plan that the current verdicts lead to.
  plans: List<Plan>,
  // For a group, the rows outside it whose plans have ever read its verdict.
  visitors: Map<Size, Set<Size>> = Map(),
  // The groups to hear in the next round.
  due: Set<Size> = Set(),
  // For each row, how much of `effort.appeal_tries_per_row` is spent.
  appeal_tries_spent: List<Size>,
  // How much of `effort.joint_tries` is spent.
  joint_tries_spent: Size = 0,
}

spec fn Settlement.is_sound(self) -> Bool { @is_sound_but_for([]) }

// A verdict has just changed, and these rows have yet to get their new plans.
spec fn Settlement.is_sound_but_for(self, stale: [Size]) -> Bool {
  are_sound_verdicts(@grid, @verdicts)
    and @plans.size == @grid.height
    and every row, plan in @plans {
      stale.has(row) or is_sound_plan(@grid, @family, @verdicts, row, plan.freed)
    }
}

spec fn Settlement.has_finals_of(self, earlier: [Verdict]) -> Bool {
  @verdicts.size == earlier.size
    and every id, verdict in @verdicts { verdict.is_final == earlier[id].is_final }
}

// Improves the verdicts of one family's groups, and returns each row's plan for following them.
pub fn settle(
  grid: Grid,
  family: [Size],
  edit verdicts: List<Verdict>,
  effort: Effort,
) -> List<Plan> {
  proved require are_sound_verdicts(grid, verdicts)
  claim are_sound_verdicts(grid, verdicts) and result.size == grid.height
  claim every row, plan in result { is_sound_plan(grid, family, verdicts, row, plan.freed) }

  pools = Pools.new(grid, family, verdicts)
  var settlement = Settlement {
    grid,
    family,
    effort,
    verdicts: replace(edit verdicts, []),
    plans: List.filled(grid.height, Plan {}),
    appeal_tries_spent: List.filled(grid.height, 0),
  }

  for row in 0..grid.height {
    invariant settlement.plans.size == grid.height
    invariant every done in 0..row {
      is_sound_plan(grid, family, settlement.verdicts, done, settlement.plans[done].freed)
    }

    settlement.adopt(row, settlement.plan_for(row))
  }

  // Pools come last, since a pool's value can overwrite many rows where a small appeal would do.
  settlement.hear_rounds()
  if settlement.hear_pools(pools) { settlement.hear_rounds() }

  verdicts = take settlement.verdicts
  take settlement.plans
}

fn Settlement.hear_rounds(edit self) {
  proved require @is_sound()
  claim @is_sound()

  for _ in 0..@effort.rounds {
    invariant @is_sound()

    if @due.is_empty() and not @hear_dear_rows() { break }
    for group in replace(edit @due, Set()) { @hear(group) }
  }
}

// Returns whether any appeal stood. No limit applies, so that no repair costs more than correcting
// one column would. Each group is only in a few of these appeals.
fn Settlement.hear_pools(edit self, pools: Pools) -> Bool {
  proved require @is_sound()
  claim @is_sound()

  var has_won = false
  for motions in pools.motions(@verdicts) {
    invariant @is_sound() and @has_finals_of(old @verdicts)

    rows = Set.of(motions.flat_map(motion => @readers(motion.group))).keys()
    if @appeal(motions, rows) { has_won = true }
  }

  has_won
}

fn Settlement.plan_for(self, row: Size) -> Plan {
  plans.plan_row(@grid, @family, @verdicts, row, @effort.tries_per_row)
}

fn Settlement.adopt(edit self, row: Size, take plan: Plan) {
  claim row < old @plans.size and @plans == (old @plans).with_item_at(row, old plan)

  if plan == @plans[row] { return }

  for group in plan.visited {
    @visitors.get_or_insert(group, Set()).add(row)
    @due.add(group)
  }

  for rule in @family {
    if @grid.group_of(row, rule) is some(group) { @due.add(group) }
  }

  @plans[row] = plan
}

fn Settlement.hear(edit self, group: Size) {
  proved require @is_sound()
  claim @is_sound()

  if @verdicts[group].is_final { return }

  rows = @readers(group)
  for rival in @rivals(group, rows).first_items(@effort.rivals_per_group) {
    if @is_out_of_tries(rows) { return }
    if @appeal([Motion { group, value: rival }], rows) { return }
  }
}

// The rows whose plans may depend on a group's verdict.
fn Settlement.readers(self, group: Size) -> List<Size> {
  claim every member in @grid.groups[group].members { result.has(member) }

  var rows = copy @grid.groups[group].members
  if @visitors.get(group) is some(visitors) { rows.append(visitors.keys()) }
  rows
}

fn Settlement.is_out_of_tries(self, rows: [Size]) -> Bool {
  rows.any(row => @appeal_tries_spent[row] >= @effort.appeal_tries_per_row)
}

// The least that another verdict would cost the members that now pay nothing.
fn Settlement.sure_loss(self, group: Size) -> Int {
  heard = @grid.groups[group]
  var total = 0
  for member in heard.members {
    if not @plans[member].freed.is_empty() { continue }
    total += @grid.cost_of_losing(heard, member) else panic("a locked member's group is final")
  }

  total
}

// Returns the values that are worth an appeal, the most promising first. The rows that ask for a
// value can save at most what they now pay, and the members that now pay nothing are sure to lose.
fn Settlement.rivals(self, group: Size, rows: [Size]) -> List<Value?> {
  var hopes = Map<Value?, Int>()
  for row in rows {
    for objection in @plans[row].objections {
      if objection.group == group {
        hopes.get_or_insert(objection.wanted, 0) += @plans[row].score.cost
      }
    }
  }

  sure_loss = @sure_loss(group)
  hopes.retain((value, hope) => {
    if hope < sure_loss { return false }
    value is not none or (@surcharge(group, value) is some(extra) and hope >= sure_loss + extra)
  })

  hopes.keys().sorted_by(value => -hopes[value])
}

fn Settlement.score_of(self, rows: [Size]) -> Score {
  var total = Score {}
  for row in rows { total = total.plus(@plans[row].score) }
  total
}

// Tries other values for some groups, and keeps them if the rows do better.
fn Settlement.appeal(edit self, motions: [Motion], rows: [Size]) -> Bool {
  proved require @is_sound() and are_open(@verdicts, motions)
  proved require every motion in motions {
    every member in @grid.groups[motion.group].members { rows.has(member) }
  }

  claim @is_sound() and @has_finals_of(old @verdicts)

  var surcharge = 0
  for motion in motions {
    surcharge += @surcharge(motion.group, motion.value) else return false
  }

  old_values = motions.map(motion => @verdicts[motion.group].value)
  @grant(motions)
  if @replan(rows, score_to_beat: @score_of(rows).plus(Score { cost: -surcharge })) { return true }

  for at, motion in motions {
    invariant @has_finals_of(old @verdicts) and every id, verdict in @verdicts {
      verdict.value == (old @verdicts)[id].value or any later in motions[at..] { later.group == id }
    }

    @verdicts[motion.group].value = old_values[at]
  }

  false
}

// Plans again for the readers of verdicts that have changed, and counts their tries. If their total
// score reaches the one to beat, it stops there, keeps the old plans and returns false.
fn Settlement.replan(edit self, rows: [Size], score_to_beat: Score?) -> Bool {
  proved require @is_sound_but_for(rows)
  claim identical(@verdicts, old @verdicts)
  claim if result { @is_sound() } else { score_to_beat is not none and @plans == old @plans }

  var score = Score {}, new_plans = List<Plan>()
  new_plans.reserve(rows.size)
  for at, row in rows {
    invariant new_plans.size == at
    invariant every done, each in new_plans {
      is_sound_plan(@grid, @family, @verdicts, rows[done], each.freed)
    }

    plan = @plan_for(row)
    @appeal_tries_spent[row] += plan.tries
    score = score.plus(plan.score)
    if score_to_beat is some(limit) and score >= limit { return false }

    new_plans.push(plan)
  }

  spec planned = new_plans
  prove every at, each in planned {
    is_sound_plan(@grid, @family, @verdicts, rows[at], each.freed)
  }

  for at, plan in take new_plans {
    invariant @is_sound_but_for(rows[at..])

    @adopt(rows[at], plan)
  }

  true
}

// Each group that a motion names has a value that one asked for, and nothing else has changed.
spec fn is_granted(before: [Verdict], after: [Verdict], motions: [Motion]) -> Bool {
  after.size == before.size and every id, verdict in after {
    verdict.is_final == before[id].is_final
      and if any motion in motions { motion.group == id } {
        any motion in motions { motion.group == id and motion.value == verdict.value }
      } else {
        verdict.value == before[id].value
      }
  }
}

fn Settlement.grant(edit self, motions: [Motion]) {
  claim is_granted(old @verdicts, @verdicts, motions)

  for motion in motions { @verdicts[motion.group].value = motion.value }
}

// A group with no value has its members blank the cell, which may hide a contradiction further down
// the chain. That's charged as if it were mended, so hiding is no bargain in itself. Returns how
// much this value would raise the charge, or none if what it hides can't be mended.
fn Settlement.surcharge(self, group: Size, value: Value?) -> Int? {
  was_blank = @verdicts[group].value is none
  if was_blank == (value is none) { return 0 }
  cost = try @grid.cost_of_hidden(@grid.groups[group])
  if was_blank { -cost } else { cost }
}
