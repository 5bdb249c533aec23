// The verdicts of one family and the plans that follow from them, which every kind of appeal works
// on.

part of appeals

type Settlement {
  grid: read Grid,
  family: read Family,
  effort: Effort,
  // One for each group.
  verdicts: List<Verdict>,
  // One for each row. Each is always the plan that the current verdicts lead to.
  plans: List<Plan>,
  // For a group, the rows outside it whose plans have ever read its verdict.
  visitors: Map<Size, Set<Size>> = Map(),
  // The groups to hear in the next round.
  due: Set<Size> = Set(),
  // For each row, how much of `effort.appeal_tries_per_row` is spent.
  appeal_tries_spent: List<Size>,
  // How much of `effort.joint_tries` is spent.
  joint_tries_spent: Size = 0,
}

spec fn Settlement.is_sound(self) -> Bool { @is_sound_but_for([]) }

// A verdict has just changed, and these rows have yet to get their new plans.
spec fn Settlement.is_sound_but_for(self, stale: [Size]) -> Bool {
  are_sound_verdicts(@grid, @verdicts)
    and @plans.size == @grid.height
    and every row, plan in @plans {
      stale.has(row) or is_sound_plan(@grid, @family, @verdicts, row, plan.freed)
    }
}

spec fn Settlement.has_finals_of(self, earlier: [Verdict]) -> Bool {
  @verdicts.size == earlier.size
    and every id, verdict in @verdicts { verdict.is_final == earlier[id].is_final }
}

fn Settlement.plan_for(self, row: Size) -> Plan {
  plans.plan_row(@grid, @family, @verdicts, row, @effort.tries_per_row)
}

fn Settlement.adopt(edit self, row: Size, take plan: Plan) {
  claim row < old @plans.size and @plans == (old @plans).with_item_at(row, old plan)

  if plan == @plans[row] { return }

  for group in plan.visited {
    @visitors.get_or_insert(group, Set()).add(row)
    @due.add(group)
  }

  for rule in @family {
    if @grid.group_of(row, rule) is some(group) { @due.add(group) }
  }

  @plans[row] = plan
}

// Plans again for the readers of verdicts that have changed, and counts their tries. If their total
// score reaches the one to beat, it stops there, keeps the old plans and returns false.
fn Settlement.replan(edit self, rows: [Size], score_to_beat: Score?) -> Bool {
  proved require @is_sound_but_for(rows)
  claim identical(@verdicts, old @verdicts)
  claim if result { @is_sound() } else { score_to_beat is not none and @plans == old @plans }

  var score = Score {}, new_plans = List<Plan>()
  new_plans.reserve(rows.size)
  for at, row in rows {
    invariant new_plans.size == at
    invariant every done, each in new_plans {
      is_sound_plan(@grid, @family, @verdicts, rows[done], each.freed)
    }

    plan = @plan_for(row)
    @appeal_tries_spent[row] += plan.tries
    score = score.plus(plan.score)
    if score_to_beat is some(limit) and score >= limit { return false }

    new_plans.push(plan)
  }

  for at, plan in take new_plans {
    invariant @is_sound_but_for(rows[at..])

    @adopt(rows[at], plan)
  }

  true
}

fn Settlement.score_of(self, rows: [Size]) -> Score {
  var total = Score {}
  for row in rows { total = total.plus(@plans[row].score) }
  total
}

// The rows whose plans may depend on a group's verdict.
fn Settlement.readers(self, group: Size) -> List<Size> {
  claim every member in @grid.groups[group].members { result.has(member) }

  var rows = copy @grid.groups[group].members
  if @visitors.get(group) is some(visitors) { rows.append(visitors.keys()) }
  rows
}

fn Settlement.is_out_of_tries(self, rows: [Size]) -> Bool {
  rows.any(row => @appeal_tries_spent[row] >= @effort.appeal_tries_per_row)
}

// The least that another verdict would cost the members that now pay nothing.
fn Settlement.sure_loss(self, group: Size) -> Int {
  heard = @grid.groups[group]
  var total = 0
  for member in heard.members {
    if not @plans[member].freed.is_empty() { continue }
    total += cost_of_losing(@grid, heard, member) else panic("a locked member's group is final")
  }

  total
}

// A group with no value has its members blank the cell, which may hide a contradiction further down
// the chain. That's charged as if it were mended, so hiding is no bargain in itself. Returns how
// much this value would raise the charge, or none if what it hides can't be mended.
fn Settlement.surcharge(self, group: Size, value: Value?) -> Int? {
  was_blank = @verdicts[group].value is none
  if was_blank == (value is none) { return 0 }
  cost = try cost_of_hidden(@grid, @grid.groups[group])
  if was_blank { -cost } else { cost }
}
