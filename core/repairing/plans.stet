// Finds the cheapest set of cells that one row has to give up to follow one family's verdicts.
//
// A cell that is given up takes the value that a verdict dictates, if one does. That can put the
// row in another group, whose verdict it then has to follow too. So a plan pays for its knock-on
// changes, and leaving a group is often cheaper than agreeing with it.

import ../promises { is_locked_at }
import ../rules { Rule }
import ./grid/families { Family }
import ./grid/grid { Grid, Value, key_of }
import ./soundness { agrees_with_all, frees_any, gives_way, is_enough, is_sound_plan, may_free }
import ./vote { Verdict }

// Lower is better. The fields are compared in order, so the later ones only break ties.
pub data Score { cost: Int = 0, unknowns: Int = 0, changes: Int = 0 }

pub Score is Ordered

pub fn Score.plus(self, other: Score) -> Score {
  Score {
    cost: @cost + other.cost,
    unknowns: @unknowns + other.unknowns,
    changes: @changes + other.changes,
  }
}

// A row's wish: it might pay less if this group had settled on `wanted`.
pub data Objection { group: Size, wanted: Value? }

// The default is the plan of a row that already follows every verdict.
pub data Plan {
  // The columns of the cells to give up, in order.
  freed: List<Size> = [],
  score: Score = Score {},
  // The freed columns that an equally good plan would have kept.
  tied: List<Size> = [],
  // The groups whose verdicts the search read, although the row isn't a member.
  visited: List<Size> = [],
  objections: List<Objection> = [],
  // How many sets of cells the search tried.
  tries: Size = 0,
}

// After `max_tries` sets of cells, the search stops looking for the best plan and takes a good one.
// That is never worse than correcting the cells that lost, if that upsets nothing else.
pub fn plan_row(
  grid: Grid,
  family: Family,
  verdicts: [Verdict],
  row: Size,
  max_tries: Size,
) -> Plan {
  claim is_sound_plan(grid, family, verdicts, row, result.freed)

  if follows_verdicts(grid, family, verdicts, row) { return Plan {} }

  var search = Search { grid, family, verdicts, row }
  search.run(max_tries)
  take search.plan
}

// The rules are given by position, and may be just some of a family's.
pub fn follows_verdicts(grid: Grid, rules: [Size], verdicts: [Verdict], row: Size) -> Bool {
  claim result == agrees_with_all(grid, rules, verdicts, row)

  for index in rules {
    group = grid.group_of(row, index) else continue
    if verdicts[group].value != grid.row(row)[grid.rules[index].to] { return false }
  }

  true
}

type Search {
  grid: read Grid,
  family: read Family,
  verdicts: [Verdict],
  row: Size,
  plan: Plan = Plan {},
}

// A set of cells to give up.
type Attempt { cost: Int = 0, freed: List<Size> = [] }

Attempt is Ordered

// A cell that could be given up to end a clash.
type Culprit { column: Size, weight: Int }

type Outcome = fits(Score) | clashes(List<Culprit>)

spec fn Search.is_finished(self) -> Bool {
  is_enough(@grid, @family, @verdicts, @row, @plan.freed) and may_free(@grid, @row, @plan.freed)
}

fn Attempt.freeing(take self, culprit: Culprit) -> Attempt {
  claim every column in result.freed { column == culprit.column or (old @freed).has(column) }

  Attempt { cost: @cost + culprit.weight, freed: (@freed + [culprit.column]).sorted() }
}

// Tries sets of cells, cheapest first. Each clash leads to one larger set for each of its culprits.
fn Search.run(edit self, max_tries: Size) {
  claim @is_finished()

  var queue = Heap.of([Attempt {}], (a, b) => a < b), seen = Set<List<Size>>()
  var best: Score? = none, last = Attempt {}
  for _ in 0..max_tries {
    invariant every attempt in queue.items() { may_free(@grid, @row, attempt.freed) }
    invariant best is none or @is_finished()

    last = queue.pop((a, b) => a < b) else break
    if best is some(score) and last.cost > score.cost { return }
    match @follow(last) {
      :fits(score) => {
        if best is some(other) and other <= score {
          if other == score { @note_tie(last) }
        } else {
          best = score
          @adopt(last, score)
        }
      }
      :clashes(culprits) => for culprit in culprits {
        next = last.freeing(culprit)
        if seen.add(next.freed) { queue.push(next, (a, b) => a < b) }
      }
    }
  }

  if best is none { @finish_greedily(last) }

  // Tries that ran out may all have gone on mixes of correcting and leaving.
  if not queue.is_empty() {
    attempt = @plain_correction()
    if @follow(attempt) is :fits(score) and score < @plan.score { @adopt(attempt, score) }
  }
}

// Gives up just the cells that differ from their groups' verdicts.
fn Search.plain_correction(self) -> Attempt {
  claim may_free(@grid, @row, result.freed)

  var attempt = Attempt {}
  for index in @family {
    group = @grid.group_of(@row, index) else continue
    column = @grid.rules[index].to
    if @verdicts[group].value == @grid.row(@row)[column] or attempt.freed.has(column) { continue }
    attempt = attempt.freeing(Culprit { column, weight: @grid.weight(@row, column) else continue })
  }

  attempt
}

// Each pass frees a cell that was still kept, so this ends within the width of the row.
fn Search.finish_greedily(edit self, take start: Attempt) {
  proved require may_free(@grid, @row, start.freed)
  claim @is_finished()

  var attempt = start
  loop {
    invariant may_free(@grid, @row, attempt.freed)

    match @follow(attempt) {
      :fits(score) => return @adopt(attempt, score)
      :clashes(culprits) => {
        cheapest = culprits.min_by(culprit => culprit.weight) else panic("a clash has a culprit")
        attempt = attempt.freeing(cheapest)
      }
    }
  }
}

fn Search.adopt(edit self, attempt: Attempt, score: Score) {
  @plan.freed = attempt.freed
  @plan.score = score
  @plan.tied.clear()
}

fn Search.note_tie(edit self, rival: Attempt) {
  for column in @plan.freed {
    if not rival.freed.has(column) { @plan.tied.push_unique(column) }
  }
}

// The row as an attempt would leave it.
type TrialRow {
  values: List<Value?>,
  // One for each freed cell that has a new value.
  origins: Map<Size, Origin> = Map(),
}

// The group that dictated a new value, and the kept cells that the value was derived from.
type Origin { group: Size, kept: List<Size> }

spec fn TrialRow.keeps_the_rest(self, grid: Grid, row: Size, freed: [Size]) -> Bool {
  (every column, _ in @origins { freed.has(column) }) and every column, value in @values {
    freed.has(column) or (row < grid.height and value == grid.number(row, column))
  }
}

// Fills the freed cells from the verdicts, until none is left to fill or a verdict is contradicted.
fn Search.follow(edit self, attempt: Attempt) -> Outcome {
  claim @plan.freed == old @plan.freed
  claim match result {
    :fits(_) => is_enough(@grid, @family, @verdicts, @row, attempt.freed)
    :clashes(found) => every culprit in found { @grid.may_change(@row, culprit.column) }
  }

  @plan.tries += 1
  var trial = TrialRow { values: copy @grid.row(@row) }
  for column in attempt.freed {
    invariant trial.keeps_the_rest(@grid, @row, attempt.freed)

    trial.values[column] = none
  }

  var has_news = true
  while has_news {
    invariant trial.keeps_the_rest(@grid, @row, attempt.freed)
    invariant has_news or is_enough(@grid, @family, @verdicts, @row, attempt.freed)

    has_news = false
    for at, index in @family {
      invariant trial.keeps_the_rest(@grid, @row, attempt.freed)
      invariant every done in @family[..at] {
        gives_way(@grid, @verdicts, @row, attempt.freed, done)
      }

      rule = @grid.rules[index]
      group = @group_for(index, attempt, trial) else continue
      if trial.values[rule.to] is some(value) {
        if @verdicts[group].value == value { continue }
        @plan.objections.push_unique(Objection { group, wanted: value })

        // If two groups want different values in one cell, either could give way.
        if trial.origins.get(rule.to) is some(origin) {
          @plan.objections.push_unique(Objection {
            group: origin.group,
            wanted: @verdicts[group].value,
          })
        }

        // If locked cells alone are to blame, nothing in this row can help.
        culprits = @culprits(rule, trial)
        if not culprits.is_empty() { return :clashes(culprits) }
      } else if attempt.freed.has(rule.to) and @dictated_by(group) is some(value) {
        trial.values[rule.to] = value
        trial.origins[rule.to] = Origin { group, kept: trial.kept_cells_behind(rule.from) }
        has_news = true
      }
    }
  }

  unknowns = attempt.freed.count(column => trial.values[column] is none)
  :fits(Score { cost: attempt.cost, unknowns, changes: attempt.freed.size })
}

// Returns the group that has the trial's key for a rule.
fn Search.group_for(edit self, index: Size, attempt: Attempt, trial: TrialRow) -> Size? {
  claim if not frees_any(@grid.rules[index], attempt.freed) {
    result == @grid.group_at(@row, index)
  }

  rule = @grid.rules[index]
  if not rule.from.any(column => attempt.freed.has(column)) { return @grid.group_of(@row, index) }

  group = try @grid.group_with_key(index, try key_of(rule, trial.values))
  if group != @grid.group_of(@row, index) { @plan.visited.push_unique(group) }
  group
}

// Returns the value that a group puts in a freed cell, and notes what the row would prefer.
fn Search.dictated_by(edit self, group: Size) -> Value? {
  value = try @verdicts[group].value
  before = @grid.row(@row)[@grid.rules[@grid.groups[group].rule].to]

  // A row that is alone in its group is no evidence for its own value.
  if before == value and @grid.groups[group].members == [@row] { return none }

  // If the group puts back the very value that was given up, the row would rather it said nothing.
  @plan.objections.push_unique(Objection {
    group,
    wanted: if before == value { none } else { before },
  })

  value
}

// The `to` cell comes first, so that the greedy finish would rather correct a row than move it.
fn Search.culprits(self, rule: Rule, trial: TrialRow) -> List<Culprit> {
  claim every culprit in result { @grid.may_change(@row, culprit.column) }
  claim if result.is_empty() {
    every column in [rule.to] + rule.from {
      trial.origins.has(column)
        or (@row < @grid.height and is_locked_at(@grid.input.rows[@row], column))
    }
  }

  trial.kept_cells_behind([rule.to] + rule.from)
    .filter_map(column => Culprit { column, weight: try @grid.weight(@row, column) })
}

fn TrialRow.kept_cells_behind(self, columns: [Size]) -> List<Size> {
  claim every column in columns { @origins.has(column) or result.has(column) }

  var kept = List<Size>()
  for column in columns {
    match @origins.get(column) {
      some(origin) => for source in origin.kept { kept.push_unique(source) }
      none => kept.push_unique(column)
    }
  }

  kept
}
