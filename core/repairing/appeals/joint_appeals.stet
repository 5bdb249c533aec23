// Changes several verdicts at once, where no one of them would lower the cost by itself. Without
// this, a trusted cell can be lost to spare two or three cheap ones.

part of appeals

// The work grows as a power of this. On small random tables, a fifth group hardly ever helps.
const groups_per_joint_appeal = 4

// A joint appeal that hasn't paid off yet.
type Joint {
  // The rows whose objections it may take up next.
  rows: Set<Size>,
  overturned: List<Size> = [],
  // How much the total cost has risen.
  rise: Int = 0,
  // What those rows paid at the start, less the losses that are sure by now.
  hope: Int,
}

fn Settlement.is_out_of_joint_tries(self) -> Bool { @joint_tries_spent >= @effort.joint_tries }

// Tries a joint appeal for each row that pays, the dearest first. Returns whether any stood.
fn Settlement.hear_dear_rows(edit self) -> Bool {
  proved require @is_sound()
  claim @is_sound()

  paying = List.filled_by(@plans.size, row => row).filter(row => @plans[row].score.cost > 0)
  var has_won = false
  for row in paying.sorted_by(each => -@plans[each].score.cost) {
    if @is_out_of_joint_tries() { break }
    joint = Joint { rows: Set.of([row]), hope: @plans[row].score.cost }
    if @appeal_jointly(joint, groups_per_joint_appeal) { has_won = true }
  }

  has_won
}

// Grants each objection in turn, and then those that this raises, until the total cost has gone
// down. If it never does, every verdict is put back.
fn Settlement.appeal_jointly(edit self, joint: Joint, groups_left: Size) -> Bool {
  proved require @is_sound()
  claim @is_sound()
  claim @has_finals_of(old @verdicts)
  claim identical(@grid, old @grid) and @family == old @family
  decreases groups_left

  if groups_left == 0 { return false }

  for objection in Set.of(joint.rows.keys().flat_map(row => @plans[row].objections)) {
    (group, wanted) = (objection.group, objection.wanted)
    if @is_out_of_joint_tries() { break }
    if @verdicts[group].is_final { continue }

    // A row only asks for no value once its group has the row's own, which may take an appeal.
    if joint.overturned.has(group) and wanted is not none { continue }
    if @grid.groups[group].members.size > @effort.joint_group_size { continue }
    surcharge = @surcharge(group, wanted) else continue

    rows = @readers(group)
    @joint_tries_spent += rows.size
    newly_at_stake = rows.sum(row => if joint.rows.has(row) { 0 } else { @plans[row].score.cost })
    hope = joint.hope + newly_at_stake - @sure_loss(group) - surcharge
    if hope <= 0 or @is_out_of_tries(rows) { continue }

    old_value = @verdicts[group].value
    rise = joint.rise + surcharge + @overturn(group, wanted, rows)
    overturned = [group] + joint.overturned[..]
    next = Joint { rows: Set.of(rows).union(joint.rows), overturned, rise, hope }

    // allow(deep-input): it's no deeper than `groups_per_joint_appeal`.
    if rise < 0 or @appeal_jointly(next, groups_left - 1) { return true }

    // The group may have gained readers since.
    _ = @overturn(group, old_value, @readers(group))
  }

  false
}

// Gives a group a value whatever that costs, and returns how much its readers' total rose.
fn Settlement.overturn(edit self, group: Size, value: Value?, rows: [Size]) -> Int {
  proved require @is_sound() and group < @verdicts.size and not @verdicts[group].is_final
  proved require every member in @grid.groups[group].members { rows.has(member) }
  claim @is_sound()
  claim @has_finals_of(old @verdicts)

  @verdicts[group].value = value
  before = @score_of(rows)
  _ = @replan(rows, score_to_beat: none)
  @joint_tries_spent += rows.sum(row => @plans[row].tries)
  @score_of(rows).cost - before.cost
}
