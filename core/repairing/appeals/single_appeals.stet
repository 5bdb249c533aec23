// Tries other values for one group, from among those that its rows have asked for.

part of appeals

fn Settlement.hear_group(edit self, group: Size) {
  proved require @is_sound()
  claim @is_sound()

  if @verdicts[group].is_final { return }

  rows = @readers(group)
  for rival in @rivals(group, rows).first_items(@effort.rivals_per_group) {
    if @is_out_of_tries(rows) { return }
    if @appeal([Motion { group, value: rival }], rows) { return }
  }
}

// Returns the values that are worth an appeal, the most promising first. The rows that ask for a
// value can save at most what they now pay, and the members that now pay nothing are sure to lose.
fn Settlement.rivals(self, group: Size, rows: [Size]) -> List<Value?> {
  var hopes = Map<Value?, Int>()
  for row in rows {
    for objection in @plans[row].objections {
      if objection.group == group {
        hopes.get_or_insert(objection.wanted, 0) += @plans[row].score.cost
      }
    }
  }

  sure_loss = @sure_loss(group)
  hopes.retain((value, hope) => {
    if hope < sure_loss { return false }
    value is not none or (@surcharge(group, value) is some(extra) and hope >= sure_loss + extra)
  })

  hopes.keys().sorted_by(value => -hopes[value])
}
