// Tries some changes to the verdicts, and keeps all of them or none.

part of appeals

// Asks for a group's verdict to have this value.
data Motion { group: Size, value: Value? }

spec fn are_open(verdicts: [Verdict], motions: [Motion]) -> Bool {
  every motion in motions {
    motion.group < verdicts.size and not verdicts[motion.group].is_final
  }
}

// Tries other values for some groups, and keeps them if the rows do better.
fn Settlement.appeal(edit self, motions: [Motion], rows: [Size]) -> Bool {
  proved require @is_sound() and are_open(@verdicts, motions)
  proved require every motion in motions {
    every member in @grid.groups[motion.group].members { rows.has(member) }
  }

  claim @is_sound() and @has_finals_of(old @verdicts)

  var surcharge = 0
  for motion in motions {
    surcharge += @surcharge(motion.group, motion.value) else return false
  }

  old_values = motions.map(motion => @verdicts[motion.group].value)
  @grant(motions)
  if @replan(rows, score_to_beat: @score_of(rows).plus(Score { cost: -surcharge })) { return true }

  for at, motion in motions {
    invariant @has_finals_of(old @verdicts) and every id, verdict in @verdicts {
      verdict.value == (old @verdicts)[id].value or any later in motions[at..] { later.group == id }
    }

    @verdicts[motion.group].value = old_values[at]
  }

  false
}

// Each group that a motion names has a value that one asked for, and nothing else has changed.
spec fn is_granted(before: [Verdict], after: [Verdict], motions: [Motion]) -> Bool {
  after.size == before.size and every id, verdict in after {
    verdict.is_final == before[id].is_final
      and if any motion in motions { motion.group == id } {
        any motion in motions { motion.group == id and motion.value == verdict.value }
      } else {
        verdict.value == before[id].value
      }
  }
}

fn Settlement.grant(edit self, motions: [Motion]) {
  claim is_granted(old @verdicts, @verdicts, motions)

  for motion in motions { @verdicts[motion.group].value = motion.value }
}
