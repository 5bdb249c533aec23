// Fills the unknown cells that the dependencies settle, in rounds.

import ./changes { Evidence }
import ./draft { Draft }
import ./fills { Fill, Filling }
import ./tables { Rule, Table }

// A value for a cell. The evidence has the value.
data Proposal { row: Size, column: Size, evidence: Evidence }

pub fn fill(input: Table, rules: [Rule], enough_rows: Size) -> Filling {
  var known = Draft.new(input, rules), fills = List<Fill>(), round: Size = 1
  loop {
    var proposals = List<Proposal>()
    for row in 0..input.rows.size {
      for column in 0..input.columns.size {
        if not known.is_unknown(row, column) { continue }
        evidence = propose(known, row, column, enough_rows) else continue
        proposals.push(Proposal { row, column, evidence })
      }
    }

    var tried = copy known
    for each in proposals { tried.write(each.row, each.column, each.evidence.value) }
    proposals.retain(each => tried.clash(each.row, each.column, each.evidence.value) is none)
    if proposals.is_empty() { return Filling { filled: known.contents, fills } }

    for Proposal { row, column, evidence } in take proposals {
      known.write(row, column, evidence.value)
      fills.push(Fill {
        round,
        row,
        column: input.columns[column],
        value: evidence.value,
        evidence,
      })
    }

    round += 1
  }
}

// Returns the evidence for an unknown cell's proposal, if it has one that doesn't clash alone.
fn propose(known: Draft, row: Size, column: Size, enough_rows: Size) -> Evidence? {
  if known.contents.rows[row][column].trust is :locked { return none }

  offers = known.offers(row, column)
  evidence = try offers.first_where(offer => offer.support >= enough_rows)
  if offers.any(offer => offer.value != evidence.value) { return none }
  if known.clash(row, column, evidence.value) is not none { return none }
  evidence
}
