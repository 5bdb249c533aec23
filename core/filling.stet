// Fills the unknown cells that the dependencies settle, in rounds.
//
// By the rules, a proposal that clashes together with others is made again in every later round,
// and clashes again. Nothing can dispute it or make it clash alone, since the fill that did so
// would have clashed with it. So it's judged once, and then stays in the table where proposals are
// tried, to stand in the way of later ones. tests/rounds.tests compares this with starting afresh.

import ./agenda { Agenda }
import ./changes { Evidence }
import ./draft { Draft }
import ./fills { Fill, Filling, Gap, GapReason }
import ./tables { Rule, Table }

// A value for a cell. The evidence has the value.
data Proposal { row: Size, column: Size, evidence: Evidence }

type Ruling = proposed(Evidence) | refused(GapReason)

pub fn fill(input: Table, rules: [Rule], enough_rows: Size) -> Filling {
  var known = Draft.new(input, rules), agenda = Agenda.new(known, enough_rows)

  // This has what is known, and every proposal so far that didn't clash alone.
  var tried = copy known
  var fills = List<Fill>(), round: Size = 1
  loop {
    var proposals = List<Proposal>()
    for (row, column) in agenda.take_due() {
      if not tried.is_unknown(row, column) { continue }
      :proposed(evidence) = propose(known, row, column, enough_rows) else continue
      proposals.push(Proposal { row, column, evidence })
    }

    for each in proposals { tried.write(each.row, each.column, each.evidence.value) }
    proposals.retain(each => tried.clash(each.row, each.column, each.evidence.value) is none)
    if proposals.is_empty() {
      gaps = gaps_in(known, tried, enough_rows)
      return Filling { filled: known.contents, fills, gaps }
    }

    for Proposal { row, column, evidence } in take proposals {
      known.write(row, column, evidence.value)
      agenda.note_fill(known, row, column)
      fills.push(Fill {
        round,
        row,
        column: input.columns[column],
        value: evidence.value,
        evidence,
      })
    }

    round += 1
  }
}

// Judges an unknown cell alone.
fn propose(known: Draft, row: Size, column: Size, enough_rows: Size) -> Ruling {
  if known.contents.rows[row][column].trust is :locked { return :refused(:locked) }

  offers = known.offers(row, column)
  best = offers.max_by(offer => offer.support) else return :refused(:no_offer)
  if offers.first_where(offer => offer.value != offers[0].value) is some(other) {
    return :refused(:disputed(offers[0], other))
  }

  evidence = offers.first_where(offer => offer.support >= enough_rows)
    else return :refused(:too_few(best.value, best.support))
  if known.clash(row, column, evidence.value) is some((dependency, other_row)) {
    return :refused(:would_clash(evidence.value, dependency, other_row))
  }

  :proposed(evidence)
}

// `tried` is `known` with the last round's proposals, all of which clashed.
fn gaps_in(known: Draft, tried: Draft, enough_rows: Size) -> List<Gap> {
  var gaps = List<Gap>()
  for row in 0..known.contents.rows.size {
    for column, name in known.contents.columns {
      if known.is_unknown(row, column) and known.rules.any(rule => rule.reads(column)) {
        gaps.push(Gap {
          row,
          column: name,
          reason: reason_at(known, tried, row, column, enough_rows),
        })
      }
    }
  }

  gaps
}

fn reason_at(known: Draft, tried: Draft, row: Size, column: Size, enough_rows: Size) -> GapReason {
  match propose(known, row, column, enough_rows) {
    :refused(reason) => reason
    :proposed(evidence) => {
      (dependency, other_row) = tried.clash(row, column, evidence.value)
        else panic("a proposal is filled unless it clashes")
      :would_clash(evidence.value, dependency, other_row)
    }
  }
}
