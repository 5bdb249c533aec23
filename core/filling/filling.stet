// Fills the unknown cells that the dependencies settle, in rounds. Each round has these steps:
//
// 1. agenda.stet says which cells are due, since enough rows have come to offer them a value.
// 2. `new_proposals` judges each of those alone, by its offers and clashes in draft.stet.
// 3. `try_together` writes the proposals into a second draft, and keeps those that don't clash.
// 4. `fill` writes those into the draft of what is known, and tells the agenda.
//
// Once a round fills nothing, `gaps_in` lists the cells that are left. results.stet has what the
// caller gets back.
//
// By the rules, a proposal that clashes together with others is made again in every later round,
// and clashes again. Nothing can dispute it or make it clash alone, since the fill that did so
// would have clashed with it. So it's judged once, and then stays in the table where proposals are
// tried, to stand in the way of later ones. tests/filling_model.tests compares this with starting
// afresh.

import ../evidence { Evidence }
import ../promises {
  adds_no_violation, breaks, fills_before, follows, is_gap, is_locked_at, is_well_formed,
  keeps_known_values, keeps_locked_cells, lists_gaps, names_gap, never_guesses, position, value_at,
  with_fills, with_value,
}
import ../rules { Rule }
import ../tables { Dependency, Table }
import ./agenda { Agenda }
import ./draft { Draft }
import ./results { Fill, Filling, Gap, GapReason }

// A value for a cell. The evidence has the value.
data Proposal { row: Size, column: Size, evidence: Evidence }

type Ruling = proposed(Evidence) | refused(GapReason)

pub fn fill(input: Table, rules: [Rule], enough_rows: Size) -> Filling {
  spec dependencies = rules.map(rule => rule.declared)
  proved require is_well_formed(input, dependencies)
  proved require every rule in rules { rule.is_resolved_in(input.columns) }
  claim is_harmless(input, rules, result.filled)
  claim result.filled.rows == with_fills(input, result.fills)
  claim never_guesses(input, dependencies, enough_rows, result.fills)
  claim lists_gaps(result.filled, dependencies, result.gaps)

  var known = Draft.new(input, rules), agenda = Agenda.new(known, enough_rows)

  // This has what is known, and every proposal so far that didn't clash alone.
  var tried = copy known
  var fills = List<Fill>(), round: Size = 1
  loop {
    // What is known stays part of what was tried, so a value that fits there does no harm here.
    invariant known.rules == rules and is_contained_in(known, tried)
    invariant every each in fills { each.round < round }

    proposals = new_proposals(known, tried, agenda.take_due(), enough_rows)
    accepted = try_together(edit tried, proposals)
    if accepted.is_empty() {
      gaps = gaps_in(known, tried, enough_rows)
      return Filling { filled: known.contents, fills, gaps }
    }

    spec start = known
    prove fills_before(fills, round) == fills
    for proposal in accepted {
      invariant known.contents.rows == with_fills(input, fills)
      invariant every each in fills { each.round <= round }
      invariant with_fills(input, fills_before(fills, round)) == start.contents.rows

      Proposal { row, column, evidence } = proposal
      made = Fill { round, row, column: input.columns[column], value: evidence.value, evidence }
      spec before = known
      known.write(row, column, made.value)
      proof fit_is_harmless(input, before, known, tried, row, column, made.value)
      prove position(input.columns, made.column) == column
      proof one_more_fill(input, dependencies, enough_rows, fills, made)
      fills.push(made)
      agenda.note_fill(known, row, column)
    }

    round += 1
  }
}

// Only unlocked unknown cells differ, and no rule is newly broken.
pub spec fn is_harmless(input: Table, rules: [Rule], output: Table) -> Bool {
  keeps_locked_cells(input, output)
    and keeps_known_values(input.rows, output.rows)
    and every rule in rules { adds_no_violation(input, rule.declared, output) }
}

spec fn is_contained_in(smaller: Draft, larger: Draft) -> Bool {
  smaller.rules == larger.rules
    and smaller.contents.columns == larger.contents.columns
    and keeps_known_values(smaller.contents.rows, larger.contents.rows)
}

// A new violation would be in `tried` too, where the value fits.
proof fn fit_is_harmless(
  input: Table,
  before: Draft,
  after: Draft,
  tried: Draft,
  row: Size,
  column: Size,
  value: Text,
) {
  require is_harmless(input, before.rules, before.contents) and is_contained_in(before, tried)
  require tried.fits(row, column, value) and not is_locked_at(input.rows[row], column)
  require after.rules == before.rules and after.contents.columns == input.columns
  require after.contents.rows == with_value(before.contents.rows, row, column, value)
  claim is_harmless(input, after.rules, after.contents) and is_contained_in(after, tried)

  prove is_contained_in(after, tried)
  prove every rule in after.rules {
    every a, one in after.contents.rows {
      every b, other in after.contents.rows {
        if breaks(input.columns, rule.declared, one, other) {
          breaks(input.columns, rule.declared, before.contents.rows[a], before.contents.rows[b])
        }
      }
    }
  } by {
    prove breaks(input.columns, rule.declared, tried.contents.rows[a], tried.contents.rows[b])
    prove breaks(input.columns, rule.declared, tried.contents.rows[b], tried.contents.rows[a])
  }
}

// A fill of the latest round has no bearing on how any round so far began.
proof fn one_more_fill(
  input: Table,
  dependencies: [Dependency],
  enough_rows: Size,
  fills: [Fill],
  made: Fill,
) {
  spec start = with_fills(input, fills_before(fills, made.round))

  require never_guesses(input, dependencies, enough_rows, fills)
  require every each in fills { each.round <= made.round }
  require follows(input.columns, start, dependencies, enough_rows, made)

  claim never_guesses(input, dependencies, enough_rows, fills + [made])
  claim fills_before(fills + [made], made.round) == fills_before(fills, made.round)
}

spec fn is_proposed(
  known: Draft,
  row: Size,
  column: Size,
  enough_rows: Size,
  evidence: Evidence,
) -> Bool {
  known.is_offered(row, column, evidence)
    and evidence.support >= enough_rows
    and not is_locked_at(known.contents.rows[row], column)
}

// Returns the proposals for these cells that don't clash alone, and haven't been tried before.
fn new_proposals(
  known: Draft,
  tried: Draft,
  cells: [(Size, Size)],
  enough_rows: Size,
) -> List<Proposal> {
  proved require is_contained_in(known, tried)
  claim every each in result {
    is_proposed(known, each.row, each.column, enough_rows, each.evidence)
  }

  var proposals = List<Proposal>()
  for (row, column) in cells {
    if not tried.is_unknown(row, column) { continue }
    :proposed(evidence) = propose(known, row, column, enough_rows) else continue
    proposals.push(Proposal { row, column, evidence })
  }

  proposals
}

// Writes all the proposals, and returns those that then don't clash.
fn try_together(edit tried: Draft, proposals: [Proposal]) -> List<Proposal> {
  claim is_contained_in(old tried, tried)
  claim every each in result {
    proposals.has(each) and tried.fits(each.row, each.column, each.evidence.value)
  }

  for at, each in proposals {
    invariant every done in proposals[..at] {
      done.row < tried.contents.rows.size
        and value_at(tried.contents.rows[done.row], done.column) == done.evidence.value
    }

    tried.write(each.row, each.column, each.evidence.value)
  }

  proposals.filter(each => tried.clash(each.row, each.column, each.evidence.value) is none)
}

// Judges an unknown cell alone.
fn propose(known: Draft, row: Size, column: Size, enough_rows: Size) -> Ruling {
  proved require row < known.contents.rows.size
    and value_at(known.contents.rows[row], column) is none
  claim if result is :proposed(found) { is_proposed(known, row, column, enough_rows, found) }

  if known.contents.rows[row][column].trust is :locked { return :refused(:locked) }

  offers = known.offers(row, column)
  best = offers.max_by(offer => offer.support) else return :refused(:no_offer)
  if offers.first_where(offer => offer.value != offers[0].value) is some(other) {
    return :refused(:disputed(offers[0], other))
  }

  evidence = offers.first_where(offer => offer.support >= enough_rows)
    else return :refused(:too_few(best.value, best.support))
  if known.clash(row, column, evidence.value) is some((dependency, other_row)) {
    return :refused(:would_clash(evidence.value, dependency, other_row))
  }

  :proposed(evidence)
}

// `tried` is `known` with the last round's proposals, all of which clashed.
fn gaps_in(known: Draft, tried: Draft, enough_rows: Size) -> List<Gap> {
  spec dependencies = known.rules.map(rule => rule.declared)
  proved require is_well_formed(known.contents, dependencies)
  claim lists_gaps(known.contents, dependencies, result)

  var gaps = List<Gap>()
  for row in 0..known.contents.rows.size {
    for column, name in known.contents.columns {
      invariant every gap in gaps { is_gap(known.contents, dependencies, gap.row, gap.column) }
      invariant every done in 0..known.contents.rows.size {
        every at, each in known.contents.columns {
          if (done < row or (done == row and at < column))
              and is_gap(known.contents, dependencies, done, each) {
            names_gap(gaps, done, each)
          }
        }
      }

      prove position(known.contents.columns, name) == column
      prove every rule in known.rules {
        (rule.to == column or rule.from.has(column))
          == (rule.declared.to == name or rule.declared.from.has(name))
      }

      if known.is_unknown(row, column) and known.rules.any(rule => rule.reads(column)) {
        gaps.push(Gap {
          row,
          column: name,
          reason: reason_at(known, tried, row, column, enough_rows),
        })
      }
    }
  }

  gaps
}

fn reason_at(known: Draft, tried: Draft, row: Size, column: Size, enough_rows: Size) -> GapReason {
  proved require row < known.contents.rows.size
    and value_at(known.contents.rows[row], column) is none

  match propose(known, row, column, enough_rows) {
    :refused(reason) => reason
    :proposed(evidence) => {
      (dependency, other_row) = tried.clash(row, column, evidence.value)
        else panic("a proposal is filled unless it clashes")
      :would_clash(evidence.value, dependency, other_row)
    }
  }
}
