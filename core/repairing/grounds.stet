// Turns the board's grounds for a change into text, and shows that they're still true there.

import ../evidence { Evidence }
import ../ledger { is_backed, is_support }
import ../promises {
  breaks, is_justified, is_true_evidence, is_well_formed, position, says, supports,
}
import ../rules { Rule }
import ../tables { Cell, Table }
import ./board { Board, Grounds, Place }
import ./changes { Change }
import ./edits { shows }
import ./grid/grid { Value, is_compared, is_number, key_numbers, number_at, stands_for, text_for }

pub fn text_of(input: Table, column: Size, value: Value) -> Text {
  claim result == text_for(input, column, value)

  input.rows[value][column].value else panic("a value is numbered by a row that has it")
}

pub fn evidence_from(input: Table, rule: Rule, grounds: Grounds) -> Evidence {
  claim spells_out(input, rule, grounds, result)

  Evidence {
    dependency: rule.declared,
    key: List.filled_by(rule.from.size, at => text_of(input, rule.from[at], grounds.key[at])),
    value: text_of(input, rule.to, grounds.backing.value),
    witness: grounds.backing.witness,
    support: grounds.backing.support,
  }
}

pub spec fn spells_out(input: Table, rule: Rule, grounds: Grounds, evidence: Evidence) -> Bool {
  evidence.dependency == rule.declared
    and evidence.witness == grounds.backing.witness
    and evidence.support == grounds.backing.support
    and evidence.value == text_for(input, rule.to, grounds.backing.value)
    and evidence.key.size == rule.from.size
    and grounds.key.size >= rule.from.size
    and every at, column in rule.from {
      evidence.key[at] == text_for(input, column, grounds.key[at])
    }
}

spec fn has_numbers(rule: Rule, values: [Value?], grounds: Grounds) -> Bool {
  is_compared(rule, values)
    and key_numbers(rule, values) == grounds.key
    and number_at(values, rule.to) == grounds.backing.value
}

// A row has the evidence's texts just if it has the grounds' numbers.
proof fn texts_match_numbers(
  input: Table,
  rule: Rule,
  grounds: Grounds,
  evidence: Evidence,
  values: [Value?],
  cells: [Cell],
) {
  require rule.is_resolved_in(input.columns) and spells_out(input, rule, grounds, evidence)
  require stands_for(input, values, cells) and grounds.key.size == rule.from.size
  require is_number(input, rule.to, grounds.backing.value)
  require every at, column in rule.from { is_number(input, column, grounds.key[at]) }
  claim says(input.columns, rule.declared, cells, evidence.key, evidence.value)
    == has_numbers(rule, values, grounds)
}

proof fn backing_is_true(output: Table, board: Board, grounds: Grounds, evidence: Evidence) {
  require shows(output, board) and grounds.rule < board.grid.rules.size

  spec input = board.grid.input
  spec rule = board.grid.rules[grounds.rule]
  spec entries = board.ledgers[grounds.rule].entries

  require is_backed(entries, grounds.key, grounds.backing)
    and spells_out(input, rule, grounds, evidence)

  claim is_true_evidence(input, output, evidence)

  spec witness = board.values.rows[evidence.witness]
  prove has_numbers(rule, witness, grounds)
  prove is_number(input, rule.to, grounds.backing.value)
  prove every at, column in rule.from {
    number_at(witness, column) == grounds.key[at] and is_number(input, column, grounds.key[at])
  }

  texts_match_numbers(input, rule, grounds, evidence, witness, output.rows[evidence.witness])
  prove every row, entry in entries {
    is_support(entry, grounds.key, grounds.backing.value) == supports(input, output, evidence, row)
  } by {
    texts_match_numbers(input, rule, grounds, evidence, board.values.rows[row], output.rows[row])
    prove stands_for(input, board.grid.values.rows[row], input.rows[row])
  }
}

pub proof fn grounds_justify(
  output: Table,
  board: Board,
  place: Place,
  grounds: Grounds,
  change: Change,
) {
  spec input = board.grid.input

  require shows(output, board) and is_well_formed(input, [])
  require board.explains(grounds, place)
  require spells_out(input, board.grid.rules[grounds.rule], grounds, change.evidence)
  require change.row == place.row and change.column == input.columns[place.column]
  require change.after == output.rows[place.row][place.column].value

  claim is_justified(input, board.grid.dependencies, output, change)

  spec rule = board.grid.rules[grounds.rule]
  spec values = board.values.rows[place.row].with_item_at(
    place.column,
    board.grid.number(place.row, place.column),
  )
  spec cells =
    output.rows[place.row].with_item_at(place.column, input.rows[place.row][place.column])
  spec witness = board.values.rows[grounds.backing.witness]
  backing_is_true(output, board, grounds, change.evidence)
  prove position(input.columns, change.column) == place.column
  prove stands_for(input, values, cells)
  prove has_numbers(rule, witness, grounds)
  prove every at, column in rule.from {
    number_at(values, column) == key_numbers(rule, values)[at]
      and number_at(witness, column) == key_numbers(rule, witness)[at]
  }

  prove breaks(input.columns, rule.declared, cells, output.rows[grounds.backing.witness])
  prove grounds.backing.witness != place.row
  prove rule.declared.to == change.column or rule.declared.from.has(change.column)
}
