// The caller's dependencies, checked against the table and in the form that every job uses.

import ./promises { is_locked_at, locks_differ, position, share_lock, value_at }
import ./tables { Cell, Dependency, InvalidInput, Table }

// A dependency whose columns are given by position.
pub data Rule { from: List<Size>, to: Size, declared: Dependency }

// The positions are those of the declared names.
pub spec fn Rule.is_resolved_in(self, columns: [Text]) -> Bool {
  @to == position(columns, @declared.to)
    and @from.size == @declared.from.size
    and every at, name in @declared.from { @from[at] == position(columns, name) }
}

pub spec fn Rule.locks(self, cells: [Cell]) -> Bool {
  is_locked_at(cells, @to) and every column in @from { is_locked_at(cells, column) }
}

pub spec fn Rule.has_key(self, cells: [Cell]) -> Bool {
  every column in @from { value_at(cells, column) is not none }
}

pub spec fn Rule.compares(self, cells: [Cell]) -> Bool {
  @has_key(cells) and value_at(cells, @to) is not none
}

pub spec fn Rule.key(self, cells: [Cell]) -> [Text] {
  @from.map(column => value_at(cells, column) else "")
}

pub spec fn Rule.opposes(self, a: [Cell], b: [Cell]) -> Bool {
  locks_differ(a, b, @to) and every column in @from { share_lock(a, b, column) }
}

pub fn Rule.reads(self, column: Size) -> Bool { column == @to or @from.has(column) }

// Whether none of the cells that this rule looks at can be changed.
pub fn Rule.is_locked_in(self, cells: [Cell]) -> Bool {
  claim result == @locks(cells)

  cells[@to].trust is :locked and @from.all(column => cells[column].trust is :locked)
}

// Returns the row's values in the `from` columns, or none if any of them is unknown.
pub fn Rule.key_in(self, cells: [Cell]) -> List<Text>? {
  claim (result is not none) == @has_key(cells)
  claim if result is some(found) { found == @key(cells) }

  var key = List<Text>()
  for column in @from { key.push(try cells[column].value) }
  key
}

// Checks the input, and returns one rule for each dependency, in the same order.
pub fn rules_for(input: Table, dependencies: [Dependency]) -> List<Rule> fails InvalidInput {
  claim succeeds == promises.is_well_formed(input, dependencies)
  claim if succeeds {
    result.size == dependencies.size and every at, rule in result {
      rule.declared == dependencies[at] and rule.is_resolved_in(input.columns)
    }
  }

  claim if succeeds { result.map(rule => rule.declared) == dependencies }

  input.check_shape()
  dependencies.map(dependency => Rule {
    from: dependency.from.map(name => input.column_named(name)),
    to: input.column_named(dependency.to),
    declared: dependency,
  })
}
