// Examples of conflicts, and then random tables. Those are held to README.md's rule, which the
// model works out pair by pair.

import random
import rowmend { Cell, Dependency, Effort, LockedConflicts, Table, Trust, Violation }
import ./helpers/cases { Case }
import ./helpers/model { locked_value }
import ./helpers/samples { brief_changes, chain, contacts, declare, sample }

test "conflicts among locked cells are reported" {
  input = sample("zip town county", ["1! Ayr! N", "1! Rye! N", "1! Ayr N", "2 Ely E", "2 Ely W"])
  (found, conflicts) = rowmend.repair_around_conflicts(input, declare(chain))
  expect "{LockedConflicts { conflicts }}"
    == `locked cells conflict: zip "1" has town "Ayr" in row 0 but "Rye" in row 1`
  expect found.changes.map(change => (change.row, change.kind()))
    == [(2, :withheld), (4, :corrected)]
  expect rowmend.find_violations(found.repaired, declare(chain)) == conflicts
  expect rowmend.repair(input, declare(chain)) fails LockedConflicts { conflicts }
}

// What `repair` says as it fails, or none if it succeeds.
fn refusal(header: Str, rows: [Text], dependencies: Str) -> Text? {
  _ = rowmend.repair(sample(header, rows), declare(dependencies)) catch LockedConflicts(conflicts) {
    return "{conflicts}"
  }

  none
}

const two_counties = `locked cells conflict: zip "1" has county "N" in row 0 but "S" in row 1`

test "locked cells conflict through a chain, whatever is between them" {
  (first, second) = each(("Ayr", "Ayr"), ("Ayr", "Rye"), ("?!", "?!"))
  expect refusal("zip town county", ["1! {first} N!", "1! {second} S!"], chain) == two_counties
}

test "violations are only of declared dependencies" {
  expect rowmend.find_violations(
    sample("zip town county", ["1! ?! N!", "1! ?! S!"]),
    declare(chain),
  ) == []
}

test "a conflict through a chain is listed, and the table is repaired around it" {
  rows: List<Text> = ["1! Ayr N!", "1! Ayr S!", "2 Ely E", "2 Ely E", "2 Elly E"]
  (found, conflicts) =
    rowmend.repair_around_conflicts(sample("zip town county", rows), declare(chain))
  expect "{LockedConflicts { conflicts }}" == two_counties
  expect brief_changes(found) == ["1 town ?", "4 town Ely"]
}

test "a conflict may span a longer chain" {
  rows: List<Text> = ["1! Ayr N W!", "1! Ayr N E!"]
  expect refusal("zip town county region", rows, "{chain}, county > region")
    == `locked cells conflict: zip "1" has region "W" in row 0 but "E" in row 1`
}

test "a chain may start from several columns, if all are locked" {
  header = "zip town street route"
  dependencies = "zip > town, town street > route"
  expect refusal(header, ["1! Ayr Elm! a!", "1! Ayr Elm! b!"], dependencies)
    == `locked cells conflict: zip "1" with street "Elm" has route "a" in row 0 but "b" in row 1`
  expect rowmend.repair(sample(header, ["1! Ayr Elm! a!", "1! Ayr Elm b!"]), declare(dependencies))
      .cost()
    == 1
}

test "a chain's key is named in the table's order" {
  rows: List<Text> = ["Elm! 1! Ayr a!", "Elm! 1! Ayr b!"]
  expect refusal("street zip town route", rows, "zip > town, town street > route")
    == `locked cells conflict: street "Elm" with zip "1" has route "a" in row 0 but "b" in row 1`
}

test "a dependency that is declared twice has its violations and conflicts listed twice" {
  rows: List<Text> = ["1! Ayr!", "1! Rye!"]
  twice = "zip > town, zip > town"
  line = `zip "1" has town "Ayr" in row 0 but "Rye" in row 1`
  violations = rowmend.find_violations(sample("zip town", rows), declare(twice))
  expect violations.size == 2 and violations[0] == violations[1]
  expect refusal("zip town", rows, twice) == "locked cells conflict: {line}; {line}"
}

test "a chain adds no conflict between rows that a declared dependency sets against each other" {
  expect refusal("zip town county", ["1! Ayr! N!", "1! Rye! S!"], chain)
    == `locked cells conflict: zip "1" has town "Ayr" in row 0 but "Rye" in row 1`
  expect refusal("zip town county", ["1! Ayr N!", "1! Ayr S!"], "{chain}, zip > county")
    == two_counties
}

test "a chain only starts from the same locked value" {
  input = sample("zip town county", ["1! Ayr N!", each("2! Ayr S!", "1 Ayr S!")])
  expect rowmend.repair(input, declare(chain)).cost() == 1
}

test "a contradiction that takes three rows to show isn't reported" {
  rows: List<Text> = ["p! a Ann N!", "p! e! Ann N", "q e! Ann S!"]
  dependencies = "{contacts}, name > county"
  expect refusal("phone email name county", rows, dependencies) is none
}

// Makes a table with many locks and few values, under enough dependencies to form chains. Some
// columns are always locked, some never, and some here and there.
fn locked_case(seed: u64, max_rows: Size) -> Case {
  var rng = random.new(seed)
  columns = List.filled_by(3 + rng.below(5), column => "c{column}")
  locks_in_ten = columns.map(_ => [0, 3, 7, 10, 10][rng.below(5)])
  variety = 2 + rng.below([2, max_rows][rng.below(2)])
  unknowns_in_ten = [0, 0, 1][rng.below(3)]
  rows = List.filled_by(2 + rng.below(max_rows - 1), _ => locks_in_ten.map(locks => Cell {
    value: if rng.below(10) < unknowns_in_ten { none } else { some("{rng.below(variety)}") },
    trust: if rng.below(10) < locks { Trust.locked } else { Trust.weight(1) },
  }))

  dependencies = List.filled_by(2 + rng.below(2 * columns.size), _ => {
    key_size = if rng.below(40) == 0 { 0 } else { [1, 1, 2, 3][rng.below(4)] }
    Dependency {
      from: List.filled_by(key_size, _ => columns[rng.below(columns.size)]),
      to: columns[rng.below(columns.size)],
    }
  })

  Case { input: Table { columns, rows }, dependencies }
}

// The table without the cells that aren't locked.
fn locks_of(input: Table) -> Table {
  rows = List.filled_by(input.rows.size, row => {
    input.columns.map(name => Cell { value: locked_value(input, row, name) })
  })

  Table { columns: input.columns, rows }
}

fn opposed_rows(conflict: Violation) -> Set<(Size, Size)> {
  var pairs = Set<(Size, Size)>()
  for one in conflict.sides {
    for other in conflict.sides.filter(side => side != one) {
      for a in one.rows {
        for b in other.rows { pairs.add((a, b)) }
      }
    }
  }

  pairs
}

fn check_implied(implied: Dependency, dependencies: [Dependency]) {
  expect model.determined_by(implied.from, dependencies).has(implied.to)
  for at in 0..implied.from.size {
    others = implied.from[..at] + implied.from[at + 1..]
    expect not model.determined_by(others, dependencies).has(implied.to)
  }
}

// Returns how many of the conflicts go through a chain.
fn check_conflicts(case: Case) -> Int {
  Case { input, dependencies } = case
  effort = Effort { rounds: 0 }
  (_, conflicts) = rowmend.repair_around_conflicts(input, dependencies, effort)
  locks = locks_of(input)
  declared = rowmend.find_violations(locks, dependencies)
  expect conflicts.first_items(declared.size) == declared

  var opposed = Set<(Size, Size)>()
  for at, conflict in conflicts {
    if at >= declared.size {
      check_implied(conflict.dependency, dependencies)
      expect rowmend.find_violations(locks, [conflict.dependency]).has(conflict)
      expect not opposed.has_all(opposed_rows(conflict))
    }

    opposed.add_all(opposed_rows(conflict))
  }

  expect opposed == model.conflicting_rows(input, dependencies)
  if not conflicts.is_empty() {
    expect rowmend.repair(input, dependencies, effort) fails LockedConflicts { conflicts }
  }

  conflicts.size - declared.size
}

test "the conflicts set just the conflicting rows against each other, and each adds a pair" {
  set_time_limit(120s)
  var chained = 0
  for seed in 0..3_000 {
    chained += check_conflicts(locked_case(u64(seed), max_rows: 6))
  }

  for seed in 0..300 {
    chained += check_conflicts(locked_case(u64(seed), max_rows: 40))
  }

  expect chained > 500
}
