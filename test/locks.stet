// Checks that looking for conflicts takes little time, however a table's locks and blanks lie. The
// first argument, if there is one, is the number of rows.

import random
import rowmend { Cell, Dependency, Table, Trust }
import ../tests/helpers/cases { Case }

// Each thing has an id and some names, which determine each other. Together the ids determine ten
// figures. Every even row is wholly locked, and nothing is wrong.
fn sales(height: Size, things: Size, names: Size, id_of: fn(Size, Size) -> Int) -> Case {
  ids = List.filled_by(things, thing => "id{thing}")
  var columns = List<Text>(), dependencies = List<Dependency>()
  for id in ids {
    columns.push(id)
    for name in List.filled_by(names, at => "{id} name{at}") {
      columns.push(name)
      dependencies.push(Dependency { from: [id], to: name })
      dependencies.push(Dependency { from: [name], to: id })
    }
  }

  for figure in List.filled_by(10, at => "figure{at}") {
    columns.push(figure)
    dependencies.push(Dependency { from: ids, to: figure })
  }

  rows = List.filled_by(height, row => {
    numbers = List.filled_by(things, thing => id_of(row, thing))
    trust = if row % 2 == 0 { Trust.locked } else { Trust.weight(1) }
    (numbers.flat_map(id => List.filled(1 + names, id)) + List.filled(10, numbers.sum())).map(
      number => Cell { value: "{number}", trust }
    )
  })

  Case { input: Table { columns, rows }, dependencies }
}

fn with_extra_lock(take case: Case) -> Case {
  case.input.rows[1][case.input.columns.size - 1].trust = :locked
  case
}

fn with_blanks(take case: Case, edit rng: random.Rng) -> Case {
  for edit cells in case.input.rows {
    for edit cell in cells {
      if rng.below(100) == 0 { cell.value = none }
    }
  }

  case
}

// Adds a locked copy of row 0, whose first id is unknown and whose last figure is wrong.
fn with_conflict(take case: Case) -> Case {
  var cells = copy case.input.rows[0]
  cells[0].value = none
  cells[cells.size - 1].value = "999"
  case.input.rows.push(cells)
  case
}

// Returns the time of a repair, which has to change nothing and report just these conflicts.
fn time_of(case: Case, expected: [Text] = []) -> Duration {
  start = Clock.monotonic()
  (found, conflicts) = rowmend.repair_around_conflicts(case.input, case.dependencies)
  took = Clock.monotonic() - start
  if not found.changes.is_empty() { panic("nothing should change") }
  if conflicts.map(each => "{each}") != expected { panic("the conflicts are {conflicts}") }
  took
}

// Other scripts run at the same time, so a slow pair of runs is tried again.
fn compare(name: Str, plain: Case, other: Case, conflicts: [Text] = []) {
  for _ in 0..3 {
    (usual, took) = (time_of(plain), time_of(other, conflicts))
    Console.print("{name}: {took}, where the plain table takes {usual}")
    if took <= usual * 3 { return }
  }

  panic("it takes over three times as long as the plain table")
}

fn four_things(height: Size) {
  var rng = random.new(1)
  plain = sales(height, things: 4, names: 2, id_of: (row, thing) => row / 30.pow(thing) % 30)
  compare("one more lock", plain, with_extra_lock(plain))
  compare("blanks", plain, with_blanks(plain, edit rng))
  compare("a conflict", plain, with_conflict(with_extra_lock(plain)), [
    `id0 name0 "0" with id1 "0" with id2 "0" with id3 "0" has figure9 `
      + "\"0\" in row 0 but \"999\" in row {height}",
  ])
}

// Clean tables of any number of things, names and repeated rows, with locks and blanks anywhere.
// However many keys that makes, they're compared with the table whose locks are whole rows.
fn drawn_tables(height: Size) {
  for seed in 0..12 {
    var rng = random.new(u64(seed))
    (things, names, variety) = (3 + seed / 2, 2 + rng.below(2), [3, 30, height][rng.below(3)])
    plain = sales(height, things, names, id_of: (_, _) => rng.below(variety))

    var other = copy plain
    locks_in_100 = [1, 10, 60][rng.below(3)]
    for edit cells in other.input.rows {
      for edit cell in cells {
        if rng.below(100) < locks_in_100 { cell.trust = :locked }
      }
    }

    compare("{things} things with {names} names", plain, with_blanks(other, edit rng))
  }
}

fn main() {
  height = match Env.args() {
    [arg] => arg.to_int() else panic("the argument is a number of rows")
    else => 100_000
  }

  drawn_tables(height / 10)
  four_things(height)
}
