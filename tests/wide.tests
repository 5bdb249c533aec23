// Checks that a row with many wrong cells is repaired as well as a row with one.

import random
import rowmend { Cell, Dependency, Effort, Repair, Table }
import ./helpers/cases { random_effort, small_limits }
import ./helpers/model
import ./helpers/samples { brief_changes, declare, sample }

// Pairs of columns, each under its own code -> name. The last row has every name in capitals.
fn parts(pairs: Size, code: Str) -> (Table, List<Dependency>) {
  header = List.filled_by(pairs, at => "code{at} name{at}").join(" ")
  rows = List.filled(20, "{code} bolt ".repeat(pairs)) + ["{code} BOLT ".repeat(pairs)]
  (sample(header, rows), declare(List.filled_by(pairs, at => "code{at} > name{at}").join(", ")))
}

fn expect_corrected_names(found: Repair, pairs: Size) {
  expect brief_changes(found) == List.filled_by(pairs, at => "20 name{at} bolt")
  expect found.cost() == pairs
}

test "a wide row has its names corrected, and keeps its codes" {
  (pairs, code) = each((6, "1"), (7, "1"), (8, "1"), (40, "1"), (10, "1*2"))
  (input, dependencies) = parts(pairs, code)
  expect_corrected_names(rowmend.repair(input, dependencies), pairs)
}

test "a wide row keeps its codes if its dependencies share a column, too" {
  (pairs, code) = each((7, "1"), (8, "1"), (40, "1"), (10, "1*2"))
  (plain, dependencies) = parts(pairs, code)
  var input = copy plain
  input.columns.push("maker")
  for edit cells in input.rows { cells.push(Cell { value: "Acme", trust: :locked }) }
  by_maker = dependencies.map(each => Dependency { from: each.from + ["maker"], to: each.to })
  expect_corrected_names(rowmend.repair(input, by_maker), pairs)
}

// Puts random tables side by side, and returns the wide table and each one's dependencies.
fn side_by_side(edit rng: random.Rng) -> (Table, List<List<Dependency>>) {
  height = 6
  var input = Table { columns: [], rows: List.filled(height, List<Cell>()) }
  var sets = List<List<Dependency>>()
  for at in 0..2 + rng.below(7) {
    case = model.random_case(u64(rng.below(1 << 40)), max_rows: height, max_columns: 4)
    input.columns.append(case.input.columns.map(name => "{name}.{at}"))
    blank = case.input.columns.map(_ => Cell { value: none })
    for row in 0..height { input.rows[row].extend(case.input.rows.get(row) else blank) }
    sets.push(case.dependencies.map(each => Dependency {
      from: each.from.map(name => "{name}.{at}"),
      to: "{each.to}.{at}",
    }))
  }

  (input, sets)
}

// Shuffles the sets into one list, in which each keeps its own order.
fn interleaved(edit rng: random.Rng, sets: [List<Dependency>]) -> List<Dependency> {
  var turns = List.filled_by(sets.size, at => sets[at].map(_ => at)).flat_map(each => each)
  rng.shuffle(edit turns)
  List.filled_by(turns.size, at => sets[turns[at]][turns[..at].count(each => each == turns[at])])
}

fn cost_and_unknowns(input: Table, dependencies: [Dependency], effort: Effort) -> (Int, Int) {
  (found, _) = rowmend.repair_around_conflicts(input, dependencies, effort)
  (found.cost(), found.changes.count(change => change.after is none))
}

test "sets of dependencies that share no column are repaired as well together as apart" {
  set_time_limit(120s)
  var worse = List<Int>()
  for seed in 0..1_000 {
    var rng = random.new(u64(seed))
    (input, sets) = side_by_side(edit rng)

    // Small limits show any that the sets have to share.
    effort = if seed % 2 == 0 { Effort {} } else { random_effort(edit rng, small_limits) }
    apart = sets.map(each => cost_and_unknowns(input, each, effort))
    together = cost_and_unknowns(input, interleaved(edit rng, sets), effort)
    if together > (apart.sum(each => each.0), apart.sum(each => each.1)) { worse.push(seed) }
  }

  expect worse == []
}
