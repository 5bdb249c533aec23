// Checks that repairs are cheap, by cases whose best repair is plain and by trying every repair.

import random
import rowmend { Dependency, Effort, Table }
import ./helpers/cases { Case }
import ./helpers/cheapest
import ./helpers/model
import ./helpers/samples { brief_changes, chain, contacts, declare, sample }

fn changed(input: Table, dependencies: Str, effort: Effort = Effort {}) -> List<Text> {
  brief_changes(rowmend.repair(input, declare(dependencies), effort))
}

test "a group gives way if that is cheaper than what its vote would upset" {
  input = sample("zip town county", ["1*9 Ayr*2 N*2", "1*9 Rye S*9", "2*9 Ayr*9 N*9"])
  expect changed(input, chain, Effort { rounds: 0 }) == ["1 zip ?"]
  expect changed(input, chain, Effort { appeal_tries_per_row: 0 }) == ["1 zip ?"]
  expect changed(input, chain) == ["0 town Rye", "0 county S"]
}

test "a correction can overturn a group that had no violation of its own" {
  rows: List<Text> = ["1*50 Ayr*50 N", "2*50 Ayr*50 N", "1*50 Rye S*50", "3 Ely N"]
  expect changed(sample("zip town county", rows), chain)
    == ["0 county S", "1 county S", "2 town Ayr"]
}

test "a row that two groups pull apart can bring one of them round to the other's value" {
  rows: List<Text> = ["p1*2 e1*20 Ann*2", "p1*20 e2*20 Bob*1", "p2*20 e2*20 Cy*20"]

  // This costs 3. Row 0 isn't named Cy, since no row with its phone had that name in the input.
  expect changed(sample("phone email name", rows), contacts) == ["0 name ?", "1 name Cy"]
}

// A name determines a title, so that its groups aren't pooled, and only a joint appeal can help.
const titled = "{contacts}, name > title"

fn untitled(rows: [Text]) -> Table { sample("phone email name title", rows.map(row => "{row} ?")) }

test "two groups give way together if neither would gain alone" {
  // Both groups' votes go to Ann, since Bob's rows could leave either one for 4.
  input = untitled(["p1*9 e1*9 Ann*5", "p1*2 e1*2 Bob*9", "p1*2 e1*2 Bob*9"])
  expect changed(input, titled, Effort { joint_tries: 0 }).size == 4
  expect changed(input, titled, Effort { joint_group_size: 2 }).size == 4
  expect changed(input, titled) == ["0 name Bob"]
  expect changed(input, contacts, each(Effort {}, Effort { joint_tries: 0 })) == ["0 name Bob"]
}

test "joint appeals spend their tries on the dearest rows first" {
  cheap = List.filled_by(400, row => "p{row / 2} e{row / 2} n{row}")
  dear: List<Text> = ["p*9 e*9 Ann*5", "p*2 e*2 Bob*9", "p*2 e*2 Bob*9"]
  expect changed(untitled(cheap + dear), titled, Effort { joint_tries: 100 }).last()
    == "400 name Bob"
}

test "a contradiction isn't hidden by blanking the middle of a chain" {
  input = sample("zip town county", ["1*9 Ayr N*9", "1*9 Ayr S*9"])
  expect changed(input, chain) == ["1 county N"]
}

test "the middle of a chain is blanked if the change at its start would then be needless" {
  expect changed(sample("zip town county", ["1 Ayr N*9", "1 Ayr S*9"]), chain) == ["1 town ?"]
}

test "the middle of a chain is blanked if both ends are locked" {
  input = sample("zip town county", ["1! Ayr N!", "1! Ayr S!"])
  (found, _) = rowmend.repair_around_conflicts(input, declare(chain))
  expect found.repaired == sample("zip town county", ["1! Ayr N!", "1! ? S!"])
}

// Repairs the rows under the chain, and returns the cost. The one "N" has to stay.
fn cost_of_keeping_n(rows: [Text]) -> Int {
  found = rowmend.repair(sample("zip town county", rows), declare(chain))
  expect found.changes.all(change => change.before != "N")
  found.cost()
}

test "a trusted cell is spared where cheap ones in the middle of a chain would do" {
  expect cost_of_keeping_n(["1*900 Ayr N*900", "1 Ayr S*900", "2 Ayr*900 S*900"]) <= 2
  expect cost_of_keeping_n(["2 Ayr*100 S*100", "1*100 Ayr N*100", "1*100 Ayr*5 S"]) <= 7
}

test "a row that is outvoted in one group can give up its cheap cell to stay out of another" {
  // Row 0 can't take Rye without losing N, and can't keep Ayr either.
  rows: List<Text> = ["1*100 Ayr N*100", "2*5 Ayr*100 S*100", "1*5 Rye*100 E*100"]
  expect cost_of_keeping_n(rows) == 1
}

test "a dependency that is declared twice counts once" {
  input = sample("zip town county", ["1*50 Ayr*50 N", "1*50 Rye S*50"])
  expect changed(input, "{chain}, town town > county") == ["0 county S", "1 town Ayr"]
}

test "copies of a row don't stop each other from giving up a cheap cell" {
  rows = List<Text>.filled(3, "1*9 Ayr*9 N*9") + List<Text>.filled(2, "2*9 Ayr S*9")
  expect changed(sample("zip town county", rows), chain) == ["3 town ?", "4 town ?"]
}

test "a row that isn't connected stays as it is, even if changing it would be cheap" {
  // Correcting row 1's town would give it row 2's key.
  rows: List<Text> = ["1! Ayr! Elm! a!", "1*9 Rye Oak*9 b*9", "2 Ayr Oak c"]
  input = sample("zip town street route", rows)
  expect changed(input, "zip > town, town street > route").all(line => line.starts_with("1 "))
}

// No repair can cost less than the cheapest set of cells whose loss leaves no violation. This tries
// every cell of the first clash in turn.
fn least_cost(input: Table, dependencies: [Dependency], limit: Int) -> Int {
  clash = model.clashes(input, dependencies).keys().first() else return 0
  var least = limit
  for row in [clash.a, clash.b] {
    for name in clash.dependency.from + [clash.dependency.to] {
      :weight(weight) = model.cell_at(input, row, name).trust else continue
      if weight >= least { continue }
      var rest = copy input
      rest.rows[row][model.column_of(input, name)].value = none
      least = min(least, weight + least_cost(rest, dependencies, least - weight))
    }
  }

  least
}

// Returns the cost of the package's repair and the least possible, unless locked cells conflict.
fn costs(case: Case) -> (Int, Int)? {
  if not model.locked_clashes(case.input, case.dependencies).is_empty() { return none }
  cost = rowmend.repair_around_conflicts(case.input, case.dependencies).0.cost()
  (cost, least_cost(case.input, case.dependencies, cost))
}

test "with one dependency, no repair is cheaper" (seed: u64) {
  var case = model.random_case(seed, max_rows: 6, max_columns: 3)
  case.dependencies.truncate(1)
  (cost, least) = costs(case) else return
  expect cost == least
}

test "with overlapping dependencies, repairs are close to the cheapest" {
  set_time_limit(120s)
  var total = 0, total_least = 0, broken = 0, best_possible = 0
  for seed in 0..2_000 {
    (cost, least) = costs(model.random_case(u64(seed), max_rows: 5, max_columns: 4)) else continue
    if cost == 0 { continue }
    total += cost
    total_least += least
    broken += 1
    if cost == least { best_possible += 1 }
  }

  // Part of the gap is by design: the least cost may come from blanking the middle of a chain.
  expect total * 100 <= total_least * 115
  expect best_possible * 100 >= broken * 85
}

test "the model finds the cheapest repair, and doesn't blank the middle of a chain" {
  rows: List<Text> = ["p1*2 e1*20 Ann*2", "p1*20 e2*20 Bob*1", "p2*20 e2*20 Cy*20"]
  dependencies = declare(contacts)
  expect cheapest.cost_of(Case { input: sample("phone email name", rows), dependencies }, 99) == 3

  input = sample("zip town county", ["1*9 Ayr N*8", "1*9 Ayr S*7"])
  expect cheapest.cost_of(Case { input, dependencies: declare(chain) }, 99) == 7

  trusted = sample("zip town county", ["1*900 Ayr N*900", "1 Ayr S*900", "2 Ayr*900 S*900"])
  expect cheapest.cost_of(Case { input: trusted, dependencies: declare(chain) }, 900) == 2
}

// Gives a random table weights that are far apart, so that a wrong choice shows.
fn steep_case(seed: u64) -> Case {
  var case = model.random_case(seed, max_rows: 5, max_columns: 4), rng = random.new(seed)
  for edit cells in case.input.rows {
    for edit cell in cells {
      if cell.trust is not :locked { cell.trust = :weight([u32(1), 2, 20, 20, 400][rng.below(5)]) }
    }
  }

  case
}

test "no repair costs over twice the cheapest, but for one that is known" {
  set_time_limit(120s)
  var dear = List<Text>()
  for seed in 0..5_000 {
    case = steep_case(u64(seed))
    if not model.locked_clashes(case.input, case.dependencies).is_empty() { continue }
    cost = rowmend.repair_around_conflicts(case.input, case.dependencies).0.cost()
    least = cheapest.cost_of(case, cost)
    if cost > 2 * least { dear.push("seed {seed} costs {cost}, not {least}") }
  }

  // The search is a heuristic, and this one runs out of `appeal_tries_per_row`. Strike it when the
  // search improves, but treat a new one as a bug. In a run twenty times as long, 99.6% cost no
  // more than the cheapest, and the worst cost 19 times as much.
  expect dear == ["seed 1601 costs 404, not 43"]
}

// Three to five rows under the chain, with weights of 1, 5 and 100.
fn chain_case(seed: u64) -> Case {
  var rng = random.new(seed)
  variety = 2 + rng.below(2)
  rows = List<Text>.filled_by(3 + rng.below(3), _ => {
    List.filled_by(3, _ => "{rng.below(variety)}*{[1, 5, 100][rng.below(3)]}").join(" ")
  })

  Case { input: sample("zip town county", rows), dependencies: declare(chain) }
}

test "under a chain, no repair costs over twice the cheapest, and hiding stays rare" {
  set_time_limit(5m)
  var repairs = 0, hiding = 0, dear = List<Int>()
  for seed in 0..20_000 {
    case = chain_case(u64(seed))
    found = rowmend.repair(case.input, case.dependencies)
    if found.changes.is_empty() { continue }
    repairs += 1
    if cheapest.hides_contradiction(found, case) { hiding += 1 }
    if found.cost() > 2 * cheapest.cost_of(case, found.cost()) { dear.push(seed) }
  }

  expect hiding * 100 <= repairs * 12
  expect dear == []
}

test "three rows that two dependencies pull apart get the cheapest repair, whatever their weights" {
  set_time_limit(120s)
  var case = Case {
    input: sample("phone email name", ["p1 e1 Ann", "p1 e2 Bob", "p2 e2 Cy"]),
    dependencies: declare(contacts),
  }

  // Each of the seven cells that could help takes each of three weights.
  spots = [(0, 0), (0, 2), (1, 0), (1, 1), (1, 2), (2, 1), (2, 2)]
  for choice in 0..3.pow(spots.size) {
    for at, (row, column) in spots {
      case.input.rows[row][column].trust = :weight([u32(1), 3, 20][choice / 3.pow(at) % 3])
    }

    cost = rowmend.repair(case.input, case.dependencies).cost()
    expect cost == cheapest.cost_of(case, cost)
  }
}
