// Checks that trusted cells are spared where correcting one column would mend the table.

import random
import rowmend { Cell, Dependency, Effort, Table, Trust }
import ./helpers/cases { Case, random_effort, small_limits }
import ./helpers/model
import ./helpers/samples { chain, contacts, declare, sample }

const triangle = "{chain}, zip > county"

fn copies(count: Size, row: Str) -> List<Text> { List.filled(count, "{row}") }

// Every column but the county has this weight.
fn weighted(header: Str, rows: [Text], weight: u32 = 100) -> Table {
  var input = sample(header, rows)
  for name in header.words().filter(each => each != "county") {
    input.trust_column(name, :weight(weight))
  }

  input
}

// Returns the cost of a repair whose only changes have to make each S into N.
fn cost_of_correcting(input: Table, dependencies: Str) -> Int {
  found = rowmend.repair(input, declare(dependencies))
  expect found.changes.count(change => change.before != "S" or change.after != "N") == 0
  expect found.changes.size == input.rows.count(cells => cells[2].value == "S")
  found.cost()
}

test "a busy zip has its counties corrected" {
  rows = copies(120, "1 Ayr S") + copies(each(80, 81), "1 Ayr N") + copies(300, "2 Ayr N")
  expect cost_of_correcting(weighted("zip town county", rows, each(100, 1)), triangle) == 120
}

test "a zip of thousands of rows has its counties corrected" {
  rows = copies(5_000, "1 Ayr S") + copies(7_500, "2 Ayr N")
  expect cost_of_correcting(weighted("zip town county", rows, each(100, 1)), triangle) == 5_000
}

fn tied_zips(zips: Size) -> List<Text> {
  List.filled_by(2 * zips, row => "{1 + row / 2} Ayr {if row % 2 == 0 { "S" } else { "N" }}")
    + copies(2 * zips + 1, "99 Ayr N")
}

test "tied zips take their town's county, in any order of the dependencies" {
  zips = each(3, 20)
  (a, b, c) = ("zip > town", "town > county", "zip > county")
  order = each([a, b, c], [a, c, b], [b, a, c], [b, c, a], [c, a, b], [c, b, a])
  expect cost_of_correcting(weighted("zip town county", tied_zips(zips)), order.join(", ")) == zips
}

test "one row doesn't overwrite two" {
  input = weighted("zip town county street", ["1 Ayr S Elm", "2 Ayr N Oak", "2 Ayr N Ash"])
  expect cost_of_correcting(input, "{triangle}, street > county") == 1
}

test "one locked county is followed by all the others of its town" {
  input = weighted("zip town county", ["1 Ayr S!"] + copies(2, "1 Ayr N") + copies(3, "2 Ayr N"))
  found = rowmend.repair(input, declare(triangle))
  expect found.cost() == 5
  expect found.changes.map(change => "{change}") == List.filled_by(5, at => {
    "row {at + 1}, county: \"N\" -> \"S\", since town \"Ayr\" has county \"S\" in row 0"
  })
}

test "a busy zip is corrected although another town has a fault of another kind" {
  busy = copies(120, "1 Ayr S") + copies(81, "1 Ayr N") + copies(300, "2 Ayr N")
  other = copies(600, "3 Rye E") + [each("3 Ryee E", "3 Ayr E", "2 Rye E")]
  found = rowmend.repair(weighted("zip town county", busy + other), declare(triangle))
  expect found.cost() == 120 + 100
}

test "one column isn't made to agree throughout, if a cheap cell can part its groups" {
  ann = copies(30, "p1*100 e1*100 Ann") + ["p3*100 e1*100 Ann", "p3*100 e3*100 Anne*2"]
  bob = copies(30, "p2*100 e2*100 Bob") + ["p1*100 e2 Ann"]
  input = sample("phone email name", ann + bob)
  expect rowmend.repair(input, declare(contacts)).cost() == 3
}

fn Case.add_column(edit self, edit rng: random.Rng, name: Str, values: [Int]) {
  weights = [[u32(1), 1, 1], [100, 100, 100], [0, 1, 3], [1, 5, 100]][rng.below(4)]
  @input.columns.push("{name}")
  for row, value in values {
    @input.rows[row].push(Cell {
      value: if rng.below(30) == 0 { none } else { some("{value}") },
      trust: if rng.below(30) == 0 { Trust.locked } else { Trust.weight(weights[rng.below(3)]) },
    })
  }
}

// The keys obey their dependencies, which may form chains and cycles. The last column is random,
// and determines no other.
fn case_with_bad_column(edit rng: random.Rng) -> Case {
  height = 3 + rng.below(14)
  var case = Case { input: Table { columns: [], rows: List.filled(height, []) }, dependencies: [] }
  var values = List<Int>()
  for at in 0..1 + rng.below(5) {
    // A key is either new, or follows from the one before it.
    (is_new, divisor) = (at == 0 or rng.below(3) == 0, 1 + rng.below(3))
    values =
      List.filled_by(height, row => if is_new { rng.below(8) } else { values[row] / divisor })
    case.add_column(edit rng, "c{at}", values)
  }

  keys = copy case.input.columns
  for from in keys {
    for to in keys {
      dependency = Dependency { from: [from], to }
      if rng.below(3) > 0 and model.clashes(case.input, [dependency]).is_empty() {
        case.dependencies.push(dependency)
      }
    }
  }

  variety = 2 + rng.below(6)
  case.add_column(edit rng, "bad", List.filled_by(height, _ => rng.below(variety)))
  for _ in 0..1 + rng.below(5) {
    from = List.filled_by([1, 1, 2][rng.below(3)], _ => keys[rng.below(keys.size)])
    case.dependencies.push(Dependency { from, to: "bad" })
  }

  case
}

// The least that it costs to give all linked rows one value in the last column, if the locks allow
// that. Each row stands for some number of copies.
fn cost_of_correcting_last(case: Case, counts: [Size]) -> Int? {
  rows = List<Size>.filled_by(counts.size, row => row)
  into_last = case.dependencies.filter(each => each.to == "bad")
  var labels = copy rows
  for a in rows {
    for b in rows {
      if not into_last.any(each => model.are_linked(case.input, each, a, b)) { continue }
      labels = labels.map(label => if label == labels[b] { labels[a] } else { label })
    }
  }

  cells = rows.map(row => model.cell_at(case.input, row, "bad"))
  var total = 0
  for _, linked in rows.group_by(row => labels[row]) {
    costs = linked.filter_map(kept => {
      changed = linked.filter(row => cells[row].value != cells[kept].value)
      var cost = 0
      for row in changed {
        :weight(weight) = cells[row].trust else return none
        cost += Int(weight) * counts[row]
      }

      some(cost)
    })

    total += try costs.min()
  }

  total
}

test "no repair costs more than correcting one column that determines no other" {
  set_time_limit(5m)
  var tried = 0, dear = List<Int>()

  // The last three are only mended by the appeal for all pools together.
  for seed in List.filled_by(3_000, at => at) + [6_658, 7_743, 7_999] {
    var rng = random.new(u64(seed))
    var case = case_with_bad_column(edit rng)
    most_copies = if seed % 100 == 0 { 300 } else { [1, 4][rng.below(2)] }
    counts = case.input.rows.map(_ => Size(1 + rng.below(most_copies)))
    bound = cost_of_correcting_last(case, counts) else continue
    tried += 1

    var rows = List<List<Cell>>()
    for row, count in counts { rows.grow_by(count, case.input.rows[row]) }
    rng.shuffle(edit rows)
    rng.shuffle(edit case.dependencies)
    effort = if seed % 2 == 0 { Effort {} } else { random_effort(edit rng, small_limits) }
    found = rowmend.repair(Table { columns: case.input.columns, rows }, case.dependencies, effort)
    if found.cost() > bound { dear.push(seed) }
  }

  expect tried > 2_500
  expect dear == []
}
