// Repairs and fills large tables of several shapes, and checks that the time stays in proportion to
// the rows. The first argument, if there is one, is the number of rows.

import random
import rowmend { Cell, Dependency, Repair, Table, Violation }
import ../tests/helpers/cases { depends }

fn ring_of(columns: [Text]) -> List<Dependency> {
  List.filled_by(columns.size, at => depends(columns[(at + 1) % columns.size], [columns[at]]))
}

fn cell(value: Str, weight: u32 = 1) -> Cell { Cell { value, trust: :weight(weight) } }

fn locked(value: Str) -> Cell { Cell { value, trust: :locked } }

// Makes a call, and prints how long it took.
fn timed<T, E>(name: Str, height: Size, call: fn() -> T fails E) -> T {
  start = Clock.monotonic()
  result = call()
  Console.print("{name}: {height} rows in {Clock.monotonic() - start}")
  result
}

// Returns a repair, which has to leave no violation.
fn checked_repair(name: Str, input: Table, dependencies: [Dependency]) -> Repair {
  (found, _) =
    timed(name, input.rows.size, () => rowmend.repair_around_conflicts(input, dependencies))
  Console.print("  {found.changes.size} changes that cost {found.cost()}")
  if not rowmend.find_violations(found.repaired, dependencies).is_empty() {
    panic("a violation is left")
  }

  found
}

fn clean_orders(edit rng: random.Rng, height: Size) -> Table {
  Table {
    columns: ["zip", "town", "county", "code", "name", "price"],
    rows: List.filled_by(height, _ => {
      zip = rng.below(height / 20)
      code = rng.below(height / 50)
      [zip, zip / 4, zip / 16, code, code, code % 90].map(number => cell("{number}"))
    }),
  }
}

fn order_dependencies() -> List<Dependency> {
  [
    depends("town", ["zip"]),
    depends("county", ["town"]),
    depends("name", ["code"]),
    depends("code", ["name"]),
    depends("price", ["code"]),
  ]
}

// Orders in which one cell in fifty has a typo or another row's value.
fn orders(height: Size) {
  var rng = random.new(1)
  clean = clean_orders(edit rng, height)
  columns = clean.columns
  var dirty = copy clean
  for edit cells in dirty.rows {
    for column in 0..columns.size {
      match rng.below(100) {
        0 => cells[column] = cell("typo {rng.below(height)}")
        1 => cells[column] = clean.rows[rng.below(height)][column]
        else => {}
      }
    }
  }

  found = checked_repair("orders", dirty, order_dependencies())
  var replaced = 0, right = 0
  for change in found.changes {
    if change.after is none { continue }
    column = columns.find(change.column) else panic("a change names a column")
    replaced += 1
    if change.after == clean.rows[change.row][column].value { right += 1 }
  }

  Console.print("  {right} of {replaced} replacements are the value from before the damage")
  if replaced == 0 or right * 100 < replaced * 95 { panic("too many replacements are wrong") }
}

// A town has ten zips of five rows. In three of them, the wrong county wins the zip's vote.
fn outvoted_zips(height: Size) {
  rows = List<List<Cell>>.filled_by(height, row => {
    is_wrong = row % 50 < 15 and row % 5 < 3
    [cell("{row / 5}", 100), cell("{row / 50}", 100), cell(if is_wrong { "S" } else { "N" })]
  })

  found = checked_repair("outvoted zips", Table { columns: ["zip", "town", "county"], rows }, [
    depends("town", ["zip"]),
    depends("county", ["town"]),
    depends("county", ["zip"]),
  ])

  if found.cost() != height / 50 * 9 or found.changes.any(change => change.after != "N") {
    panic("each S should have become N")
  }
}

// Every row is in one group and has a value of its own, so each is a rival of all the others.
fn one_group(height: Size) {
  rows = List<List<Cell>>.filled_by(height, row => [locked("1"), cell("t{row}"), cell("c{row}")])
  dependencies = [depends("town", ["zip"]), depends("county", ["zip"])]
  found =
    checked_repair("one group", Table { columns: ["zip", "town", "county"], rows }, dependencies)
  if found.cost() != 2 * (height - 1) { panic("one row should have been kept") }
}

// Each row contradicts the one before it by one dependency, and the one after it by the other.
fn zigzag(height: Size) {
  rows = List<List<Cell>>.filled_by(height, row => [cell("{row / 2}"), cell("{(row + 1) / 2}")])
  _ = checked_repair("zigzag", Table { columns: ["a", "b"], rows }, [
    depends("b", ["a"]),
    depends("a", ["b"]),
  ])
}

// Each row has one wrong cell, and the row that supports its correction comes after it and has to
// be corrected first. The wrong cell moves round a ring of four columns, and the locks conflict
// through it.
fn relay(height: Size) {
  unknown = Cell { value: none }
  var rows = List.filled_by(height, step => {
    var cells = List.filled(4, unknown)
    cells[step % 4] = locked("{step}")
    cells[(step + 1) % 4] = cell("wrong")
    cells[(step + 2) % 4] = locked("{step + 2}")
    cells
  })

  rows.reverse()
  rows.push([locked("0"), locked("1"), unknown, unknown])
  rows.push(List.filled(4, locked("wrong")))

  columns: List<Text> = ["a", "b", "c", "d"]
  found = checked_repair("relay", Table { columns, rows }, ring_of(columns))
  if found.changes.count(change => change.kind() is :corrected) != height {
    panic("every wrong cell should have been corrected")
  }
}

// Random values and weights under a ring of dependencies, so that nearly every row has to change.
fn noise(name: Str, height: Size, width: Size) {
  var rng = random.new(2)
  columns = List.filled_by(width, column => "c{column}")
  rows = List.filled_by(height, _ => {
    columns.map(_ => cell("{rng.below(height / 10)}", u32(1 + rng.below(9))))
  })

  _ = checked_repair(name, Table { columns, rows }, ring_of(columns))
}

fn chain_conflicts(input: Table) -> List<Violation> {
  rowmend.repair_around_conflicts(input, [depends("town", ["zip"]), depends("county", ["town"])]).1
}

// Both ends of a chain are locked. A zip has twenty rows, and one zip in five has a wrong county.
fn locked_ends(height: Size) {
  rows = List<List<Cell>>.filled_by(height, row => {
    [
      locked("{row / 20}"),
      cell("{row / 80}"),
      locked(if row % 100 == 99 { "x" } else { "{row / 320}" }),
    ]
  })

  input = Table { columns: ["zip", "town", "county"], rows }
  conflicts = timed("locked ends", height, () => chain_conflicts(input))
  if conflicts.size != height / 100 { panic("each wrong county should be a conflict") }
}

// One zip has a locked county for each row. Their towns differ too, so the chain has nothing to
// add, though it takes all the pairs to show that. A second zip's last row has no locked town.
fn one_conflict(height: Size) {
  var rows = List<List<Cell>>.filled_by(height, row => {
    [locked("{2 * row / height}"), locked("t{row}"), locked("c{row}")]
  })

  rows.push([locked("1"), cell("t"), locked("c0")])
  input = Table { columns: ["zip", "town", "county"], rows }
  conflicts = timed("one conflict", height, () => chain_conflicts(input))
  if conflicts.map(conflict => "{conflict.key[0]} {conflict.dependency.to}")
      != ["0 town", "1 town", "1 county"] {
    panic("only the second zip should have a conflict through the chain")
  }
}

// Each of thirty columns follows from either of two locked ones, and together they determine the
// last. That gives it 2^30 keys, which no search could list.
fn many_keys(height: Size) {
  middles = List.filled_by(30, at => "m{at}")
  columns = middles.flat_map(name => ["{name}a", "{name}b", name]) + ["end"]
  rows = List.filled_by(height, row => {
    middles.flat_map(_ => [locked("{row / 2}"), locked("{row / 2}"), cell("{row / 2}")])
      + [locked("{row}")]
  })

  dependencies = middles.flat_map(name => [depends(name, ["{name}a"]), depends(name, ["{name}b"])])
    + [depends("end", middles)]
  input = Table { columns, rows }
  (_, conflicts) =
    timed("many keys", height, () => rowmend.repair_around_conflicts(input, dependencies))
  if conflicts.size != height / 2 { panic("each pair of rows should have one conflict") }
}

// Orders in which one cell in fifty is blank. Nothing determines a zip, so a sixth of them stay so.
fn blank_orders(height: Size) {
  var rng = random.new(3)
  clean = clean_orders(edit rng, height)
  var input = copy clean
  for edit cells in input.rows {
    for edit each in cells {
      if rng.below(50) == 0 { each.value = none }
    }
  }

  found = timed("blank orders", height, () => rowmend.fill_unknowns(input, order_dependencies()))
  if found.fills.size < 4 * found.gaps.size { panic("too few blanks were filled") }
  for fill in found.fills {
    column = clean.columns.find(fill.column) else panic("a fill names a column")
    if clean.rows[fill.row][column].value != fill.value { panic("a fill is wrong") }
  }
}

// Orders in which one cell in fifty is blank, under any of four marks, and nothing else is wrong.
fn marked_orders(height: Size) {
  var rng = random.new(4)
  marks: List<Text> = ["", "N/A", "NULL", "-"]
  clean = clean_orders(edit rng, height)
  rows = clean.rows.map(cells => cells.map(each => {
    if rng.below(50) == 0 { marks[rng.below(marks.size)] } else { each.value else panic("known") }
  }))

  input = timed("reading marks", height, () => Table.from_text(clean.columns, rows, marks: marks))
  found = checked_repair("marked orders", input, order_dependencies())
  if not found.changes.is_empty() { panic("a blank isn't an error") }

  saved = timed("writing marks", height, () => found.repaired.to_text(rows, marks, blanked: "?"))
  if saved != rows { panic("the text should come back as it was") }
}

// A name passes from row to row, by phone and by email in turn. Each fill adds a row to that name's
// group, where every county waits in vain. As many rows again have proposals that clash together,
// in every round.
fn waiting_fills(height: Size) {
  rows = List<List<Text>>.filled_by(height, row => {
    ["p{row / 2}", "e{(row + 1) / 2}", if row == height - 1 { "Ann" } else { "" }, ""]
  })

  stuck = List<List<Text>>.filled_by(height, row => {
    if row == 0 { ["q", "f0", "Bob", ""] } else { ["q", "f{row}", "", "c{row}"] }
  })

  input = Table.from_text(["phone", "email", "name", "county"], rows + stuck, unknown: "")
  dependencies = [
    depends("name", ["phone"]),
    depends("name", ["email"]),
    depends("county", ["name"]),
  ]
  found = timed("waiting fills", input.rows.size, () => rowmend.fill_unknowns(input, dependencies))
  if found.fills.size != height - 1 or found.fills[height - 2].round != height - 1 {
    panic("each round should fill one name")
  }

  if found.gaps.count(gap => gap.reason is :would_clash(_, _, _)) != height - 1 {
    panic("every proposal of Bob should clash")
  }
}

// Ten times the rows would take a hundred times as long if the time grew as their square. The limit
// leaves room for cache misses and a busy machine.
fn check_growth<E>(height: Size, repair_shape: fn(Size) fails E) {
  start = Clock.monotonic()
  repair_shape(height / 10)
  middle = Clock.monotonic()
  repair_shape(height)
  if Clock.monotonic() - middle > (middle - start) * 40 + 5s {
    panic("the time grows much faster than the table")
  }
}

fn main() {
  height = match Env.args() {
    [arg] => arg.to_int() else panic("the argument is a number of rows")
    else => 50_000
  }

  check_growth(height, orders)
  check_growth(max(height, 200_000), outvoted_zips)
  check_growth(height, one_group)
  check_growth(height, zigzag)
  check_growth(height, relay)
  check_growth(height, locked_ends)
  check_growth(height, one_conflict)
  check_growth(height / 10, rows => noise("noise", rows, 4))
  check_growth(height / 200, rows => noise("wide noise", rows, 30))
  many_keys(500)
  check_growth(max(height, 1_000_000), blank_orders)
  check_growth(height, marked_orders)
  check_growth(max(height, 100_000), waiting_fills)
}
