// Repairs and fills random tables of many shapes and sizes, and every table of a tiny world. The
// proofs cover what a call returns, but not that it does return, so this looks for a panic or an
// endless search. The first argument, if there is one, is the number of random tables.

import random
import rowmend { Cell, Dependency, Effort, Table, Trust }
import ../tests/helpers/cases { depends, random_effort }

fn random_dependencies(edit rng: random.Rng, columns: [Text]) -> List<Dependency> {
  List.filled_by(1 + rng.below(2 * columns.size), _ => Dependency {
    from: List.filled_by([0, 1, 1, 1, 1, 1, 1, 2, 2, 3][rng.below(10)], _ => {
      columns[rng.below(columns.size)]
    }),
    to: columns[rng.below(columns.size)],
  })
}

// Rows are copies of a few originals with some cells damaged, which gives anything from a nearly
// clean table to noise. Each column has its own number of values, so groups are of all sizes.
fn random_table(edit rng: random.Rng) -> Table {
  height = 13 + rng.below([30, 30, 30, 300, 300, 2_000][rng.below(6)])
  columns = List.filled_by(2 + rng.below([4, 4, 12][rng.below(3)]), column => "c{column}")
  varieties = columns.map(_ => 2 + rng.below([3, 20, height, 10 * height][rng.below(4)]))
  originals = List.filled_by(1 + rng.below(height), _ => varieties.map(count => rng.below(count)))
  damaged = [1, 5, 30, 100][rng.below(4)]
  unknown = [0, 2, 30][rng.below(3)]
  locked = [0, 0, 1, 10, 70][rng.below(5)]
  weights = [2, 10, Int(u32.max_value())][rng.below(3)]

  rows = List.filled_by(height, _ => {
    original = originals[rng.below(originals.size)]
    List.filled_by(columns.size, at => {
      number = if rng.below(100) < damaged { rng.below(varieties[at]) } else { original[at] }
      Cell {
        value: if rng.below(100) < unknown { none } else { some("{number}") },
        trust: if rng.below(100) < locked {
          Trust.locked
        } else {
          Trust.weight(u32(rng.below(weights)))
        },
      }
    })
  })

  Table { columns, rows }
}

// Low limits stop the search at every stage, and it has to leave a sound repair at each. These
// tables are larger than those that `small_limits` is for.
const low_limits = Effort {
  tries_per_row: 12,
  rounds: 20,
  rivals_per_group: 4,
  appeal_tries_per_row: 200,
  joint_tries: 5_000,
  joint_group_size: 50,
}

fn changes_in(input: Table, dependencies: [Dependency], effort: Effort) -> Size {
  (found, conflicts) = rowmend.repair_around_conflicts(input, dependencies, effort)
  left = rowmend.find_violations(found.repaired, dependencies)
  declared = conflicts.filter(conflict => dependencies.has(conflict.dependency))
  if left.size != declared.size or not left.all(violation => declared.has(violation)) {
    panic("only the locked conflicts should be left")
  }

  found.changes.size
}

fn fills_in(input: Table, dependencies: [Dependency]) -> Size {
  found = rowmend.fill_unknowns(input, dependencies)
  if not rowmend.fill_unknowns(found.filled, dependencies).fills.is_empty() {
    panic("filling again should fill nothing")
  }

  found.fills.size
}

fn random_tables(count: Size) {
  var changes = 0, fills = 0
  for seed in 0..count {
    var rng = random.new(u64(seed))
    input = random_table(edit rng)
    dependencies = random_dependencies(edit rng, input.columns)
    effort = if rng.below(3) == 0 { Effort {} } else { random_effort(edit rng, low_limits) }
    changes += changes_in(input, dependencies, effort)
    fills += fills_in(input, dependencies)
  }

  Console.print("{count} random tables: {changes} changes, {fills} fills")
  if changes < count { panic("the tables should need repairs") }
  if fills < count { panic("the tables should have cells to fill") }
}

// Tries each way to fill three rows of three columns with these cells, apart from the rows' order.
fn tiny_tables(dependencies: [Dependency]) {
  cells = [
    Cell { value: none },
    Cell { value: "x" },
    Cell { value: "y", trust: :weight(3) },
    Cell { value: "x", trust: :locked },
    Cell { value: "y", trust: :locked },
  ]

  var rows = List<List<Cell>>()
  for a in cells {
    for b in cells {
      for c in cells { rows.push([a, b, c]) }
    }
  }

  var changes = 0, fills = 0
  for i, first in rows {
    for j in i..rows.size {
      for third in rows[j..] {
        input = Table { columns: ["a", "b", "c"], rows: [copy first, copy rows[j], third] }
        changes += changes_in(input, dependencies, Effort {})
        fills += fills_in(input, dependencies)
      }
    }
  }

  declared = dependencies.map(each => "{each}").join("; ")
  Console.print("every tiny table under {declared}: {changes} changes, {fills} fills")
}

fn main() {
  random_tables(match Env.args() {
    [arg] => arg.to_int() else panic("the argument is a number of tables")
    else => 1_000
  })

  tiny_tables([depends("b", ["a"]), depends("c", ["b"]), depends("a", ["c"])])
  tiny_tables([depends("c", ["a"]), depends("c", ["b"])])
  tiny_tables([depends("c", ["a", "b"]), depends("b", ["c"])])
}
