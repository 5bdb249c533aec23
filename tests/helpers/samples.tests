// Short ways to write tables, dependencies and changes in tests.

import ../../core/repairing/changes { Repair }
import ../../core/repairing/grid/grid { Grid }
import ../../core/rules { rules_for }
import ../../core/tables { Cell, Dependency, Table }

pub const chain = "zip > town, town > county"
pub const contacts = "phone > name, email > name"

// Reads a header and rows whose cells are separated by spaces. "?" is unknown, "Ayr!" is locked and
// "Ayr*5" has a weight of 5.
pub fn sample(header: Str, rows: [Text]) -> Table {
  Table {
    columns: header.words().map(word => "{word}"),
    rows: rows.map(row => row.words().map(word => sample_cell(word))),
  }
}

fn sample_cell(word: Str) -> Cell {
  (text, weight) = word.trim_suffix("!").cut('*')
  value: Text? = if text == "?" { none } else { some("{text}") }
  if word.ends_with("!") { return Cell { value, trust: :locked } }
  Cell { value, trust: :weight(u32((weight else "1").to_int() else panic("a weight is a number"))) }
}

// Reads dependencies such as "town street > zip, zip > town".
pub fn declare(text: Str) -> List<Dependency> {
  text.split(',').map(part => {
    (from, to) = part.cut('>')
    Dependency {
      from: from.words().map(word => "{word}"),
      to: (to else panic("a dependency has a >")).trim(),
    }
  })
}

pub fn sample_grid(header: Str, rows: [Text], dependencies: Str) -> Grid {
  input = sample(header, rows)
  Grid.new(input, rules_for(input, declare(dependencies)))
}

// Spells each change as its row, its column and its new value, as in "1 town Ayr" or "2 zip ?".
pub fn brief_changes(found: Repair) -> List<Text> {
  found.changes.map(change => "{change.row} {change.column} {change.after else "?"}")
}
