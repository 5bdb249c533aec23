// Repairs a small file of orders and fills its blanks. Prints the table, and the reason for each
// change, fill and gap.

import csv
import rowmend { Dependency, Table }
import unicode

const orders: Str = embed "orders.csv"
const marks: List<Text> = ["", "N/A", "-"]

fn main() {
  lines = csv.rows(orders, ',')
  var input = Table.from_text(lines[0], lines[1..], marks: marks)

  // People get a product's name right more often than its code, and someone has checked row 0.
  input.trust_column("product", :weight(2))
  input.trust_row(0, :locked)

  dependencies = [
    Dependency { from: ["zip"], to: "town" },
    Dependency { from: ["town"], to: "county" },
    Dependency { from: ["code"], to: "product" },
    Dependency { from: ["product"], to: "code" },
  ]

  found = rowmend.repair(input, dependencies)
  filling = rowmend.fill_unknowns(found.repaired, dependencies)

  var rows = filling.filled.to_text(lines[1..], marks, blanked: "?")
  rows.insert(0, input.columns)
  Console.print(unicode.format_table(rows, []))
  for change in found.changes { Console.print("{change}") }
  Console.print("total cost: {found.cost()}")
  for fill in filling.fills { Console.print("{fill}") }
  for gap in filling.gaps { Console.print("{gap}") }
}
