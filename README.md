# rowmend
Proposes low-cost cell changes that make a table obey rules such as "one product code, one name", even when the rules overlap. You say which columns determine which others, and how far you trust each cell. You get back a repaired copy of the table, and the evidence for each change.

Add it to a Stet project with `stet add PATH/TO/THIS/FOLDER local/rowmend`, and then:

```stet
import local/rowmend { Dependency, Table }

fn main() {
  var input = Table.from_text(["zip", "town", "county"], [
    ["4101", "Ashby", "North"],
    ["4101", "Ashby", "North"],
    ["4101", "Ashbey", "North"],
    ["4101", "Redcliff", "South"],
  ])

  input.trust_row(0, :locked)
  input.rows[3][1].trust = :weight(5)

  found = rowmend.repair(input, [
    Dependency { from: ["zip"], to: "town" },
    Dependency { from: ["town"], to: "county" },
  ])

  for change in found.changes { Console.print("{change}") }
}
```
```text
row 2, town: "Ashbey" -> "Ashby", since zip "4101" has town "Ashby" in row 0 and 1 other
row 3, zip: "4101" -> unknown, since zip "4101" has town "Ashby" in row 0 and 1 other, unlike this row
```
demo/main.stet does the same for a CSV file.

## What you give it
- **Cells** hold text, which is compared exactly, or `none` for unknown. `Table.from_text(columns, rows, unknown: "")` reads blanks as unknown. Rows are counted from 0.
- **Trust** is `:weight(n)`, which is what it costs to change the cell, or `:locked`. The default is `:weight(1)`. Set it on a cell, or with `trust_column` and `trust_row`. To make other rows follow a value, lock its key too, or its row may just be moved out of the group.
- **Dependencies** may have several `from` columns, and may form chains and cycles.

| Call | What it does |
|-|-|
| `repair(input, dependencies)` | Returns the `repaired` table, its `changes` and their `cost()`. It fails with `LockedConflicts` if locked cells contradict each other. |
| `repair_around_conflicts(input, dependencies)` | Returns a repair and those conflicts, which are the only violations that it leaves. |
| `find_violations(input, dependencies)` | Lists the groups of rows that disagree, and changes nothing. |

All three fail with `InvalidInput` for a repeated column name, a row of the wrong width or a dependency on a missing column. The repairs take an optional `Effort`, which trades time against cost.

## What you get back
| `change.kind()` | Meaning |
|-|-|
| `:corrected` | The cell took the value that a dependency gives it, which another row had in the input. |
| `:moved_out` | A cell of the key is now unknown, which takes the row out of a group that it contradicts. |
| `:withheld` | The cell contradicts its group and is now unknown, because no supported value fits. |

A change's `evidence` names the dependency, the key, the value that stands, a `witness` row that has it, and how many rows `support` it. `is_tie` marks a change that lost a tied vote, or where another cell of the row would have done as well.

## How it works
Rows with the same key form a group, which votes on its value by what each row would pay to lose (core/vote.stet). Each losing row finds its cheapest way to agree or to leave, counting the changes that this forces under other dependencies (core/plans.stet). A group's value is overturned wherever that lowers the total (core/appeals.stet), and for the dearest rows, up to four groups are overturned together (core/joint_appeals.stet). Last, the cells that were given up are filled from the rows that support them (core/board.stet).

A million rows of six columns, under five dependencies and with 2% of the cells wrong, take about 3.5 seconds. Random cells, where nearly every row has to change, take about 0.3 ms a row with four columns, and 1 ms with thirty (test/large.stet).

## What's proved, and what's tested
**Proved,** for every call that returns or fails:
- Every known value in the repaired table is in the same column of the input, and the table keeps its shape and its trust.
- A repair is refused only if the input is malformed, or if two locked rows really do break a dependency.

**Checked on every call,** by code that is proved to miss nothing. A bug in the search would panic, and not return a table that breaks these:
- No two rows with known values break a dependency, apart from the locked rows that `repair_around_conflicts` leaves.
- No locked cell changes.

**Only tested,** on thousands of random tables against a model that compares every pair of rows:
- A repair always finishes, without a panic.
- Rows that aren't connected to a violation stay untouched.
- The lists of changes, conflicts and violations are complete, and the evidence is true.
- No change is needless: putting back any one old value would break a dependency.
- The cost is low. With one dependency it's the least possible. With several, finding the least is NP-hard and isn't promised. On tables small enough to try every repair, it was the least for at least 85% of them, and within 15% of the least in total.
