# rowmend
Proposes low-cost cell changes that make a table obey rules such as "one product code, one name", even when the rules overlap. You say which columns determine which others, and how far you trust each cell. You get back a repaired copy of the table, and the evidence for each change.

Add it to a Stet project with `stet add PATH/TO/THIS/FOLDER local/rowmend`, and then:

```stet
import local/rowmend { Dependency, Table }

fn main() {
  var input = Table.from_text(["zip", "town", "county"], [
    ["4101", "Ashby", "North"],
    ["4101", "Ashby", "North"],
    ["4101", "Ashbey", "North"],
    ["4101", "Redcliff", "South"],
  ])

  input.trust_row(0, :locked)
  input.rows[3][1].trust = :weight(5)

  found = rowmend.repair(input, [
    Dependency { from: ["zip"], to: "town" },
    Dependency { from: ["town"], to: "county" },
  ])

  for change in found.changes { Console.print("{change}") }
}
```
```text
row 2, town: "Ashbey" -> "Ashby", since zip "4101" has town "Ashby" in row 0 and 1 other
row 3, zip: "4101" -> unknown, since zip "4101" has town "Ashby" in row 0 and 1 other, unlike this row
```
demo/main.stet does the same for a CSV file.

## What you give it
- **Cells** hold text, which is compared exactly, or `none` for unknown. `Table.from_text(columns, rows, unknown: "")` reads blanks as unknown. Rows are counted from 0.
- **Trust** is `:weight(n)`, which is what it costs to change the cell, or `:locked`. The default is `:weight(1)`. Set it on a cell, or with `trust_column` and `trust_row`. Those replace a lock too, so lock cells last. To make other rows follow a value, lock its key too, or its row may just be moved out of the group.
- **Dependencies** may have several `from` columns, and may form chains and cycles.

| Call | What it does |
|-|-|
| `repair(input, dependencies)` | Returns the `repaired` table, its `changes` and their `cost()`. It fails with `LockedConflicts` if locked cells contradict each other. |
| `repair_around_conflicts(input, dependencies)` | Returns a repair and those conflicts. It leaves no violation that isn't among them. |
| `find_violations(input, dependencies)` | Lists the groups of rows that break a declared dependency, and changes nothing. |

All three fail with `InvalidInput` for a repeated column name, a row of the wrong width or a dependency on a missing column. The repairs take an optional `Effort`, which trades time against cost. Raise its limits with care: with all of them lifted, a dozen rows can take ten seconds.

## When locks conflict
Take the columns where two rows have the same locked, known value, and add every column that a dependency determines from those so far. The rows conflict if they have different locked, known values in one of these columns, whatever their other cells hold. So under zip -> town and town -> county, one locked zip can't have two locked counties:
```text
locked cells conflict: zip "1" has county "N" in row 0 but "S" in row 1
```
The conflicts of declared dependencies come first. Each further one has the dependency that its chain implies, with no key column to spare, and sets some new pair of rows against each other. **A contradiction that takes three or more rows to show isn't reported.**

## What you get back
| `change.kind()` | Meaning |
|-|-|
| `:corrected` | The cell took the value that a dependency gives it, which another row had in the input. |
| `:moved_out` | A cell of the key is now unknown, which takes the row out of a group that it contradicts. |
| `:withheld` | The cell contradicts its group and is now unknown, because no supported value fits. |

A change's `evidence` names the dependency, the key, the value that stands, a `witness` row that has it, and how many rows `support` it. `is_tie` marks a change that lost a tied vote under any dependency, or where another cell of the row would have done as well. The changes that follow from it aren't marked, and a repair with no mark may still have an equally cheap rival.

**An unknown may hide a contradiction.** Under zip -> town and town -> county, two rows with one zip and two counties obey both once a town is unknown, though no town could ever be filled in. Declare zip -> county too, to keep one zip from having two counties.

## How it works
Rows with the same key form a group, which votes on its value by what each row would pay to lose (core/vote.stet). Each losing row finds its cheapest way to agree or to leave, counting the changes that this forces under other dependencies (core/plans.stet). A group's value is overturned wherever that lowers the total (core/appeals.stet), and for the dearest rows, up to four groups are overturned together (core/joint_appeals.stet). A group may be left with no value, but is then charged for mending any contradiction that this hides. Last, the cells that were given up are filled from the rows that support them (core/board.stet).

A million rows of six columns, under five dependencies and with 2% of the cells wrong, take about 3.5 seconds. Random cells, where nearly every row has to change, take about 0.3 ms a row with four columns, and 1 ms with thirty (test/large.stet). Declare a long chain from its start: one of 50 dependencies can take nine times as long in reverse.

Conflicts are found apart from the repair (core/conflicts.stet), by one pass over the table for each set of locked columns that leads to another. With two locked columns, that adds under a second to a million rows. Locks scattered over a chain of 50 columns make over a thousand passes, or 4 seconds for 50,000 rows. Where such sets outnumber the rows with locks, every two of those rows are compared instead, so the time grows as their square: 3,000 rows under 60 tangled dependencies take about 6 seconds.

## What's proved, and what's tested
**Proved,** for every call that returns or fails, whatever its `Effort`. The claims are in rowmend.stet, and their terms in core/promises.stet. They're proved of the search itself, and not by checking its answer.
- No two rows with known values break a dependency in the repaired table, apart from locked rows that `repair_around_conflicts` lists.
- No locked cell changes. `trust_row` and `trust_column` set the trust of just the cells that they name.
- Every known value in the repaired table is in the same column of the input, and the table keeps its shape and its trust.
- A row that isn't connected to a violation, as NOTES.md defines that, comes back as it was.
- `changes` has one entry for each cell that differs and no other, with its old value, its new one and its weight, in order of row and column. So an unknown cell stays unknown.
- Each change's evidence is true of the repaired table: the witness has that key and value, and `support` is the exact count. A replacement is that value, and has some support.
- No change is needless: with that one old value back, its row and the witness would break the dependency.
- `find_violations` lists together any two rows that break a dependency, and each row that it lists has the key and the value that it says.
- Two rows are on different sides of a listed conflict exactly when they conflict, by the rule above. Each row that is listed has that key and value, locked, and the conflict's dependency follows from the declared ones. Locked rows that break a declared dependency are listed under it.
- A call is refused exactly when the input is malformed, or for `repair`, when two rows conflict.

**Where the proofs stop.** They don't say that a call returns, that a repair is cheap, or that a cell is corrected where it could be, and not just blanked. The search still has indexes and assumptions, such as "an old value that fits is put back", that are checked as it runs and would panic.

**Only tested:**
- A repair finishes, without a panic. That's tried on thousands of small tables, on 1,000 of many shapes with up to 2,000 rows and 13 columns, on a million tiny ones (test/shapes.stet), and on a few large ones, whose time has to keep roughly in proportion to their rows (test/large.stet).
- A cell is made unknown only if no supported value fits, and a change that lost to equal evidence has `is_tie`. Both are tried on thousands of small tables.
- The order of violations and conflicts, and that none is listed twice for one declaration. Also that a conflict through a chain has no key column to spare, lists all its rows and sets a new pair against each other (tests/conflicts.tests).
- Hiding stays rare. Of about 18,600 repairs of three to five rows under zip -> town and town -> county, with weights of 1, 5 and 100, 11.5% hide a contradiction. None costs over twice the cheapest repair that hides nothing (tests/cost.tests).
- The rest of `is_tie`, `kind()`, `cost()`, `Table.from_text`, which fault an `InvalidInput` names and the wording of messages, by examples.
- The cost is low. With one dependency it's the least possible. With several, finding the least is NP-hard, and **no bound is promised.** On about 2,400 small random tables with weights from 1 to 400, each repair is compared with the cheapest that leaves unconnected rows alone and hides no contradiction. One costs over twice as much, at 9 times (tests/cost.tests). In a run twenty times as long, 99.5% cost no more than that cheapest, and the worst cost 19 times as much. With weights further apart it can be worse still. In a large table, only the dearest rows get joint appeals, unless you raise `Effort.joint_tries`.
