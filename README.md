# rowmend
Proposes low-cost cell changes that make a table obey rules such as "one product code, one name", even when the rules overlap. You say which columns determine which others, and how far you trust each cell. You get back a repaired copy of the table, and the evidence for each change. A second call fills the unknown cells that other rows settle.

Add it to a Stet project with `stet add PATH/TO/THIS/FOLDER local/rowmend`, and then:

```stet
import local/rowmend { Dependency, Table }

fn main() {
  marks: List<Text> = ["", "N/A", "-"]
  rows: List<List<Text>> = [
    ["4101", "Ashby", "North"],
    ["4101", "Ashby", "North"],
    ["4101", "Ashbey", "North"],
    ["4101", "Redcliff", "South"],
    ["4101", "", "North"],
    ["6303", "Elmstead", "N/A"],
  ]

  var input = Table.from_text(["zip", "town", "county"], rows, marks: marks)
  input.trust_row(0, :locked)
  input.rows[3][1].trust = :weight(5)

  dependencies = [
    Dependency { from: ["zip"], to: "town" },
    Dependency { from: ["town"], to: "county" },
  ]

  found = rowmend.repair(input, dependencies)
  for change in found.changes { Console.print("{change}") }

  filling = rowmend.fill_unknowns(found.repaired, dependencies)
  for fill in filling.fills { Console.print("{fill}") }
  for gap in filling.gaps { Console.print("{gap}") }

  for row in filling.filled.to_text(rows, marks) { Console.print(row.join(",")) }
}
```
```text
row 2, town: "Ashbey" -> "Ashby", since zip "4101" has town "Ashby" in row 0 and 1 other
row 3, zip: "4101" -> unknown, since zip "4101" has town "Ashby" in row 0 and 1 other, unlike this row
row 4, town: unknown -> "Ashby", since zip "4101" has town "Ashby" in row 0 and 2 others
row 3, zip: still unknown, since nothing offers a value
row 5, county: still unknown, since nothing offers a value
4101,Ashby,North
4101,Ashby,North
4101,Ashby,North
,Redcliff,South
4101,Ashby,North
6303,Elmstead,N/A
```
demo/main.stet does the same for a CSV file.

## What you give it
- **Cells** hold text, which is compared exactly, or `none` for unknown. Rows are counted from 0.
- **Trust** is `:weight(n)`, which is what it costs to change the cell, or `:locked`. The default is `:weight(1)`. Set it on a cell, or with `trust_column` and `trust_row`. Those two leave a locked cell locked. To unlock one, set its own `trust`. To make other rows follow a value, lock its key too, or its row may just be moved out of the group.
- **Dependencies** may have several `from` columns, and may form chains and cycles.

| Call | What it does |
|-|-|
| `repair(input, dependencies)` | Returns the `repaired` table, its `changes` and their `cost()`. It fails with `LockedConflicts` if locked cells contradict each other. |
| `repair_around_conflicts(input, dependencies)` | Returns a repair and those conflicts. It leaves no violation that isn't among them. |
| `find_violations(input, dependencies)` | Lists the groups of rows that break a declared dependency, and changes nothing. |
| `fill_unknowns(input, dependencies, enough_rows: 1)` | Returns the `filled` table, its `fills` and its `gaps`. Violations and conflicting locks don't stop it. The other calls fill nothing. |

All four fail with `InvalidInput` for a repeated column name, a row of the wrong width or a dependency on a missing column. The repairs take an optional `Effort`, which trades time against cost. Raise its limits with care: with all of them lifted, a dozen rows can take ten seconds.

## Reading and writing text
`Table.from_text(columns, rows, marks: ["", "N/A"])` makes a cell unknown if its whole text is one of the marks. Case and spaces count, and column names are never marks. `unknown: "N/A"` names one mark, alone or beside those. With no marks, every text is a value, even an empty one.

`table.to_text(original, marks, blanked: "")` returns a repaired or filled table as rows of text, in the same order, with no header and no quoting. Pass it the rows and all the marks that you read the table with, and don't reorder the table in between. It panics if `original` has another shape than the table.

| A cell that is | Is written as |
|-|-|
| Known | Its value, exactly. |
| Unknown, and was read as a mark | That same mark, so that saving doesn't touch it. |
| Unknown, and had a value, as when a repair blanked it | `blanked`, which is empty text unless you choose another. |

`blanked` needn't be one of your marks, but **name it as one when you read the saved text again,** or those cells will count as values.

## When locks conflict
Take the columns where two rows have the same locked, known value, and add every column that a dependency determines from those so far. The rows conflict if they have different locked, known values in one of these columns, whatever their other cells hold. So under zip -> town and town -> county, one locked zip can't have two locked counties:
```text
locked cells conflict: zip "1" has county "N" in row 0 but "S" in row 1
```
The conflicts of declared dependencies come first. Each further one has the dependency that its chain implies, with no key column to spare, and sets some new pair of rows against each other. **A contradiction that takes three or more rows to show isn't reported.**

## What a repair gives you
| `change.kind()` | Meaning |
|-|-|
| `:corrected` | The cell took the value that a dependency gives it, which another row had in the input. |
| `:moved_out` | A cell of the key is now unknown, which takes the row out of a group that it contradicts. |
| `:withheld` | The cell contradicts its group and is now unknown, because no supported value fits. |

A change's `evidence` names the dependency, the key, the value that stands, a `witness` row that has it, and how many rows `support` it. `is_tie` marks a change that lost a tied vote under any dependency, or where another cell of the row would have done as well. The changes that follow from it aren't marked, and a repair with no mark may still have an equally cheap rival.

**An unknown may hide a contradiction.** Under zip -> town and town -> county, two rows with one zip and two counties obey both once a town is unknown, though no town could ever be filled in. Declare zip -> county too, to keep one zip from having two counties.

## Filling unknown cells
**A fill is only as right as the rows that it comes from.** One typo can be copied into every blank that shares its key, and those fills count as known in the next round. So repair first, and raise `enough_rows` if a lone row shouldn't be believed. A value that a repair wrote counts as a row like any other.

Filling goes in rounds, until one fills nothing. Each works from the table as it began, and weights play no part.
1. A declared dependency *offers* a value to an unknown cell in its `to` column, if the row's whole key is known and another row has that key and value.
2. The cell gets a *proposal* if it isn't locked, all its offers are of one value, and one dependency offers that from `enough_rows` rows. 0 acts as 1.
3. A proposal *clashes* if, once it's written, its row and another break a dependency that names its column. Each is tried alone, and dropped if it clashes.
4. The rest are tried together. Those that then clash are dropped, and the others are filled.

The `fills` are in order of `round`, `row` and `column`. Each has its `value`, and `evidence` with the first dependency that offered it from enough rows, the key, the earliest of those rows as the `witness`, and their number as the `support`.

The `gaps` are the cells that are still unknown, in columns that some dependency names, in order of `row` and `column`. Each has the first reason that applies in the last round:

| `gap.reason` | Meaning |
|-|-|
| `:locked` | The cell is locked. |
| `:no_offer` | Nothing offers a value. |
| `:disputed(one, other)` | Two values are offered. Each is an `Evidence`, with its `value`, `dependency` and `witness`. |
| `:too_few(value, rows)` | No dependency offers the value from more than `rows` rows. |
| `:would_clash(value, dependency, other_row)` | The value would break the dependency with that row, perhaps only once other proposals are written too. |

## How it works
Sets of dependencies that share no column are searched apart, and each gets the whole `Effort` (core/families.stet). Rows with the same key form a group, which votes on its value by what each row would pay to lose (core/vote.stet). Each losing row finds its cheapest way to agree or to leave, counting the changes that this forces under other dependencies (core/plans.stet). A group's value is overturned wherever that lowers the total (core/appeals.stet), and for the dearest rows, up to four groups are overturned together (core/joint_appeals.stet). Then, for a column that determines no other, all the groups that share rows try one value together, whatever the `Effort` (core/pools.stet). A group may be left with no value, but is then charged for mending any contradiction that this hides. Last, the cells that were given up are filled from the rows that support them (core/board.stet).

A million rows of six columns, under five dependencies and with 2% of the cells wrong, take about 3.5 seconds. Random cells, where nearly every row has to change, take about 0.3 ms a row with four columns, and 1 ms with thirty (test/large.stet). Declare a long chain from its start: one of 50 dependencies can take nine times as long in reverse.

Conflicts are found apart from the repair (core/conflicts.stet). A few passes over the rows with locks find those that could be in one (core/suspects.stet), and usually there are none. Otherwise those rows get one pass for each set of locked columns that leads to another. So 100,000 rows of 22 columns, half of them locked, take about a second, and under two with a conflict.

Filling judges a cell only when some dependency comes to offer it enough rows (core/agenda.stet), so a round doesn't read the whole table. A million rows of six columns with 2% of the cells blank take 3 to 5 seconds, and 100,000 rounds of one fill each take under a second. It holds two more copies of the table while it works. Reading such a table from text, or writing it, takes about 0.2 seconds.

## What's proved, and what's tested
**Proved,** for every call that returns or fails, whatever its `Effort`. The claims are in rowmend.stet, core/tables.stet and proved.stet, and their terms in core/promises.stet. A rule marked *checked* holds because every repair checks it, and would panic sooner than break it.

Of repairs, violations and conflicts:
- No two rows with known values break a dependency in the repaired table, apart from locked rows that `repair_around_conflicts` lists.
- No locked cell changes. `trust_row` and `trust_column` never unlock a cell, and set the trust of just the unlocked cells that they name.
- Every known value in the repaired table is in the same column of the input, and the table keeps its shape and its trust.
- A row that isn't connected to a violation comes back as it was. Rows are connected if a dependency compares them, directly or through other rows (NOTES.md).
- `changes` has one entry for each cell that differs and no other, with its old value, its new one and its weight, in order of row and column.
- An unknown cell stays unknown (*checked*).
- Each change's evidence is true of the repaired table: the witness has that key and value. `support` is the exact number of rows that have both, and had that value in the input too. A replacement is that value, with a support of at least 1. A blanked cell's support may be 0.
- No change is needless: with that one old value back, its row and the witness would break the dependency (*checked*, for a blanked cell).
- `find_violations` lists together any two rows that break a dependency, and each row that it lists has the key and the value that it says.
- Two rows are on different sides of a listed conflict exactly when they conflict, as "When locks conflict" defines that. Each row that is listed has that key and value, locked, and the conflict's dependency follows from the declared ones. Locked rows that break a declared dependency are listed under it.
- A call is refused exactly when the input is malformed, or for `repair`, when two rows conflict.

Of filling:
- Only unlocked, unknown cells change, and the table keeps its shape and its trust.
- Two rows break a dependency in the filled table only if they did in the input.
- The filled table is the input with the listed fills written in.
- Each fill's evidence is true of the table as its round began: the cell is unknown, its row has the key of a declared dependency, the witness is the earliest row with that key and value, and `support` is the exact count, and at least `enough_rows`.
- The gaps name every cell that's still unknown in a column that a dependency names, and no other.
- The call is refused exactly when the input is malformed.

Of reading and writing:
- `from_text` keeps the column names and the rows' shape. A cell is unknown exactly when its text is a mark, and otherwise has that text. Each has a weight of 1.
- Rows that differ only in how their blanks are spelled are read as equal tables, however `marks` is ordered. So they get the same changes, fills and gaps.
- `to_text` keeps the table's shape, and writes each cell as "Reading and writing text" says.
- If you pass it the rows and marks that you read, the text of what `repair` returns differs from those rows only in unlocked cells that have a listed change. The text of that same input, filled, differs only in unlocked blanks that now have a value.

**Where the proofs stop.** They don't say that a call finishes without a panic, that a repair is cheap, that a cell is corrected where it could be, and not just blanked, or that a cell is filled where it could be. The rules about dependencies are about the table that you get back. They carry over to the saved text only if you read it again with `blanked` among your marks.

**Only tested:**
- A repair or a filling finishes, without a panic. That's tried on thousands of small tables, on 1,000 of many shapes with up to 2,000 rows and 13 columns, on a million tiny ones (test/shapes.stet), and on a few large ones, whose time has to keep roughly in proportion to their rows (test/large.stet).
- A cell is made unknown only if no supported value fits, and a change that lost to equal evidence has `is_tie`. Both are tried on thousands of small tables.
- The order of violations and conflicts, and that none is listed twice for one declaration. Also that a conflict through a chain has no key column to spare, lists all its rows and sets a new pair against each other (tests/conflicts.tests).
- Filling fills just the cells that its rules say, each once and in the right round, with the first dependency as evidence. The fills and gaps are in order, and each gap has the right reason. All that is compared with a slow version of the rules on 2,000 small tables (tests/rounds.tests).
- Reordering the rows or the dependencies doesn't change what a cell is filled with, and filling again fills nothing. Both are tried on 6,000 small tables.
- Hiding stays rare. Of about 18,600 repairs of three to five rows under zip -> town and town -> county, with weights of 1, 5 and 100, 11.5% hide a contradiction. None costs over twice the cheapest repair that hides nothing (tests/cost.tests).
- The text saved after `repair_around_conflicts`, and after filling its result, is the original with just the listed changes and fills. That's tried on 500 small tables (tests/marks.tests).
- The rest of `is_tie`, `kind()`, `cost()`, which fault an `InvalidInput` names and the wording of messages, by examples.
- If correcting just one column that determines no other would mend the table, the repair costs no more than that. That's tried on about 3,000 tables, some with thousands of rows, in shuffled orders and with small limits too (tests/one_column.tests), and on one of 200,000 rows (test/large.stet).
- Sets of dependencies that share no column cost no more together than apart, and at equal cost leave no more unknowns. That's tried on 1,000 tables of up to eight such sets (tests/wide.tests).
- Locks and blanks don't triple the time of a table that has nothing wrong. That's timed on thirteen tables with up to eight things that each have an id and names (test/locks.stet).
- The cost is low on small tables. With one dependency it's the least possible. With several, finding the least is NP-hard, and **no bound is promised** beyond the two above. On about 2,400 small random tables with weights from 1 to 400, each repair is compared with the cheapest that leaves unconnected rows alone and hides no contradiction. One costs over twice as much, at 9 times (tests/cost.tests). In a run twenty times as long, 99.6% cost no more than that cheapest, and the worst cost 19 times as much. With weights further apart it can be worse still.

## Limits on cost and time
**A repair can still be much dearer than the cheapest,** and blank trusted cells where correcting cheap ones would do.
- **If the wrong column determines another,** its groups only change together four at a time, for the dearest rows (`Effort.joint_tries`), if they have up to 200 rows (`joint_group_size`) and until a row's tries run out (`appeal_tries_per_row`). Take 120 rows of `1 Ayr S`, 81 of `1 Ayr N` and 300 of `2 Ayr N`, under zip -> town, town -> county and zip -> county, where zips and towns weigh 100. That costs 120, but 20,100 once county -> state is declared too.
- **If several columns are wrong,** one that determines no other is still corrected wherever that lowers the total, but no bound is promised.
- **If a row has many wrong cells under dependencies that share columns,** it can run out of tries (`tries_per_row`). It then takes the better of what it has found and just correcting those cells, if that upsets nothing else.

Raising those limits in `Effort` can help.

**Finding conflicts can still be slow** where locks contradict each other, even if it takes three rows to show, or where a cycle of dependencies passes them on through a long run of rows.
- **Many rows can become suspects.** In those 100,000 rows, each of four things has an id and two names, which makes 800 sets of columns that lead to the others. If the rows' locks differ, twenty wrong locks among the ids and names take about 20 seconds.
- **The sets multiply** with each further thing. Where they outnumber the rows with locks, every two suspects are compared instead, so the time grows as their square: 3,000 rows under 60 tangled dependencies take about 6 seconds.
