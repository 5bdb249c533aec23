# Notes

## Open questions
None.

## Rules that must always hold
A repair is a call of `repair` or `repair_around_conflicts`, and filling is a call of `fill_unknowns`.

- No repair or filling changes a cell that I locked, and neither does saving the result with `to_text`. `trust_row` and `trust_column` never unlock one.
- No call invents a value. Whatever a repair or filling writes in a cell comes from the same column of my table.
- No call counts a cell that `from_text` read as a mark as a value: it doesn't group rows, win a vote or fill a blank. So I get the same changes, fills and gaps whichever of my marks the blanks are spelled with.
- After a repair, no two rows with known values break a dependency that I declared, apart from the locked rows that `repair_around_conflicts` lists.
- If the locked cells of two rows can't both be right under my dependencies, a repair tells me which. Nothing else stops a valid table from being repaired.
- A repair gives back a row that isn't connected to any violation as I gave it, and `to_text` saves it so.
- A repair lists every change, with evidence that I can check against the repaired table. Saving with `to_text` adds no change that isn't listed.
- No change of a repair is needless: with that one old value back, the table would break a dependency.
- A repair does as well on sets of dependencies that share no column together as apart: at no more cost, and at equal cost with no more unknowns.
- If correcting just one column that determines no other would mend my table, a repair costs no more than that, however large the groups, and in any order of rows and dependencies.
- Filling never guesses. Every filled cell is listed, and follows by a declared dependency from cells that I gave or that an earlier round filled.
- Filling changes only unknown cells, and never makes two rows break a dependency that they didn't break before. That holds of the text that `to_text` saves too.
- Filling gives each cell the same value however my rows or my dependencies are ordered, and filling the result again fills nothing.

## Other rules
Of every call:
- A dependency with no `from` columns asks for one value in the whole column. One whose `to` is among its `from` columns always holds, though filling still lists the gaps in its columns.
- A dependency that is declared twice has its violations and conflicts listed twice.
- Messages show values as they are, so one that holds a quote or a line break isn't escaped.

Of a repair:
- The same input always gives the same repair.
- Two rows are linked if a dependency compares them: they have the same known values in its `from` columns, and both know its `to` column. A row is "connected to a violation" if a chain of links leads to a row that breaks a dependency. So one broad dependency, such as country -> currency, can connect every row.
- A connected row that breaks no dependency itself may still change, if that is cheaper.
- If the evidence is tied, the earliest row's value wins, unless another is cheaper under the other dependencies. Either way the change is flagged as a tie.
- Making a cell unknown costs the same as replacing it. At equal cost, fewer unknowns win, and then fewer changes.
- A weight may be 0. Such a cell is free to change, but still only changes if it has to.
- Only a declared dependency supports a value, read from left to right. A row that leaves its postal code's group gets an unknown code, even if its town appears with just one other code, unless something is declared to determine the code.
- The row that supplies a value has to have the same key in the repaired table. A replacement doesn't support a second one, so that second cell becomes unknown.
- Hiding a contradiction is to stay about as rare as README.md says, so it counts at the cost of mending it. Under zip -> town and town -> county, with `*9` for a weight, `1*9 Ayr N*9` and `1*9 Ayr S*9` have a county changed, and keep their towns. But `1 Ayr N*9` and `1 Ayr S*9` lose just a town, since any other change would then be needless.
- A conflict through a chain names its key columns in the table's order.
- Where locked rows break a declared dependency, `repair_around_conflicts` takes no side. Every other row of that group gets an unknown cell or leaves the group. A conflict through a chain is only listed, and has no bearing on the repair.

Of filling:
- It can't tell a repair's unknowns from the blanks that I gave, and fills either kind.
- Where a gap could name several values, dependencies or rows, the choice may change with the order of the input. A proposal that clashes alone names such a clash, and not one with another proposal.
