# Notes

## Open questions
- **What if locked cells contradict each other?** Then no table can both keep them and obey the dependencies. `repair` fails and lists the conflicts. `repair_around_conflicts` lists them too, and repairs the rest.
- **What if the evidence is tied?** The earliest row's value wins, unless another is cheaper under the other dependencies. Either way the change is flagged as a tie. Making both sides unknown would avoid the guess, at twice the cost.
- **What does "connected to a violation" mean?** Two rows are linked if a dependency compares them: they have the same known values in its `from` columns, and both know its `to` column. A row is connected if a chain of links leads to a row that breaks a dependency. So one broad dependency, such as country -> currency, can connect every row. The narrower reading would protect each row that breaks nothing itself, at a higher cost.
- **What supports a value?** Only a declared dependency, read from left to right. A row that leaves its postal code's group gets an unknown code, even if its town appears with just one other code, unless something is declared to determine the code.
- **May an unknown hide a contradiction?** With zip -> town and town -> county, two rows with one zip and two counties obey both rules once a town is blanked, though no town could ever be filled in. The search tries to change the zip or the county instead, and that goes wrong in both directions. (`*9` is a weight, and `!` a lock.)
  - It may hide one anyway, as when the other change would then be needless. `1 Ayr N*9` and `1 Ayr S*9` lose just a town. That happens in 2 to 4% of repairs of small random tables, and in about 13% under this chain with uneven weights.
  - It may overwrite a trusted cell. `1*900 Ayr N*900`, `1 Ayr S*900` and `2 Ayr*900 S*900` have N changed to S for 900. Blanking the first town would cost 1, and blanking the second zip as well would hide nothing.

  If hiding is fine, the search can take the cheaper repair. If it never is, the rule that no change is needless has to go.

## Rules that must always hold
1. In my repaired table, no two rows with known values break a dependency that I declared.
2. A cell that I locked never changes.
3. If the locked cells of two rows can't both be right under my dependencies, I'm told which, and nothing else stops a valid table from being repaired.
4. No value is invented: a replacement comes from the same column of my table.
5. A row that isn't connected to any violation comes back as I gave it.
6. Every change is listed, with evidence that I can check against the repaired table.

## Other rules
- A cell that is unknown in the input stays unknown, even if a dependency could fill it.
- A cell only takes a value from a row that had it in the input, and that has the same key in the repaired table. A replacement doesn't support a second one, so that second cell becomes unknown.
- Making a cell unknown costs the same as replacing it. At equal cost, fewer unknowns win, and then fewer changes.
- A weight may be 0. Such a cell is free to change, but still only changes if it has to.
- A conflict through a chain names its key columns in the table's order, and lists every row that has the key and the `to` cell locked. It's left out if the conflicts before it, of either kind, already set all of its pairs of rows against each other.
- Where locked rows break a declared dependency, `repair_around_conflicts` takes no side. Every other row of that group gets an unknown cell or leaves the group. A conflict through a chain is only listed, and has no bearing on the repair.
- A row that breaks no dependency itself may still change, if it's connected to one that does and that is cheaper.
- A dependency with no `from` columns asks for one value in the whole column. One whose `to` is among its `from` columns always holds.
- A dependency that is declared twice has its violations and conflicts listed twice.
- Messages show values as they are, so one that holds a quote or a line break isn't escaped.
- The same input always gives the same repair.
