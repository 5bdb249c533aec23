// Examples of repairs. The other tests of the package's calls are in tests/.

import ./tests/helpers/samples { chain, contacts, declare, sample }

fn lines(found: Repair) -> List<Text> { found.changes.map(change => "{change}") }

fn repair_towns(rows: [Text]) -> Repair { repair(sample("zip town county", rows), declare(chain)) }

test "a postal code with three towns keeps the best supported one" {
  found = repair_towns(["1 Rye N", "1 Ayr N", "1 Ely N", "1 Ayr N"])
  expect found.repaired == sample("zip town county", List<Text>.filled(4, "1 Ayr N"))
  expect found.cost() == 2
  expect found.changes[0] == Change {
    row: 0,
    column: "town",
    before: "Rye",
    after: "Ayr",
    cost: 1,
    evidence: Evidence {
      dependency: Dependency { from: ["zip"], to: "town" },
      key: ["1"],
      value: "Ayr",
      witness: 1,
      support: 2,
    },
    is_tie: false,
  }
}

test "a correction that upsets another dependency is followed through" {
  expect lines(repair_towns(["1! Ayr N", "1! Ayr N", "1! Rye S"])) == [
    `row 2, town: "Rye" -> "Ayr", since zip "1" has town "Ayr" in row 0 and 1 other`,
    `row 2, county: "S" -> "N", since town "Ayr" has county "N" in row 0 and 1 other`,
  ]
}

test "a row is moved out of its group when that is cheaper" {
  expect lines(repair_towns(["1 Ayr N", "1 Ayr N", "1 Rye S"])) == [
    `row 2, zip: "1" -> unknown, since zip "1" has town "Ayr" in row 0 and 1 other, unlike this row`,
  ]
}

test "a row is moved into another group if a dependency says which" {
  input = sample("code name", ["A bolt", "A bolt", "B nut", "B nut", "A nut*2"])
  expect lines(repair(input, declare("code > name, name > code")))
    == [`row 4, code: "A" -> "B", since name "nut" has code "B" in row 2 and 1 other`]
}

test "a cell is left unknown if no value fits between locked cells" {
  input = sample("zip town county", ["1! Ayr! N!", "1! Rye S!"])
  expect lines(repair_around_conflicts(input, declare(chain)).0) == [
    `row 1, town: "Rye" -> unknown, since zip "1" has town "Ayr" in row 0, but no supported value fits this row`,
  ]
}

test "a tie is flagged" {
  expect lines(repair_towns(["1 Ayr N", "1 Rye N"]))
    == [`row 1, town: "Rye" -> "Ayr", since zip "1" has town "Ayr" in row 0 (a tie)`]
}

test "a tie is flagged after an appeal has ruled out a third value" {
  expect lines(repair_towns(["1 Ely E", "1 Ayr N", "1 Rye N"])).last()
    == `row 2, town: "Rye" -> "Ayr", since zip "1" has town "Ayr" in row 1 (a tie)`
}

test "a tie is flagged whichever dependency the evidence names" {
  input = sample("phone email name", ["p e Ann*2", "p*2 e Bob*2"])
  dependencies = declare(each(contacts, "email > name, phone > name"))
  expect repair(input, dependencies).changes.map(change => change.is_tie) == [true]
}

test "a tie is flagged if another cell of the key would have done as well" {
  input = sample("town street route", ["Ayr Elm a", "Ayr Elm a", "Ayr Elm b*5"])
  expect lines(repair(input, declare("town street > route"))) == [
    `row 2, town: "Ayr" -> unknown, since town "Ayr" with street "Elm" has route "a" in row 0 and 1 other, unlike this row (a tie)`,
  ]
}

test "a free cell only changes if it has to" {
  found = repair_towns(["1 Ayr N", "1 Ayr N", "1 Ayr*0 N", "1 Rye*0 N"])
  expect found.cost() == 0
  expect lines(found)
    == [`row 3, town: "Rye" -> "Ayr", since zip "1" has town "Ayr" in row 0 and 2 others`]
}

test "a dependency with no key gives the whole column one value" {
  found = repair(sample("code land", ["A UK", "B UK", "C Uk!", "D ?"]), declare("> land"))
  expect found.repaired == sample("code land", ["A Uk", "B Uk", "C Uk!", "D ?"])
  expect found.cost() == 2
  expect lines(found)[0] == `row 0, land: "UK" -> "Uk", since the table has land "Uk" in row 2`
}

test "messages escape nothing" {
  expect lines(repair_towns([`1 A"yr N`, `1 A"yr N`, "1 Rye N"]))
    == [`row 2, town: "Rye" -> "A"yr", since zip "1" has town "A"yr" in row 0 and 1 other`]
}

test "one locked row outweighs any number of others" {
  found = repair_towns(["1*9 Ayr*9 N", "1*9 Ayr*9 N", "1! Rye! N"])
  expect found.changes.map(change => change.after) == [some("Rye"), some("Rye")]
}

test "a weight for a column or a row leaves its locks, and one for a cell unlocks it" {
  dependencies = declare("zip > town")
  var input = sample("zip town", ["1 Ayr", "1 Ayrr", "1 Ayrr"])
  input.trust_row(0, :locked)
  input.trust_column("zip", :weight(5))
  input.trust_column("town", :weight(2))
  found = repair(input, dependencies)
  expect found.repaired == sample("zip town", ["1! Ayr!", "1*5 Ayr*2", "1*5 Ayr*2"])
  expect found.cost() == 4

  input.trust_row(0, :weight(3))
  expect repair(input, dependencies) == found

  input.rows[0][1].trust = :weight(1)
  unlocked = repair(input, dependencies)
  expect unlocked.repaired == sample("zip town", ["1! Ayrr", "1*5 Ayrr*2", "1*5 Ayrr*2"])
  expect unlocked.cost() == 1
}

test "locked values can differ if a row can leave the group" {
  expect repair_towns(["1! Ayr! N", "1 Rye! N"]).changes.map(change => change.kind())
    == [:moved_out]
}

test "declaring what a chain implies keeps an unknown from hiding its contradiction" {
  input = sample("zip town county", ["1 Ayr N*9", "1 Ayr S*9"])
  implied = declare("zip > county")
  expect find_violations(repair(input, declare(chain)).repaired, implied).size == 1
  expect find_violations(repair(input, declare(chain) + implied[..]).repaired, implied) == []
}

test "cells that were unknown stay unknown" {
  expect repair_towns(["1 Ayr N", "1 ? N", "? Ayr ?"]).changes == []
}

test "empty tables and empty rules need no repair" {
  expect repair_towns([]).changes == []
  expect repair(sample("", ["", ""]), []).changes == []
  expect repair(sample("a", ["x", "y"]), declare("a > a")).changes == []
}

test "the largest weights add up without overflow" {
  heavy = "*{u32.max_value()}"
  rows = ["Ayr", "Ayr", "Ayr", "Rye", "Rye"].map(town => "1{heavy} {town}{heavy} N")
  expect repair_towns(rows).cost() == 2 * Int(u32.max_value())
}

test "a bad table or dependency is refused" {
  expect repair(sample("zip town", ["1"]), []) fails InvalidInput.wrong_width(0, 1, 2)
  expect repair(sample("zip town", []), declare(chain)) fails InvalidInput.no_such_column("county")
}
