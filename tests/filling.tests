// Examples of filling. filling_model.tests tries it on random tables.

import rowmend { Evidence, Fill, Filling, Gap, InvalidInput }
import ./helpers/samples { brief_changes, chain, contacts, declare, sample }

fn fill_towns(rows: [Text], enough_rows: Size = 1) -> Filling {
  rowmend.fill_unknowns(sample("zip town county", rows), declare(chain), enough_rows)
}

fn fill_contacts(rows: [Text], enough_rows: Size = 1) -> Filling {
  rowmend.fill_unknowns(sample("phone email name", rows), declare(contacts), enough_rows)
}

fn fill_lines(found: Filling) -> List<Text> { found.fills.map(fill => "{fill.round}: {fill}") }

fn gap_lines(found: Filling) -> List<Text> { found.gaps.map(gap => "{gap}") }

test "what one round fills counts as known in the next" {
  found = fill_towns(["1 Ayr ?", "2 Ayr N", "1 ?*9 ?", "1 Ayr N"])
  expect found.filled == sample("zip town county", ["1 Ayr N", "2 Ayr N", "1 Ayr*9 N", "1 Ayr N"])
  expect fill_lines(found) == [
    `1: row 0, county: unknown -> "N", since town "Ayr" has county "N" in row 1 and 1 other`,
    `1: row 2, town: unknown -> "Ayr", since zip "1" has town "Ayr" in row 0 and 1 other`,
    `2: row 2, county: unknown -> "N", since town "Ayr" has county "N" in row 0 and 2 others`,
  ]

  expect found.fills[2] == Fill {
    round: 2,
    row: 2,
    column: "county",
    value: "N",
    evidence: Evidence {
      dependency: declare(chain)[1],
      key: ["Ayr"],
      value: "N",
      witness: 0,
      support: 3,
    },
  }

  expect found.gaps == []
}

test "a cell isn't filled if it's locked, or if nothing offers a value" {
  rows: List<Text> = ["1 Ayr N", "1 ?! N", "? Ayr N", "2 ? E", "2 ? ?"]
  input = each(
    sample("zip town county", rows),
    sample("zip town county note", rows.map(row => "{row} ?")),
  )

  found = rowmend.fill_unknowns(input, declare(chain))
  expect found.filled == input and found.fills == []
  expect gap_lines(found) == [
    "row 1, town: still unknown, since it's locked",
    "row 2, zip: still unknown, since nothing offers a value",
    "row 3, town: still unknown, since nothing offers a value",
    "row 4, town: still unknown, since nothing offers a value",
    "row 4, county: still unknown, since nothing offers a value",
  ]
}

test "conflicting locks don't stop filling" {
  found = fill_towns(["1! Ayr! N", "1! Rye! ?", "1 ? N", "2 Ayr ?"])
  expect fill_lines(found)
    == [`1: row 3, county: unknown -> "N", since town "Ayr" has county "N" in row 0`]
  expect gap_lines(found) == [
    "row 1, county: still unknown, since nothing offers a value",
    `row 2, town: still unknown, since it's disputed: zip "1" has town "Ayr" in row 0, but zip "1" has town "Rye" in row 1`,
  ]
}

test "filling refuses a bad table or dependency" {
  expect rowmend.fill_unknowns(
    sample("zip town", []),
    declare(chain),
  ) fails InvalidInput.no_such_column("county")
  expect rowmend.fill_unknowns(sample("zip town", ["1"]), []) fails InvalidInput.wrong_width(
    0,
    1,
    2,
  )
  expect rowmend.fill_unknowns(sample("zip zip", []), []) fails InvalidInput.duplicate_column("zip")
}

test "a proposal that clashes alone is dropped, and doesn't stop another" {
  found = fill_towns(["1 Ayr N", "1 ? S", "1 ? N"])
  expect fill_lines(found)
    == [`1: row 2, town: unknown -> "Ayr", since zip "1" has town "Ayr" in row 0`]
  expect found.gaps
    == [Gap { row: 1, column: "town", reason: :would_clash("Ayr", declare(chain)[1], 0) }]
}

test "proposals that clash together are all dropped" {
  found = fill_towns(["1 Ayr ?", "1 ? N", "1 ? S"])
  expect found.fills == []
  expect gap_lines(found) == [
    "row 0, county: still unknown, since nothing offers a value",
    `row 1, town: still unknown, since "Ayr" would clash with row 2 under town -> county`,
    `row 2, town: still unknown, since "Ayr" would clash with row 1 under town -> county`,
  ]
}

test "a dropped proposal is made again in later rounds, and stops others there" {
  input = sample("shop zip town county", ["s 1 Ayr ?", "? 1 ? N", "? 1 ? S", "s ? ? N"])
  found = rowmend.fill_unknowns(input, declare("shop > zip, {chain}"))
  expect found.fills.map(fill => (fill.row, fill.column)) == [(3, "zip")]
  expect gap_lines(found).last()
    == `row 3, town: still unknown, since "Ayr" would clash with row 2 under town -> county`
}

test "a cell that too few rows offered is filled once a fill makes them enough" {
  found =
    fill_contacts(["p1 e1 ?", "p1 e2 Ann", "p1 e3 ?", "p2 e3 Ann", "p3 e3 Ann"], enough_rows: 2)
  expect found.fills.map(fill => (fill.round, fill.row)) == [(1, 2), (2, 0)]
}

test "proposals that agree are all filled" {
  expect fill_lines(fill_towns(["1 Ayr ?", "1 ? N", "1 ? N"])) == [
    `1: row 1, town: unknown -> "Ayr", since zip "1" has town "Ayr" in row 0`,
    `1: row 2, town: unknown -> "Ayr", since zip "1" has town "Ayr" in row 0`,
    `2: row 0, county: unknown -> "N", since town "Ayr" has county "N" in row 1 and 1 other`,
  ]
}

test "a cell that a repair made unknown may be filled from one that it corrected" {
  rows: List<Text> = ["p1*2 e1*20 Ann*2", "p1*20 e2*20 Bob", "p2*20 e2*20 Cy*20"]
  mended = rowmend.repair(sample("phone email name", rows), declare(contacts))
  expect brief_changes(mended) == ["0 name ?", "1 name Cy"]
  expect mended.changes.map(change => change.before) == ["Ann", "Bob"]
  expect fill_lines(rowmend.fill_unknowns(mended.repaired, declare(contacts)))
    == [`1: row 0, name: unknown -> "Cy", since phone "p1" has name "Cy" in row 1`]
}

test "weights don't settle a dispute" {
  found = fill_contacts(["p1 e1 Ann", "p1 e2 ?", "p2 e2 Cy*9"])
  expect found.fills == []
  expect gap_lines(found) == [
    `row 1, name: still unknown, since it's disputed: phone "p1" has name "Ann" in row 0, but email "e2" has name "Cy" in row 2`,
  ]
}

test "a value needs enough rows" {
  found = fill_towns(["1 Ayr N", "1 ? N", "2 Ayr N", "2 Ayr N", "2 ? ?"], enough_rows: 2)
  expect fill_lines(found) == [
    `1: row 4, town: unknown -> "Ayr", since zip "2" has town "Ayr" in row 2 and 1 other`,
    `2: row 4, county: unknown -> "N", since town "Ayr" has county "N" in row 0 and 2 others`,
  ]

  expect gap_lines(found) == [`row 1, town: still unknown, since too few rows offer "Ayr": 1`]
}

test "cells that a repair corrected count towards enough rows" {
  input = sample("zip town county", ["1*9 Ayrr*9 N", "1 Ayr N", "1 Ayr N", "1 ? N"])
  mended = rowmend.repair(input, declare(chain))
  expect mended.cost() == 2
  expect mended.repaired
    == sample("zip town county", ["1*9 Ayrr*9 N", "1 Ayrr N", "1 Ayrr N", "1 ? N"])
  expect fill_lines(rowmend.fill_unknowns(mended.repaired, declare(chain), enough_rows: 3))
    == [`1: row 3, town: unknown -> "Ayrr", since zip "1" has town "Ayrr" in row 0 and 2 others`]

  strict = rowmend.fill_unknowns(mended.repaired, declare(chain), enough_rows: 4)
  expect strict.fills == []
  expect gap_lines(strict) == [`row 3, town: still unknown, since too few rows offer "Ayrr": 3`]
}

test "the rows of different dependencies don't add up to enough" {
  found = fill_contacts(["p1 e1 Ann", "p1 e2 ?", "p2 e2 Ann"], enough_rows: 2)
  expect found.fills == []
  expect found.gaps == [Gap { row: 1, column: "name", reason: :too_few("Ann", 1) }]
}

test "the evidence is the first dependency that has enough rows, and 0 acts as 1" {
  rows: List<Text> = ["p1 e1 Ann", "p1 e2 ?", "p2 e2 Ann", "p3 e2 Ann", "p4 e4 ?"]
  expect fill_contacts(rows).fills.map(fill => fill.evidence.key) == [["p1"]]
  expect fill_contacts(rows, enough_rows: 2).fills.map(fill => fill.evidence.key) == [["e2"]]
  expect fill_contacts(rows, enough_rows: 0) == fill_contacts(rows)
}

test "a key may have several columns, or none" {
  input = sample("town street route land", ["Ayr Elm a UK", "Ayr Elm ? ?", "Ayr ? ? UK"])
  found = rowmend.fill_unknowns(input, declare("town street > route, > land"))
  expect fill_lines(found) == [
    `1: row 1, route: unknown -> "a", since town "Ayr" with street "Elm" has route "a" in row 0`,
    `1: row 1, land: unknown -> "UK", since the table has land "UK" in row 0 and 1 other`,
  ]

  expect found.gaps.map(gap => (gap.row, gap.column, gap.reason))
    == [(2, "street", :no_offer), (2, "route", :no_offer)]
}

test "empty tables and empty rules have nothing to fill" {
  expect fill_towns([]).fills == []
  expect rowmend.fill_unknowns(sample("", ["", ""]), []).fills == []
  expect rowmend.fill_unknowns(sample("a", ["x", "?"]), declare("a > a")).fills == []
}
