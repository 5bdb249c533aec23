// Compares filling with a slow version of its rules, which starts afresh in every round and looks
// at every pair of rows.

import random
import rowmend { Cell, Dependency, Evidence, Fill, Gap, Table, Trust }
import ./helpers/cases { Case }
import ./helpers/model { Clash, cell_at, clashes, column_of }

// What one dependency offers a cell: an entry for each value.
fn offers_by(dependency: Dependency, input: Table, row: Size) -> List<Evidence> {
  key = dependency.from.filter_map(name => cell_at(input, row, name).value)
  if key.size < dependency.from.size { return [] }

  var rows_by_value = Map<Text, List<Size>>()
  for other in 0..input.rows.size {
    value = cell_at(input, other, dependency.to).value else continue
    if dependency.from.all(
      name => cell_at(input, other, name).value == cell_at(input, row, name).value
    ) {
      rows_by_value.get_or_insert(value, []).push(other)
    }
  }

  rows_by_value.map((value, rows) => Evidence {
    dependency,
    key,
    value,
    witness: rows[0],
    support: rows.size,
  })
}

fn offers_to(case: Case, row: Size, name: Str) -> List<Evidence> {
  case.dependencies
    .filter(each => each.to == name)
    .flat_map(each => offers_by(each, case.input, row))
}

fn names(dependency: Dependency, name: Str) -> Bool {
  dependency.to == name or dependency.from.any(each => each == name)
}

fn unknown_cells(input: Table) -> List<(Size, Text)> {
  var found = List<(Size, Text)>()
  for row in 0..input.rows.size {
    for name in input.columns {
      if cell_at(input, row, name).value is none { found.push((row, name)) }
    }
  }

  found
}

fn proposals_in(case: Case, enough: Size, round: Size) -> List<Fill> {
  unknown_cells(case.input).filter_map(((row, column)) => {
    offers = offers_to(case, row, column)
    if cell_at(case.input, row, column).trust is :locked { return none }
    if Set.of(offers.map(offer => offer.value)).size != 1 { return none }
    evidence = try offers.first_where(offer => offer.support >= max(enough, 1))
    some(Fill { round, row, column, value: evidence.value, evidence })
  })
}

fn written(input: Table, fills: [Fill]) -> Table {
  var output = copy input
  for fill in fills {
    output.rows[fill.row][column_of(input, fill.column)].value = fill.value
  }

  output
}

// What a proposal's row breaks, among the dependencies that name its column, once these are
// written.
fn clashes_of(case: Case, proposal: Fill, tried: [Fill]) -> List<Clash> {
  naming = case.dependencies.filter(each => names(each, proposal.column))
  clashes(written(case.input, tried), naming).keys().filter(clash => clash.a == proposal.row)
}

fn left_alone(case: Case, proposals: [Fill]) -> List<Fill> {
  proposals.filter(each => clashes_of(case, each, [each]).is_empty())
}

fn slow_fills(case: Case, enough: Size) -> List<Fill> {
  var fills = List<Fill>(), round: Size = 1
  loop {
    now = Case { ..case, input: written(case.input, fills) }
    left = left_alone(now, proposals_in(now, enough, round))
    filled = left.filter(each => clashes_of(now, each, left).is_empty())
    if filled.is_empty() { return fills }
    fills.append(filled)
    round += 1
  }
}

// Checks a gap against the table of the last round, and names its kind.
fn check_gap(last: Case, enough: Size, gap: Gap) -> Text {
  offers = offers_to(last, gap.row, gap.column)
  if cell_at(last.input, gap.row, gap.column).trust is :locked {
    expect gap.reason == :locked
    return "locked"
  }

  if offers.is_empty() {
    expect gap.reason == :no_offer
    return "no offer"
  }

  if offers.any(offer => offer.value != offers[0].value) {
    expect gap.reason is :disputed(one, other)
      and offers.has(one)
      and offers.has(other)
      and one.value != other.value
    return "disputed"
  }

  most = offers.map(offer => offer.support).sorted()[offers.size - 1]
  if most < enough {
    expect gap.reason == :too_few(offers[0].value, most)
    return "too few"
  }

  proposals = proposals_in(last, enough, round: 0)
  [own] = proposals.filter(each => each.row == gap.row and each.column == gap.column) else {
    panic("the cell has a proposal")
  }

  alone = clashes_of(last, own, [own])
  real = if alone.is_empty() { clashes_of(last, own, left_alone(last, proposals)) } else { alone }
  expect gap.reason is :would_clash(value, dependency, other_row)
    and value == own.value
    and real.has(Clash { dependency, a: gap.row, b: other_row })
  if alone.is_empty() { "clash together" } else { "clash alone" }
}

// Returns the kinds of fill and gap that came up.
fn check_filling(case: Case, enough: Size) -> List<Text> {
  Case { input, dependencies } = case
  found = rowmend.fill_unknowns(input, dependencies, enough)
  expect found.fills == slow_fills(case, enough)
  expect found.filled == written(input, found.fills)
  expect clashes(found.filled, dependencies) == clashes(input, dependencies)
  expect found.gaps.map(gap => (gap.row, gap.column)) == unknown_cells(found.filled)
    .filter(((_, name)) => dependencies.any(each => names(each, name)))

  last = Case { input: found.filled, dependencies }
  found.fills.map(fill => "round {min(fill.round, 3)}")
    + found.gaps.map(gap => check_gap(last, enough, gap))
}

fn check_order_and_repeat(case: Case, enough: Size, seed: u64) {
  Case { input, dependencies } = case
  filled = rowmend.fill_unknowns(input, dependencies, enough).filled
  expect rowmend.fill_unknowns(filled, dependencies, enough).fills == []

  var rng = random.new(seed), order = List.filled_by(input.rows.size, row => row)
  var reordered = copy dependencies
  rng.shuffle(edit order)
  rng.shuffle(edit reordered)
  shuffled = Table { columns: input.columns, rows: order.map(row => input.rows[row]) }
  expect rowmend.fill_unknowns(shuffled, reordered, enough).filled.rows
    == order.map(row => filled.rows[row])
}

// Makes rows that mostly agree and have many blanks. A chain through the columns, beside the random
// dependencies, lets one fill lead to another.
fn blank_case(seed: u64) -> Case {
  Case { input, dependencies } = model.random_case(seed, max_rows: 16, max_columns: 6)
  columns = input.columns
  var rng = random.new(~seed)
  blanks_in_ten = 3 + rng.below(4)
  strays_in_ten = rng.below(4)
  variety = 2 + rng.below(3)
  rows = input.rows.map(_ => {
    usual = rng.below(variety)
    columns.map(_ => {
      number = if rng.below(10) < strays_in_ten { rng.below(variety) } else { usual }
      Cell {
        value: if rng.below(10) < blanks_in_ten { none } else { some("{number}") },
        trust: if rng.below(15) == 0 { Trust.locked } else { Trust.weight(u32(rng.below(9))) },
      }
    })
  })

  chain =
    List.filled_by(columns.size - 1, at => Dependency { from: [columns[at]], to: columns[at + 1] })
  Case { input: Table { columns, rows }, dependencies: dependencies + chain }
}

test "filling follows its rules for any table, and any number of rows as enough" (
  seed: u64,
  enough: Size,
) {
  _ = check_filling(model.random_case(seed, max_rows: 12, max_columns: 6), enough)
  _ = check_filling(blank_case(seed), enough)
}

test "filling follows its rules for thousands of tables, with every kind of gap" {
  set_time_limit(120s)
  var kinds = Map<Text, Int>()
  for seed in 0..2_000 {
    for kind in check_filling(blank_case(u64(seed)), [0, 1, 1, 2, 3][seed % 5]) {
      kinds.increment(kind)
    }
  }

  expect kinds.size == 9 and kinds.all((_, count) => count >= 50)
}

test "the order of rows and dependencies doesn't matter, and filling again fills nothing" {
  set_time_limit(120s)
  for seed in 0..6_000 {
    check_order_and_repeat(blank_case(u64(seed)), 1 + seed % 2, u64(seed))
  }
}
