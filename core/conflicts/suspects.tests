import ../../tests/helpers/samples { chain, contacts, declare, sample }
import ../rules { rules_for }

fn suspects_in(header: Str, rows: [Text], dependencies: Str) -> List<List<Size>> {
  input = sample(header, rows)
  rules = rules_for(input, declare(dependencies))
  suspects_by_column(input, rules, List<Size>.filled_by(rows.size, row => row))
}

test "a row is a suspect only in the column where a chain gives it two locks" {
  rows: List<Text> = ["1! Ayr N!", "2! Ayr N!", "1! ?! S!", "3! Rye! S!"]
  expect suspects_in("zip town county", rows, each(chain, "town > county, zip > town"))
    == [[], [], [0, 2]]
}

test "rows whose contradiction takes three to show are suspects" {
  rows: List<Text> = ["p! a Ann N!", "p! e! Ann N", "q e! Ann S!"]
  expect suspects_in("phone email name county", rows, "{contacts}, name > county")[3] == [0, 1, 2]
}

test "a rule comes after those that determine its key" {
  rules = rules_for(sample("a b c d", []), declare("c > d, b > c, a > b"))
  expect in_chain_order(4, rules) == rules.reversed()
}

test "every row is a suspect if a cycle passes labels on for too long" {
  // Each row's unlocked cell gets its label from the row before. No two rows are in conflict.
  others: List<Text> = ["z! z! z! z!", "A! B! 0! 0!"]
  relay = List<Text>.filled_by(40, at => {
    "{if at % 2 == 0 { "A! B" } else { "A B!" }} {(at + 1) / 2}! {at / 2 + 1}!"
  })

  cycle = "a p > b, b q > a"
  expect suspects_in("a b p q", others + relay[..4], cycle) == [[], [], [], []]
  expect suspects_in("a b p q", others + relay[..], cycle)[0].size == 42
}
