import ../../tests/helpers/samples { chain, declare, sample }
import ../rules { rules_for }

fn draft_of(rows: [Text]) -> Draft {
  input = sample("zip town county", rows)
  Draft.new(input, rules_for(input, declare(chain)))
}

fn Draft.offer_lines(self, row: Size, column: Size) -> List<Text> {
  @offers(row, column).map(each => "{each}")
}

test "a cell is offered the first two values of its key" {
  draft = draft_of(["1 ? N", "1 Ayr N", "1 Rye N", "1 Ely N", "1 Rye N", "2 ? ?"])
  expect draft.offer_lines(0, 1)
    == [`zip "1" has town "Ayr" in row 1`, `zip "1" has town "Rye" in row 2 and 1 other`]
  expect draft.offers(5, 1) == [] and draft.offers(5, 2) == []
}

test "a written cell counts as a value and as a key, and its row may become the earliest" {
  var draft = draft_of(["1 ? N", "1 Ayr N", "1 ? ?", "2 Ayr ?"])
  draft.write(0, 1, "Ayr")
  expect draft.offer_lines(2, 1) == [`zip "1" has town "Ayr" in row 0 and 1 other`]
  expect draft.offer_lines(3, 2) == [`town "Ayr" has county "N" in row 0 and 1 other`]
}

test "a value clashes on either side of a dependency that names its column" {
  draft = draft_of(["1 Ayr N", "1 ? S", "1 Ayr ?", "1 Rye ?"])
  expect draft.clash(1, 1, "Ayr") == (declare("zip > town")[0], 3)
  expect draft.clash(2, 2, "S") == (declare("town > county")[0], 0)
  expect draft.clash(2, 2, "N") is none
  expect draft_of(["1 Ayr N", "1 ? S"]).clash(1, 1, "Ayr") == (declare("town > county")[0], 0)
}
