import ../../tests/helpers/samples { declare, sample }
import ../rules { rules_for }

// The keys for a table that has these rows ten times over.
fn keys_for(header: Str, rows: [Text], dependencies: Str) -> List<Keys>? {
  input = sample(header, List.filled_by(10 * rows.size, at => rows[at % rows.size]))
  rules = rules_for(input, declare(dependencies))
  keys_by_column(input, rules, List<Size>.filled_by(input.rows.size, row => row))
}

test "keys lead through columns that aren't locked, in whatever order the rules come" {
  dependencies = each("a > b, b c > d", "b c > d, a > b")
  expect keys_for("a b c d", ["1! 1 1! 1!"], dependencies) == [[], [], [], [[0, 2]]]
  expect keys_for("a b c d", ["1! 1 1 1!"], dependencies) == [[], [], [], []]
}

test "a chain passes a locked column only if some row lacks that lock" {
  expect keys_for("a b c", ["1! 1! 1!"], "a > b, b > c") == [[], [[0]], [[1]]]
  expect keys_for("a b c", ["1! 1! 1!", each("1! 1 1!", "1! ?! 1!")], "a > b, b > c")
    == [[], [[0]], [[1], [0]]]
}

test "a key that holds another is dropped" {
  expect keys_for("a b c d", ["1! 1! 1 1!"], "a b > d, a > c, c > d") == [[], [], [], [[0]]]
}

test "the search gives up when there are more keys than rows" {
  choices = List<Keys>.filled_by(3, at => [[2 * at], [2 * at + 1]])
  expect unions_of(choices, limit: 8)?.size == 8
  expect unions_of(choices, limit: 7) is none
}
