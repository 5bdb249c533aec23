// What a table's rows say under one rule, by key. Rows may be added in any order.

// The rows that have one key and one value.
pub data Backers { value: Text, earliest: Size, count: Size = 0 }

// A key's first two values. Two are enough to contradict any row, so no third is kept.
pub data Sides { first: Backers, second: Backers? = none }

pub type Tally { sides: Map<List<Text>, Sides> = Map() }

pub fn Tally.new() -> Tally { Tally {} }

pub fn Tally.get(self, key: List<Text>) -> read Sides? { @sides.get(key) }

// Returns a row that has this key and another value, if there is one.
pub fn Tally.against(self, key: List<Text>, value: Str) -> Size? {
  sides = try @sides.get(key)
  if sides.first.value == value { sides.second?.earliest } else { some(sides.first.earliest) }
}

// Counts a row, which mustn't have been counted before.
pub fn Tally.add(edit self, row: Size, take key: List<Text>, value: Str) {
  edit sides = @sides.get_or_insert_by(key, () => Sides { first: Backers { value, earliest: row } })
  if sides.first.value == value {
    sides.first.add(row)
    return
  }

  if sides.second is none { sides.second = Backers { value, earliest: row } }
  if edit sides.second is some(second) and second.value == value { second.add(row) }
}

fn Backers.add(edit self, row: Size) {
  @earliest = min(@earliest, row)
  @count += 1
}
