// What a table's rows say under one rule, by key. Rows may be added in any order.

// The rows that have one key and one value.
pub data Backers { value: Text, earliest: Size, count: Size = 0 }

// A key's first two values. Two are enough to contradict any row, so no third is kept.
pub data Sides { first: Backers, second: Backers? = none }

// What one row says.
pub data Entry { key: List<Text>, value: Text }

pub type Tally {
  // One for each row, which is none until the row is counted.
  pub readonly entries: ProofOnly<List<Entry?>>,
  sides: Map<List<Text>, Sides> = Map(),
}
  claim every each in @entries {
    if each is some(entry) {
      @sides.get(entry.key) is some(sides)
        and (sides.first.value == entry.value or sides.second is not none)
    }
  }
  claim every key, sides in @sides { are_sides(@entries, key, sides) }

pub spec fn is_entry(each: Entry?, key: [Text], value: Text) -> Bool {
  each is some(entry) and entry.key == key and entry.value == value
}

pub spec fn are_backers(entries: [Entry?], key: [Text], backers: Backers) -> Bool {
  backers.earliest < entries.size
    and is_entry(entries[backers.earliest], key, backers.value)
    and (every row in 0..backers.earliest { not is_entry(entries[row], key, backers.value) })
    and backers.count == entries.count(each => is_entry(each, key, backers.value))
}

pub spec fn are_sides(entries: [Entry?], key: [Text], sides: Sides) -> Bool {
  are_backers(entries, key, sides.first)
    and if sides.second is some(second) {
      second.value != sides.first.value and are_backers(entries, key, second)
    }
}

pub fn Tally.new(height: Size) -> Tally {
  claim result.entries.size == height and every entry in result.entries { entry is none }

  Tally { entries: proof_only(range_list(0, height).map(_ => no_entry())) }
}

spec fn no_entry() -> Entry? { none }

pub fn Tally.get(self, key: List<Text>) -> read Sides? {
  claim if result is some(sides) { are_sides(@entries, key, sides) }

  @sides.get(key)
}

// Returns a row that has this key and another value, if there is one.
pub fn Tally.against(self, key: List<Text>, value: Str) -> Size? {
  claim if result is none {
    every each in @entries {
      if each is some(entry) and entry.key == key { entry.value == value }
    }
  }

  sides = try @sides.get(key)
  if sides.first.value == value { sides.second?.earliest } else { some(sides.first.earliest) }
}

pub fn Tally.add(edit self, row: Size, take key: List<Text>, value: Str) {
  proved require row < @entries.size and @entries[row] is none
  claim @entries == (old @entries).with_item_at(row, Entry { key: old key, value })

  @entries = proof_only(@entries.with_item_at(row, Entry { key, value }))
  edit sides = @sides.get_or_insert_by(key, () => Sides { first: Backers { value, earliest: row } })
  if sides.first.value == value {
    sides.first.add(row)
    return
  }

  if sides.second is none { sides.second = Backers { value, earliest: row } }
  if edit sides.second is some(second) and second.value == value { second.add(row) }
}

fn Backers.add(edit self, row: Size) {
  @earliest = min(@earliest, row)
  @count += 1
}
