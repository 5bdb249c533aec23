// What a table's rows say under one rule: each key's first two values, with a witness and a count.
// A repair and filling each keep one for every rule, and differ in just three choices:
//
//                    A repair (board.stet)                     Filling (draft.stet)
//   `V`              Values are numbers.                       Values are text.
//   `counts`         A row that had the value in the input.    Every row.
//   `WitnessChoice`  `:first_enrolled`                         `:earliest_row`

// What one row says. A row that doesn't count still contradicts others, but is no support.
pub data Entry<V: Key + Copy + Owned> { key: List<V>, value: V, counts: Bool }

// The rows that have one key and one value.
pub data Backing<V: Key + Copy + Owned> {
  value: V,
  // One of the rows. If any of them counts, it's one of those.
  witness: Size,
  // How many of them count.
  support: Size = 0,
}

// Which of the rows that count is the witness. Rows may be enrolled in any order.
pub type WitnessChoice = first_enrolled | earliest_row

// A key's first two values. Two are enough to contradict any row, so no third is kept.
pub data Sides<V: Key + Copy + Owned> { first: Backing<V>, second: Backing<V>? = none }

pub type Ledger<V: Key + Copy + Owned> {
  pub readonly choice: WitnessChoice,
  // One for each row, which is none until the row is enrolled.
  pub readonly entries: ProofOnly<List<Entry<V>?>>,
  sides: Map<List<V>, Sides<V>> = Map(),
}
  claim every each in @entries {
    if each is some(entry) {
      @sides.get(entry.key) is some(sides)
        and (sides.first.value == entry.value or sides.second is not none)
    }
  }
  claim every key, sides in @sides { are_sides(@entries, @choice, key, sides) }

pub spec fn is_support<V: Key + Copy + Owned>(each: Entry<V>?, key: [V], value: V) -> Bool {
  each is some(entry) and entry.key == key and entry.value == value and entry.counts
}

pub spec fn is_backed<V: Key + Copy + Owned>(
  entries: [Entry<V>?],
  key: [V],
  backing: Backing<V>,
) -> Bool {
  backing.witness < entries.size
    and entries[backing.witness] is some(entry)
    and entry.key == key
    and entry.value == backing.value
    and (backing.support == 0 or entry.counts)
    and backing.support == entries.count(each => is_support(each, key, backing.value))
}

pub spec fn is_side<V: Key + Copy + Owned>(
  entries: [Entry<V>?],
  choice: WitnessChoice,
  key: [V],
  backing: Backing<V>,
) -> Bool {
  is_backed(entries, key, backing)
    and if choice is :earliest_row {
      every row in 0..backing.witness { not is_support(entries[row], key, backing.value) }
    }
}

pub spec fn are_sides<V: Key + Copy + Owned>(
  entries: [Entry<V>?],
  choice: WitnessChoice,
  key: [V],
  sides: Sides<V>,
) -> Bool {
  is_side(entries, choice, key, sides.first)
    and if sides.second is some(second) {
      second.value != sides.first.value and is_side(entries, choice, key, second)
    }
}

pub fn Ledger.new(height: Size, choice: WitnessChoice) -> Ledger<V> {
  claim result.choice == choice
  claim result.entries.size == height and every entry in result.entries { entry is none }

  Ledger { choice, entries: proof_only(range_list(0, height).map(_ => no_entry<V>())) }
}

spec fn no_entry<V: Key + Copy + Owned>() -> Entry<V>? { none }

pub fn Ledger.get(self, key: List<V>) -> read Sides<V>? {
  claim if result is some(sides) { are_sides(@entries, @choice, key, sides) }

  @sides.get(key)
}

// Returns the rows that have the first value that was enrolled with this key.
pub fn Ledger.first(self, key: List<V>) -> read Backing<V>? {
  claim if result is some(backing) { is_backed(@entries, key, backing) }

  @sides.get(key)?.first
}

// The key's first value is this one, and some row that counts has it.
pub spec fn Ledger.vouches_for(self, key: List<V>, value: V) -> Bool {
  @sides.get(key) is some(sides) and sides.first.value == value and sides.first.support > 0
}

pub spec fn Ledger.vouches_for_all_of(self, earlier: Ledger<V>) -> Bool {
  every key, sides in earlier.sides {
    sides.first.support == 0 or @vouches_for(key, sides.first.value)
  }
}

// Returns rows that have this key and another value, if there are any.
pub fn Ledger.against(self, key: List<V>, value: V) -> read Backing<V>? {
  claim match result {
    some(backing) => backing.value != value and is_backed(@entries, key, backing)
    none => every each in @entries {
      if each is some(entry) and entry.key == key { entry.value == value }
    }
  }

  sides = try @sides.get(key)
  if sides.first.value == value { sides.second } else { some(sides.first) }
}

pub fn Ledger.enroll(edit self, row: Size, key: List<V>, value: V, counts: Bool) {
  proved require row < @entries.size and @entries[row] is none
  claim @entries == (old @entries).with_item_at(row, Entry { key, value, counts })
  claim @vouches_for_all_of(old self)

  @entries = proof_only(@entries.with_item_at(row, Entry { key, value, counts }))
  edit sides = @sides.get_or_insert_by(key, () => Sides { first: Backing { value, witness: row } })
  if sides.first.value == value {
    if counts { sides.first.add_support(row, @choice) }
    return
  }

  if sides.second is none { sides.second = Backing { value, witness: row } }
  if counts and edit sides.second is some(second) and second.value == value {
    second.add_support(row, @choice)
  }
}

fn Backing.add_support(edit self, row: Size, choice: WitnessChoice) {
  if @support == 0 or (choice is :earliest_row and row < @witness) { @witness = row }
  @support += 1
}
