// What the rows of the repaired table say under one rule, by key.

import ./grid { Value }

// The rows that have one key and one value.
pub data Backing {
  value: Value,
  // One of the rows. If any had the value in the input, it's one of those.
  witness: Size,
  // How many of them had the value in the input.
  support: Size = 0,
}

// What one row says. It's original if the row had that value in the input.
pub data Entry { key: List<Value>, value: Value, is_original: Bool }

// Only locked rows can give a key a second value. Two are enough to contradict any row.
type Sides { first: Backing, second: Backing? = none }

pub type Ledger {
  // One for each row, which is none until the row is enrolled.
  pub readonly entries: ProofOnly<List<Entry?>>,
  sides: Map<List<Value>, Sides> = Map(),
}
  claim every each in @entries {
    if each is some(entry) {
      @sides.get(entry.key) is some(sides)
        and (sides.first.value == entry.value or sides.second is not none)
    }
  }
  claim every key, sides in @sides {
    is_backed(@entries, key, sides.first)
      and if sides.second is some(second) {
        second.value != sides.first.value and is_backed(@entries, key, second)
      }
  }

pub spec fn is_support(each: Entry?, key: [Value], value: Value) -> Bool {
  each is some(entry) and entry.key == key and entry.value == value and entry.is_original
}

pub spec fn is_backed(entries: [Entry?], key: [Value], backing: Backing) -> Bool {
  backing.witness < entries.size
    and entries[backing.witness] is some(entry)
    and entry.key == key
    and entry.value == backing.value
    and (backing.support == 0 or entry.is_original)
    and backing.support == entries.count(each => is_support(each, key, backing.value))
}

pub fn Ledger.new(height: Size) -> Ledger {
  claim result.entries.size == height and every entry in result.entries { entry is none }

  Ledger { entries: proof_only(range_list(0, height).map(_ => no_entry())) }
}

spec fn no_entry() -> Entry? { none }

// Returns the rows that have the first value that was enrolled with this key.
pub fn Ledger.first(self, key: List<Value>) -> Backing? {
  claim if result is some(backing) { is_backed(@entries, key, backing) }

  @sides.get(key)?.first
}

// The key's first value is this one, and some row had it in the input.
pub spec fn Ledger.vouches_for(self, key: List<Value>, value: Value) -> Bool {
  @sides.get(key) is some(sides) and sides.first.value == value and sides.first.support > 0
}

pub spec fn Ledger.vouches_for_all_of(self, earlier: Ledger) -> Bool {
  every key, sides in earlier.sides {
    sides.first.support == 0 or @vouches_for(key, sides.first.value)
  }
}

// Returns rows that have this key and another value, if there are any.
pub fn Ledger.against(self, key: List<Value>, value: Value) -> Backing? {
  claim match result {
    some(backing) => backing.value != value and is_backed(@entries, key, backing)
    none => every each in @entries {
      if each is some(entry) and entry.key == key { entry.value == value }
    }
  }

  sides = try @sides.get(key)
  if sides.first.value == value { sides.second } else { some(sides.first) }
}

pub fn Ledger.enroll(edit self, row: Size, entry: Entry) {
  proved require row < @entries.size and @entries[row] is none
  claim @entries == (old @entries).with_item_at(row, entry)
  claim @vouches_for_all_of(old self)

  @entries = proof_only(@entries.with_item_at(row, entry))
  fresh = Backing { value: entry.value, witness: row }
  edit sides = @sides.get_or_insert(entry.key, Sides { first: fresh })
  if sides.first.value != entry.value and sides.second is none { sides.second = fresh }

  if not entry.is_original { return }
  if sides.first.value == entry.value {
    sides.first.add_support(row)
  } else if edit sides.second is some(second) and second.value == entry.value {
    second.add_support(row)
  }
}

fn Backing.add_support(edit self, row: Size) {
  if @support == 0 { @witness = row }
  @support += 1
}
