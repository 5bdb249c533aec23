// The repaired table. It starts with the freed cells unknown, and gives as many of them a value as
// it can.
//
// A plan only consults the verdicts, so it can't tell whether a row still backs a verdict, or
// whether two repaired rows meet in a new group. The board checks each value against the rows
// themselves. A cell only ever goes from unknown to known, so a row that backs a value goes on
// backing it.

import ./grid { Grid, Value, key_and_value, key_of }

pub data Place { row: Size, column: Size }

// The rows that have one key and one value under a rule.
pub data Backing {
  value: Value,
  // One of the rows. If any had the value in the input, it's one of those.
  witness: Size,
  // How many of them had the value in the input.
  support: Size = 0,
}

// A rule and a key, under which other rows contradict a cell's old value.
pub data Grounds { rule: Size, key: List<Value>, backing: Backing }

// Only locked rows can give a key a second value. Two are enough to contradict any row.
type Sides { first: Backing, second: Backing? = none }

pub type Board {
  grid: read Grid,
  values: List<Value?>,
  // For each rule, what the rows with each key say.
  sides: List<Map<List<Value>, Sides>>,
  // The rule that supplied each new value.
  suppliers: Map<Place, Size> = Map(),
}

// Without the freed cells, no two rows may disagree unless both are locked.
pub fn Board.new(grid: Grid, freed: [Place]) -> Board {
  var board = Board { grid, values: [], sides: List.filled(grid.rules.size, Map()) }
  for row in 0..grid.height { board.values.extend(grid.row(row)) }
  for place in freed { board.values[place.row * grid.width + place.column] = none }
  for rule in 0..grid.rules.size {
    for row in 0..grid.height { board.enroll(row, rule) }
  }

  // New values go in first, since an old one that is put back could block a planned correction.
  board.fill_all(freed)
  for place in freed.sorted_by(each => -board.cost(each)) {
    if board.get(place) is none { _ = board.try_put(place, board.old_value(place)) }
  }

  board.fill_all(freed)
  board
}

pub fn Board.get(self, place: Place) -> Value? { @row(place.row)[place.column] }

pub fn Board.old_value(self, place: Place) -> Value {
  @grid.row(place.row)[place.column] else panic("only a known cell is freed")
}

pub fn Board.cost(self, place: Place) -> Int {
  @grid.weight(place.row, place.column) else panic("a locked cell is never freed")
}

// Says why a changed cell can't have its old value.
pub fn Board.grounds_for(self, place: Place) -> Grounds {
  rule = @suppliers.get(place) else {
    return @obstacle(place, @old_value(place)) else panic("an old value that fits is put back")
  }

  key = key_of(@grid.rules[rule], @row(place.row)) else panic("a supplier's key is known")
  Grounds { rule, key, backing: @sides[rule][key].first }
}

fn Board.row(self, row: Size) -> [Value?] { @values[row * @grid.width..(row + 1) * @grid.width] }

// One new value can complete the key for another, so this goes on until nothing more fits.
fn Board.fill_all(edit self, freed: [Place]) {
  var waiting = freed.filter(place => @get(place) is none)
  loop {
    count = waiting.size
    waiting.retain(place => not @fill(place))
    if waiting.size == count { return }
  }
}

// Gives an unknown cell the value that a rule dictates, if a row had it in the input and it fits.
fn Board.fill(edit self, place: Place) -> Bool {
  for index, rule in @grid.rules {
    if rule.to != place.column { continue }
    key = key_of(rule, @row(place.row)) else continue
    backing = @sides[index].get(key)?.first else continue
    if backing.support > 0 and @try_put(place, backing.value) {
      @suppliers[place] = index
      return true
    }
  }

  false
}

// Gives an unknown cell a value, unless that would break a rule.
fn Board.try_put(edit self, place: Place, value: Value) -> Bool {
  if @obstacle(place, value) is not none { return false }

  @values[place.row * @grid.width + place.column] = value
  for index, rule in @grid.rules {
    if rule.reads(place.column) { @enroll(place.row, index) }
  }

  true
}

// Returns rows that would contradict this value in an unknown cell, if there are any.
fn Board.obstacle(self, place: Place, value: Value) -> Grounds? {
  var values = copy @row(place.row)
  values[place.column] = value
  for index, rule in @grid.rules {
    if not rule.reads(place.column) { continue }
    (key, own) = key_and_value(rule, values) else continue
    sides = @sides[index].get(key) else continue
    other = if sides.first.value == own { sides.second } else { some(sides.first) }
    if other is some(backing) { return Grounds { rule: index, key, backing } }
  }

  none
}

// Records what a row says under a rule, if it knows all the cells that the rule reads.
fn Board.enroll(edit self, row: Size, index: Size) {
  rule = @grid.rules[index]
  (key, value) = key_and_value(rule, @row(row)) else return
  fresh = Backing { value, witness: row }
  edit sides = @sides[index].get_or_insert(key, Sides { first: fresh })
  if sides.first.value != value and sides.second is none { sides.second = fresh }

  if @grid.row(row)[rule.to] != value { return }
  if sides.first.value == value {
    sides.first.add_support(row)
  } else if edit sides.second is some(second) and second.value == value {
    second.add_support(row)
  }
}

fn Backing.add_support(edit self, row: Size) {
  if @support == 0 { @witness = row }
  @support += 1
}
