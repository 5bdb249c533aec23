test "a witness is the first row that counts" {
  var ledger = Ledger<Size>.new(4, each(:first_enrolled, :earliest_row))
  ledger.enroll(0, [7], 1, counts: false)
  expect ledger.first([7]) == Backing { value: 1, witness: 0, support: 0 }

  ledger.enroll(1, [7], 1, counts: true)
  ledger.enroll(2, [7], 1, counts: true)
  expect ledger.against([7], 3) == Backing { value: 1, witness: 1, support: 2 }
  expect ledger.against([7], 1) is none and ledger.against([8], 3) is none

  ledger.enroll(3, [7], 3, counts: true)
  expect ledger.against([7], 1) == Backing { value: 3, witness: 3, support: 1 }
}

fn witness_among(rows: [Size], choice: WitnessChoice) -> Size? {
  var ledger = Ledger<Text>.new(3, choice)
  for row in rows { ledger.enroll(row, ["1"], "Ayr", counts: true) }
  ledger.first(["1"])?.witness
}

test "the choice of witness matters once rows are enrolled out of order" {
  expect witness_among([1, 0, 2], :first_enrolled) == 1
  expect witness_among([1, 0, 2], :earliest_row) == 0
}
