test "a witness is the first row that had the value in the input" {
  var ledger = Ledger.new(4)
  ledger.enroll(0, Entry { key: [7], value: 1, is_original: false })
  expect ledger.first([7]) == Backing { value: 1, witness: 0, support: 0 }

  ledger.enroll(1, Entry { key: [7], value: 1, is_original: true })
  ledger.enroll(2, Entry { key: [7], value: 1, is_original: true })
  expect ledger.against([7], 3) == Backing { value: 1, witness: 1, support: 2 }
  expect ledger.against([7], 1) is none and ledger.against([8], 3) is none

  ledger.enroll(3, Entry { key: [7], value: 3, is_original: true })
  expect ledger.against([7], 1) == Backing { value: 3, witness: 3, support: 1 }
}
