test "setting a cell leaves the others alone" {
  var sheet = Sheet<Int>.new(2)
  sheet.push([1, 2])
  sheet.push([3, 4])
  sheet.set(1, 0, 9)
  expect sheet.row(0) == [1, 2] and sheet.row(1) == [9, 4]
}
