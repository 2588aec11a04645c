test "syrup sinks straight through pastry" {
  expect sink([3, 0, 5], [false, false, false]) == [3, 0, 5]
}

test "a nut sends half of its syrup to each side" {
  expect sink([1, 6, 2], [false, true, false]) == [4, 0, 5]
}

test "a column between two nuts takes from both" {
  expect sink([0, 4, 1, 10, 0], [false, true, false, true, false]) == [2, 0, 8, 0, 5]
}

test "a nut can't be on the rim, beside another, dry or under an odd amount" {
  expect is_lawful([2, 2, 2, 2], [false, true, false, false])
  expect not is_lawful([2, 2, 2, 2], [true, false, false, false])
  expect not is_lawful([2, 2, 2, 2], [false, false, false, true])
  expect not is_lawful([2, 2, 2, 2], [false, true, true, false])
  expect not is_lawful([2, 0, 2, 2], [false, true, false, false])
  expect not is_lawful([2, 3, 2, 2], [false, true, false, false])
}
