test "every number is read, with leading zeros and spaces at its ends or without" {
  for number in 1..=9999 {
    expect read_number("{number}") == number and read_number("  00{number} ") == number
  }
}

expect read_number("{"0".repeat(100_000)}12") == 12

// A number that's pasted from a message may bring a no-break space with it.
expect read_number("\u{a0}12\u{a0}") == 12

test "anything else is refused" {
  typed = each(
    "",
    " ",
    "0",
    "000",
    "10000",
    "-3",
    "+3",
    "2.5",
    "2.0",
    "1e2",
    "0x1f",
    "1 2",
    "1,000",
    "1_0",
    "h",
    "12h",
    "١٢",
    "18446744073709551617",
  )
  expect read_number(typed) is none
}
