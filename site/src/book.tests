import ./bakery { OrderNumber }

fn nibbles(numbers: [OrderNumber]) -> Set<Order> { Set.of(numbers.map(number => Order { number })) }

test "another helping stays in its portion, and goes round the end" {
  expect next_helping(Order { number: 9998 }, nibbles([9998, 9999, 1, 3])) == Order { number: 2 }
  expect next_helping(Order { portion: :slice }, nibbles([1, 2]))
    == Order { portion: :slice, number: 2 }
}

test "it finds the one puzzle that's left, and takes the next if there's none" {
  (last, left, served) = each((5, 4, 4), (5, 0, 6), (9999, 0, 1))
  var finished = Set<Order>()
  for number in 1..=9999 {
    if number != left { finished.add(Order { number }) }
  }

  expect next_helping(Order { number: last }, finished) == Order { number: served }
}
