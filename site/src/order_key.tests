test "saved games keep the names that browsers have them under" {
  expect Portion.all.map(portion => key_of(Order { portion, number: 120 })).join(" ")
    == "nibble-120 slice-120 platter-120 feast-120"
}

test "a key is read back as its order" (order: Order) { expect order_of(key_of(order)) == order }

test "no other text is a key" {
  key = each("", "nibble", "pie-1", "nibble-0", "nibble-10000", "nibble-01", "nibble-+1")
  expect order_of(key) is none
}
