import ./fixtures { at }

fn blank_sheet() -> Sheet { Sheet(Shape { rows: 2, columns: 5 }) }

test "a nut is refused on the rim and beside another, but not at its corner" {
  var sheet = blank_sheet()
  sheet.shade(at("C1"), :nut)
  expect sheet.shade(at(each("A2", "E2")), :nut) fails Refusal.on_rim
  expect sheet.shade(at(each("B1", "D1")), :nut) fails Refusal.beside_nut
  sheet.shade(at("B2"), :nut)
  expect sheet.nuts() == [[false, false, true, false, false], [false, true, false, false, false]]
  expect sheet.nut_count() == 2
}

test "a nut covers a penciled amount without losing it" {
  var sheet = blank_sheet()
  sheet.pencil(at("C1"), 7)
  sheet.shade(at("C1"), :nut)
  expect sheet.at(at("C1")).shown_drops() is none
  sheet.shade(at("C1"), :blank)
  expect sheet.at(at("C1")).shown_drops() == 7
  sheet.erase(at("C1"))
  expect sheet == blank_sheet()
}

test "crosses and amounts aren't counted as nuts" {
  var sheet = blank_sheet()
  sheet.shade(at("B1"), :pastry)
  sheet.pencil(at("D1"), 0)
  expect sheet.nut_count() == 0
}
