import ./bakery { bake }
import ./cell { Shape }
import ./fixtures { at }

const nibble = Shape { rows: 3, columns: 6 }

// The first nibble's samples are C3 and D2.
fn suits_first_nibble(sheet: Sheet) -> Bool {
  SavedGame { sheet, was_solved: false }.suits(bake(Order {}).clues)
}

test "a sheet has to be its puzzle's size" {
  shape = Shape { rows: each(0, 2, 3, 4), columns: each(0, 5, 6, 7) }
  expect suits_first_nibble(Sheet(shape)) == (shape == nibble)
}

test "a nut, a cross or an amount may be anywhere but on a sample" {
  name = each("C2", "C3", "D2")
  var sheet = Sheet(nibble)
  match each(0..3) {
    0 => sheet.shade(at(name), :nut)
    1 => sheet.shade(at(name), :pastry)
    else => sheet.pencil(at(name), 4)
  }

  expect suits_first_nibble(sheet) == (name == "C2")
}

test "saved games keep the names that browsers have them under" {
  expect Portion.all.map(portion => key_of(Order { portion, number: 120 })).join(" ")
    == "nibble-120 slice-120 platter-120 feast-120"
}

test "a key is read back as its order" (order: Order) { expect order_of(key_of(order)) == order }

test "no other text is a key" {
  key = each("", "nibble", "pie-1", "nibble-0", "nibble-10000", "nibble-01", "nibble-+1")
  expect order_of(key) is none
}
