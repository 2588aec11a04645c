import ./bakery { Order, bake }
import ./fixtures { at, nibble }

// The first nibble's samples are C3 and D2.
fn suits_first_nibble(sheet: Sheet) -> Bool {
  SavedGame { sheet, was_solved: false }.suits(bake(Order {}).clues)
}

test "a sheet has to be its puzzle's size" {
  shape = Shape { rows: each(0, 2, 3, 4), columns: each(0, 5, 6, 7) }
  expect suits_first_nibble(Sheet(shape)) == (shape == nibble)
}

test "a nut, a cross or an amount may be anywhere but on a sample" {
  name = each("C2", "C3", "D2")
  var sheet = Sheet(nibble)
  match each(0..3) {
    0 => sheet.shade(at(name), :nut)
    1 => sheet.shade(at(name), :pastry)
    else => sheet.pencil(at(name), 4)
  }

  expect suits_first_nibble(sheet) == (name == "C2")
}
