import test_tabs
import ./copying { saved_copy }
import ./fixtures { saved_text }
import ./playing { click_cells, open_game, press_h }

with test_tabs

test "a copy has every game, even one that can't be read" {
  tab = open_game()
  press_h(tab, 1)
  click_cells(tab, "D1")
  tab.store_file("games/nibble-2", saved_text("B1 C2 E3", was_solved: true).bytes)
  tab.store_file("games/feast-3", "crumbs".bytes)
  games = parcel.unpack(saved_copy(tab)) else panic("it's a copy")
  found = games.map((order, it) => "{order.name()} {it.sheet.nut_count()} {it.hints else -1}")
  expect found.sorted() == ["Feast no. 3 0 -1", "Nibble no. 1 1 1", "Nibble no. 2 3 -1"]
  expect tab.downloads().size == 1
}
