import test_tabs
import ./cell { Shape }
import ./fixtures { saved_text }
import ./playing { click_cells, headline, open_game, start_over }
import ./sheet { Sheet }

with test_tabs

test "a puzzle that's finished twice counts once" {
  tab = open_game()
  for _ in 0..2 {
    click_cells(tab, "D1 C2 D3")
    start_over(tab)
    expect tab.is_visible("1 finished in all")
  }
}

test "a saved sheet that doesn't suit its puzzle is set aside" {
  tab = open_game()
  too_small = SavedGame { sheet: Sheet(Shape { rows: 1, columns: 3 }), was_solved: false }
  tab.store_file("games/nibble-1", each(json.encode(too_small), "crumbs").bytes)
  tab.reload()
  click_cells(tab, "D1")
  expect headline(tab) == "1 of 3 nuts shaded"
}

test "marks that an earlier version saved are read back" {
  tab = open_game()
  tab.store_file("games/nibble-1", saved_text("B1 E3", mark: `{"shade":"pastry","drops":12}`).bytes)
  tab.reload()
  expect tab.is_visible("B1, pastry, penciled 12") and tab.is_visible("E3, pastry, penciled 12")
}

test "saved nuts are set aside if one is on a sample, on the rim or beside another" {
  (names, kept) = each(("B1 E3", 2), ("B1 D2", 0), ("B1 F3", 0), ("B1 C1", 0))
  tab = open_game()
  tab.store_file("games/nibble-1", saved_text(names).bytes)
  tab.reload()
  expect headline(tab) == "{kept} of 3 nuts shaded"
}
