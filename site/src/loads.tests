import test_tabs
import ./copying { copy_with, load, loaded }
import ./fixtures { saved_text }
import ./playing {
  book_rows, click_cells, marked_cells, nuts, open_game, remove, start_over, verdict,
}

with test_tabs

test "a copy's marks stay cleared after a reload, and its finish is counted once" {
  set_time_limit(120s)
  was_solved = each(false, true)
  tab = open_game()
  expect load(tab, copy_with("B1", 2, was_solved: was_solved).bytes) == loaded
  expect tab.is_visible("1 finished in all") == was_solved
  if was_solved { start_over(tab) } else { remove(tab, "Nibble no. 1") }
  tab.reload()
  expect nuts(tab) == "" and tab.is_visible("1 finished in all") == was_solved
  expect book_rows(tab).join("") == if was_solved { "No. 1: finished with 2 hints" } else { "" }
}

test "a copy that changes nothing takes no room" {
  set_time_limit(120s)
  tab = open_game()
  click_cells(tab, "D1")
  for is_full in [false, true] {
    tab.set_storage_full(is_full)
    expect load(tab, copy_with("B1", 2).bytes) == loaded
  }
}

test "a stored load that's damaged doesn't stop play, or the next load" {
  set_time_limit(120s)
  tab = open_game()
  tab.store_file("loads/000000000-crumbs", [0xff, 0xfe])
  expect load(tab, copy_with("B1", 2).bytes) == loaded
  click_cells(tab, "D1")
  tab.reload()
  expect book_rows(tab) == ["No. 1: 2 nuts shaded, 2 hints"]
}

test "loads are merged in their order, and one can be loaded again once the sheet is cleared" {
  set_time_limit(120s)
  (first, second) = (copy_with("B1", 3).bytes, copy_with("E3", 1).bytes)
  tab = open_game()
  expect load(tab, first) == loaded and load(tab, second) == loaded
  tab.reload()
  expect nuts(tab) == "B1" and book_rows(tab) == ["No. 1: 1 nut shaded, 3 hints"]
  start_over(tab)
  tab.reload()
  expect marked_cells(tab) == 0 and book_rows(tab) == ["No. 1: 0 nuts shaded, 3 hints"]
  expect load(tab, second) == loaded
  tab.reload()
  expect nuts(tab) == "E3" and book_rows(tab) == ["No. 1: 1 nut shaded, 3 hints"]
}

test "a saved game that can't be read falls back on the marks that a load brought" {
  set_time_limit(120s)
  tab = open_game()
  expect load(tab, copy_with("D1", 2).bytes) == loaded
  click_cells(tab, "C2")
  expect book_rows(tab) == ["No. 1: 2 nuts shaded, 2 hints"]
  tab.store_file("games/nibble-1", "crumbs".bytes)
  tab.reload()
  expect nuts(tab) == "D1" and book_rows(tab) == ["No. 1: 1 nut shaded"]
  click_cells(tab, "C2 D3")
  expect verdict(tab) == "Finished."
}

// Browsers already hold loads like this one. Merging afresh would give 2 hints, so a count of 7
// shows that the clash's own result was used.
test "a stored clash is a pair, whose second game is used for as long as mine is its first" {
  set_time_limit(120s)
  (mine, copied) = (saved_text("D1", hints: 0), saved_text("B1", hints: 2))
  stored = `{"games":{"nibble-1":{"game":`
    + "{copied},\"clash\":[{mine},{saved_text("D1", hints: 7)}]"
    + "}}}"
  tab = open_game()
  tab.store_file("games/nibble-1", mine.bytes)
  tab.store_file("loads/000000000-earlier", stored.bytes)
  tab.reload()
  expect book_rows(tab) == ["No. 1: 1 nut shaded, 7 hints"]
  tab.store_file("games/nibble-1", saved_text("D1 C2", hints: 0).bytes)
  expect book_rows(tab) == ["No. 1: 2 nuts shaded, 2 hints"]
}
