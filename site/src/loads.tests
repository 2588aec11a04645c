import test_tabs
import ./copying { copy_with, load, loaded }
import ./playing { book_rows, click_cells, nuts, open_game, remove, start_over }

with test_tabs

test "a copy's marks stay cleared after a reload, and its finish is counted once" {
  set_time_limit(120s)
  was_solved = each(false, true)
  tab = open_game()
  expect load(tab, copy_with("B1", 2, was_solved: was_solved).bytes) == loaded
  expect tab.is_visible("1 finished in all") == was_solved
  if was_solved { start_over(tab) } else { remove(tab, "Nibble no. 1") }
  tab.reload()
  expect nuts(tab) == "" and tab.is_visible("1 finished in all") == was_solved
  expect book_rows(tab).join("") == if was_solved { "No. 1: finished with 2 hints" } else { "" }
}

test "a copy that changes nothing takes no room" {
  set_time_limit(120s)
  tab = open_game()
  click_cells(tab, "D1")
  for is_full in [false, true] {
    tab.set_storage_full(is_full)
    expect load(tab, copy_with("B1", 2).bytes) == loaded
  }
}

test "a stored load that's damaged doesn't stop play, or the next load" {
  set_time_limit(120s)
  tab = open_game()
  tab.store_file("loads/000000000-crumbs", [0xff, 0xfe])
  expect load(tab, copy_with("B1", 2).bytes) == loaded
  click_cells(tab, "D1")
  tab.reload()
  expect book_rows(tab) == ["No. 1: 2 nuts shaded, 2 hints"]
}
