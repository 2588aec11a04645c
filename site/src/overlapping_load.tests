// Playing while a copy is being loaded.
import test_tabs
import ./copying { choose_copy, copy_with, loaded, under_way }
import ./playing { book_rows, cell, nuts, open_game, press_h, verdict }

with test_tabs

test "a mark that another tab makes while a copy is loading is kept" {
  set_time_limit(120s)
  (loader, player) = (open_game(), open_game())
  press_h(player, 1)
  choose_copy(loader, copy_with("B1", 2).bytes)
  player.click(cell("D1"))
  expect loader.is_visible(under_way)
  expect test_tabs.becomes_true(1s, () => loader.is_visible(loaded))
  expect nuts(player) == "D1" and book_rows(player) == ["No. 1: 1 nut shaded, 2 hints"]
}

test "a counted hint's question gets a moment to be seen before a load takes it away" {
  set_time_limit(120s)
  player = open_game()
  loader = if each(false, true) { player } else { open_game() }
  press_h(player, 1)
  choose_copy(loader, copy_with("D1 C2 D3", 0, was_solved: true).bytes)
  loader.click("Close")
  test_tabs.wait(500ms)
  expect player.is_visible("Show me")
  test_tabs.wait(500ms)
  expect verdict(player) == "Finished with 1 hint."
}
