// Taking a begun puzzle off the order book.
import test_tabs { BrowserTab, css }
import ./copying { load, loaded, saved_copy }
import ./fixtures { saved_text }
import ./playing {
  book_lines, book_rows, click_cells, marked_cells, open_game, press_h, remove, start_over, verdict,
}

with test_tabs

fn is_blank(tab: BrowserTab) -> Bool { marked_cells(tab) == 0 }
fn has_no_history(tab: BrowserTab) -> Bool { tab.is_disabled("Undo") and tab.is_disabled("Redo") }

test "a removal takes one row and its marks, and lasts through a reload" {
  set_time_limit(120s)
  tab = open_game("/?portion=feast&number=312")
  click_cells(tab, "J1")
  tab.visit("/?portion=feast&number=7")
  click_cells(tab, "B1 D2")
  tab.visit("/?portion=nibble&number=1")
  for name in ["Order book", "Remove Feast no. 7", "Clear"] { tab.click(name) }
  lines = book_lines(tab)
  expect lines[3..] == ["Feast: 0 finished (0 unaided), 1 begun", "No. 312: 1 nut shaded"]
  expect tab.address() == "/?portion=nibble&number=1"
  tab.reload()
  tab.click("Order book")
  expect book_lines(tab) == lines
  tab.visit("/?portion=feast&number=7")
  expect is_blank(tab)
  tab.visit("/?portion=feast&number=312")
  expect tab.is_visible("J1, nut") and not is_blank(tab)
}

test "it asks first, and Escape and Enter both keep the puzzle" {
  set_time_limit(120s)
  question = "Take Nibble no. 2 off the book and clear its marks?"
  tab = open_game("/?portion=nibble&number=2")
  click_cells(tab, "B1")
  tab.click("Order book")
  for answer in ["escape", "enter"] {
    tab.press_in("Remove Nibble no. 2", "enter")
    for key in ["h", "n", "backspace", "ctrl+z", "down"] { tab.press(key) }
    expect tab.is_visible(question) and tab.is_focused("Keep")
    tab.press(answer)
    expect not tab.is_visible(question) and tab.is_focused("Remove Nibble no. 2")
    expect book_lines(tab)[1] == "No. 2: 1 nut shaded"
  }

  tab.click("Close")
  expect tab.is_visible("B1, nut")
  tab.click("Undo")
  expect is_blank(tab)
}

test "the present puzzle is left ready for a fresh try" {
  set_time_limit(120s)
  tab = open_game()
  click_cells(tab, "B1")
  for (tool, name) in [("Pastry", "E3"), ("Pencil", "A1")] {
    tab.click(tool)
    click_cells(tab, name)
  }

  for key in ["7", "x", "ctrl+z"] { tab.press(key) }
  expect tab.is_visible("A1, penciled 7") and tab.is_enabled("Undo") and tab.is_enabled("Redo")
  for name in ["Order book", "Remove Nibble no. 1", "Clear"] { tab.click(name) }
  expect book_lines(tab)[0] == "Nibble: 0 finished (0 unaided), 0 begun"
  tab.click("Close")
  expect is_blank(tab) and has_no_history(tab)
  tab.click("Nut")
  click_cells(tab, "D1")
  expect book_rows(tab) == ["No. 1: 1 nut shaded"]
  click_cells(tab, "C2 D3")
  expect verdict(tab) == "Finished unaided."
}

test "a finished puzzle can't be removed, even after starting over" {
  set_time_limit(120s)
  tab = open_game()
  click_cells(tab, "D1 C2 D3")
  start_over(tab)
  tab.click("Next puzzle")
  click_cells(tab, "B1")
  tab.click("Order book")
  expect book_lines(tab)[2] == "No. 1: finished unaided"
  expect tab.count(css("[aria-label^=Remove]")) == 1
  for name in ["Remove Nibble no. 2", "Clear"] { tab.click(name) }
  expect book_lines(tab)[0] == "Nibble: 1 finished (1 unaided), 0 begun"
}

test "a removal puts the hint away, and the next finish still counts it" {
  set_time_limit(120s)
  tab = open_game()
  click_cells(tab, each("B1", "B1 B1"))
  press_h(tab, 1)
  expect tab.is_visible("Show me")
  remove(tab, "Nibble no. 1")
  expect tab.is_visible("Hint") and is_blank(tab) and has_no_history(tab)
  tab.reload()
  expect book_rows(tab).is_empty()
  click_cells(tab, "D1")
  expect book_rows(tab) == ["No. 1: 1 nut shaded, 1 hint"]
  tab.click("Undo")
  expect book_rows(tab) == ["No. 1: 0 nuts shaded, 1 hint"]
  click_cells(tab, "D1 C2 D3")
  expect verdict(tab) == "Finished with 1 hint."
}

test "a hint brings the row back, whether it's counted or free" {
  set_time_limit(120s)
  (marks, row) =
    each(("B1", "No. 1: 0 nuts shaded, 2 hints"), ("B1 B1", "No. 1: 0 nuts shaded, 1 hint"))
  tab = open_game()
  click_cells(tab, marks)
  press_h(tab, 1)
  remove(tab, "Nibble no. 1")
  press_h(tab, 1)
  expect tab.is_visible("Show me")
  tab.reload()
  expect book_rows(tab) == [row]
}

test "an unknown count stays unknown" {
  set_time_limit(120s)
  tab = open_game()
  tab.store_file("games/nibble-1", saved_text("B1").bytes)
  press_h(tab, each(0, 1))
  remove(tab, "Nibble no. 1")
  expect book_rows(tab).is_empty()
  click_cells(tab, "D1 C2 D3")
  expect verdict(tab) == "Finished."
}

test "the focus goes to the next puzzle that can be removed, the last one, or the heading" {
  set_time_limit(120s)
  tab = open_game()
  for number in 1..=5 {
    tab.store_file(
      "games/nibble-{number}",
      saved_text("A1", mark: `{"shade":"pastry"}`, was_solved: number == 5).bytes,
    )
  }

  tab.click("Order book")
  tab.focus("Remove Nibble no. 2")
  for focused in [
    "Remove Nibble no. 3",
    "Remove Nibble no. 4",
    "Remove Nibble no. 1",
    css("#chapter-nibble"),
  ] {
    for key in ["enter", "tab", "enter"] { tab.press(key) }
    expect tab.is_focused(focused)
  }

  tab.press("down")
  expect tab.is_focused("No. 5: finished")
}

test "a removal reaches another tab, and leaves this one's puzzle alone" {
  set_time_limit(120s)
  first = open_game("/?portion=feast&number=7")
  click_cells(first, "B1")
  second = open_game("/?portion=nibble&number=1")
  click_cells(second, "D1")
  remove(second, "Feast no. 7")
  expect is_blank(first) and has_no_history(first)
  expect book_rows(first) == ["No. 1: 1 nut shaded"]
  second.click("Undo")
  expect is_blank(second)
}

test "removing another puzzle keeps the hint that's showing" {
  set_time_limit(120s)
  tab = open_game()
  tab.store_file("games/nibble-2", saved_text("B1").bytes)
  press_h(tab, 1)
  remove(tab, "Nibble no. 2")
  expect tab.is_visible("Show me") and book_rows(tab) == ["No. 1: 0 nuts shaded, 1 hint"]
}

test "another tab's hint and Undo end, even if its sheet was blank already" {
  set_time_limit(120s)
  (player, remover) = (open_game(), open_game())
  click_cells(player, "B1 B1")
  press_h(player, 1)
  expect player.is_visible("Show me") and player.is_enabled("Undo")
  remove(remover, "Nibble no. 1")
  expect player.is_visible("Hint") and has_no_history(player)
  press_h(remover, 1)
  expect player.is_visible("Hint") and book_rows(player) == ["No. 1: 0 nuts shaded, 1 hint"]
}

test "another tab may finish the puzzle, or remove it, while the question shows" {
  set_time_limit(120s)
  (is_finished, answer) = (each(true, false), each("Clear", "Keep"))
  (asker, other) = (open_game(), open_game())
  click_cells(asker, "D1")
  for name in ["Order book", "Remove Nibble no. 1"] { asker.click(name) }
  if is_finished { click_cells(other, "C2 D3") } else { remove(other, "Nibble no. 1") }
  asker.click(answer)
  expect asker.is_focused(css("#chapter-nibble")) and is_blank(other) == not is_finished
  expect book_rows(other).join("") == if is_finished { "No. 1: finished unaided" } else { "" }
}

// D2 is a sample.
test "a game that's damaged while the question shows doesn't get a known count" {
  set_time_limit(120s)
  tab = open_game("/?portion=nibble&number=2")
  tab.store_file("games/nibble-1", saved_text("B1", hints: 0).bytes)
  for name in ["Order book", "Remove Nibble no. 1"] { tab.click(name) }
  tab.store_file("games/nibble-1", saved_text("D2", hints: 0).bytes)
  for name in ["Clear", "Close", "Previous puzzle"] { tab.click(name) }
  click_cells(tab, "D1 C2 D3")
  expect verdict(tab) == "Finished."
}

test "a copy from after a removal gives no row, and one from before brings it back" {
  set_time_limit(120s)
  home = open_game("/?portion=feast&number=7", browser: "home")
  click_cells(home, "B1 D2")
  before = saved_copy(home)
  remove(home, "Feast no. 7")
  tab = open_game()
  expect load(tab, saved_copy(home).bytes) == loaded and book_rows(tab).is_empty()
  expect load(home, before.bytes) == loaded and book_rows(home) == ["No. 7: 2 nuts shaded"]
  expect home.is_visible("B1, nut") and home.is_visible("D2, nut")
}

test "a removed puzzle's hints travel without a row, and don't end Undo there" {
  set_time_limit(120s)
  (home, tab) = (open_game("/", browser: "home"), open_game())
  press_h(home, 1)
  before = saved_copy(home)
  remove(home, "Nibble no. 1")
  expect load(home, before.bytes) == loaded and book_rows(home).is_empty()

  click_cells(tab, "B1 B1")
  expect load(tab, saved_copy(home).bytes) == loaded and book_rows(tab).is_empty()
  expect tab.is_enabled("Undo")
  click_cells(tab, "D1 C2 D3")
  expect verdict(tab) == "Finished with 1 hint."
}
