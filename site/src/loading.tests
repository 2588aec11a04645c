import test_tabs
import ./copying { copy_with, load, loaded, saved_copy }
import ./fixtures { copy_text, saved_text }
import ./playing {
  book_rows, click_cells, marked_cells, nuts, open_game, press_h, start_over, verdict,
}

with test_tabs

test "a copy from another browser is merged, and loading it again changes nothing" {
  set_time_limit(120s)
  home = open_game("/", browser: "home")
  press_h(home, 10)
  home.click("Next puzzle")
  click_cells(home, "B1")
  home.visit("/?portion=feast&number=7")
  click_cells(home, "B1 D2")
  copied = saved_copy(home)

  tab = open_game()
  click_cells(tab, "D1")
  for name in ["Next puzzle", "Run syrup over my guess", "Hint"] { tab.click(name) }
  for _ in 0..2 {
    expect load(tab, copied.bytes) == loaded
    expect book_rows(tab)
      == ["No. 2: 1 nut shaded, 1 hint", "No. 1: finished with 5 hints", "No. 7: 2 nuts shaded"]
    expect tab.is_visible("Nibble no. 2") and nuts(tab) == "B1" and tab.is_visible("Hint")
    expect not tab.is_checked("Run syrup over my guess")
  }

  tab.reload()
  expect nuts(tab) == "B1"
  tab.click("Previous puzzle")
  expect nuts(tab) == "D1" and marked_cells(tab) == 1
}

test "a file that isn't a whole copy changes nothing" {
  set_time_limit(120s)
  tab = open_game()
  click_cells(tab, "D1")
  whole = copy_with("B1", 3, was_solved: true).bytes
  files: List<List<u8>> = [[], "hello".bytes, whole[..whole.size / 2], [0xff, 0xfe]]
  for contents in files {
    expect load(tab, contents) == "That file isn't a copy of an order book."
  }

  expect book_rows(tab) == ["No. 1: 1 nut shaded"]
  tab.click("Undo")
  expect nuts(tab) == ""
}

test "Undo and the hint last unless the copy changes the marks" {
  set_time_limit(120s)
  tab = open_game()
  click_cells(tab, "D1")
  press_h(tab, 1)
  expect load(tab, copy_with("B1", 3).bytes) == loaded
  expect nuts(tab) == "D1" and tab.is_visible("Show me")
  start_over(tab)
  expect tab.is_enabled("Undo") and book_rows(tab) == ["No. 1: 0 nuts shaded, 3 hints"]
  expect load(tab, copy_with("B1", 3).bytes) == loaded
  expect nuts(tab) == "B1" and tab.is_disabled("Undo")
}

test "a copy's count replaces an unaided finish's, and no copy brings that back" {
  set_time_limit(120s)
  tab = open_game()
  click_cells(tab, "D1 C2 D3")
  steps: List<(Int?, Text)> = [
    (2, "Finished with 2 hints."),
    (0, "Finished with 2 hints."),
    (none, "Finished."),
    (0, "Finished."),
  ]
  for (hints, said) in steps {
    expect load(tab, copy_with("", hints).bytes) == loaded and verdict(tab) == said
  }
}

// D2 is a sample, and A1 is on the rim.
test "a sheet that doesn't fit is damaged, whether it's mine or the copy's" {
  set_time_limit(120s)
  (mine, theirs, kept) = each(
    (none, "B1 D2", ""),
    (some("E3"), "B1 D2", "E3"),
    (some("E3"), "A1", "E3"),
    (some("D2"), "B1", "B1"),
  )
  tab = open_game()
  if mine is some(names) {
    tab.store_file("games/nibble-1", saved_text(names, hints: 0).bytes)
  }

  expect load(tab, copy_with(theirs, 0, was_solved: true).bytes) == loaded
  expect nuts(tab) == kept and book_rows(tab) == ["No. 1: finished"]
}

test "a copy that's loaded in one tab reaches another, and keeps its marks" {
  set_time_limit(120s)
  (loader, player) = (open_game("/?portion=slice&number=1"), open_game("/?portion=nibble&number=1"))
  click_cells(player, "D1")
  expect load(loader, copy_with("B1", 2).bytes) == loaded
  click_cells(player, "C2 D3")
  expect verdict(player) == "Finished with 2 hints."
}

test "the last counted hint is still free in the browser that a copy goes to" {
  set_time_limit(120s)
  (home, tab) = (open_game("/", browser: "home"), open_game())
  press_h(home, 1)
  expect load(tab, saved_copy(home).bytes) == loaded
  press_h(tab, 1)
  expect book_rows(tab) == ["No. 1: 0 nuts shaded, 1 hint"]
}

test "a finish that's both mine and the copy's counts once, and another helping passes over each" {
  set_time_limit(120s)
  tab = open_game()
  click_cells(tab, "D1 C2 D3")
  copied = copy_text([
    ("nibble-1", saved_text("D1 C2 D3", was_solved: true, hints: 0)),
    ("nibble-2", saved_text("B1 C2 E3", was_solved: true, hints: 2)),
  ])
  expect load(tab, copied.bytes) == loaded
  for is_reloaded in [false, true] {
    if is_reloaded { tab.reload() }
    expect tab.is_visible("2 finished in all")
    expect book_rows(tab) == ["No. 1: finished unaided", "No. 2: finished with 2 hints"]
  }

  tab.click("Another helping")
  expect tab.is_visible("Nibble no. 3")
}

test "a copy with no games is loaded, and leaves the hint and Undo alone" {
  set_time_limit(120s)
  empty = saved_copy(open_game("/", browser: "home"))
  tab = open_game()
  click_cells(tab, "D1")
  tab.click("Hint")
  expect load(tab, empty.bytes) == loaded and book_rows(tab) == ["No. 1: 1 nut shaded, 1 hint"]
  expect tab.is_visible("Show me")
  tab.click("Undo")
  expect nuts(tab) == ""
}

test "a copy carries an amount that's penciled under a nut" {
  set_time_limit(120s)
  (home, tab) = (open_game("/", browser: "home"), open_game())
  home.click("Pencil")
  click_cells(home, "B1")
  for name in ["1", "2", "Nut"] { home.click(name) }
  click_cells(home, "B1")
  expect load(tab, saved_copy(home).bytes) == loaded
  tab.reload()
  expect tab.is_visible("B1, nut")
  click_cells(tab, "B1")
  expect tab.is_visible("B1, penciled 12") and book_rows(tab) == ["No. 1: 0 nuts shaded"]
}
