import test_tabs { css }
import ./playing { click_cells, headline, message, open_game }

with test_tabs

test "another puzzle begins clean, with no hint, cursor or history left over" {
  tab = open_game()
  tab.click("Feast")
  expect tab.count(css(".cells button")) == 66
  click_cells(tab, "J6")
  tab.click("Hint")
  tab.click("Slice")
  expect tab.count(css(".cells button")) == 28 and headline(tab) == "0 of 6 nuts shaded"
  expect tab.is_visible("Hint") and tab.is_disabled("Undo")
  tab.press("n")
  expect message(tab) == "Choose a cell first."
}

test "a hint on one blank sheet isn't carried to the next" {
  tab = open_game()
  tab.click("Hint")
  tab.click("Next puzzle")
  expect tab.is_visible("Hint")
}

test "a finished puzzle offers the next, whose address a friend can open" {
  tab = open_game()
  expect tab.is_disabled("Previous puzzle")
  click_cells(tab, "D1 C2 D3")
  tab.click("Another helping")
  expect tab.is_visible("Nibble no. 2") and tab.address() == "/?portion=nibble&number=2"
  friend = test_tabs.open_tab(tab.address(), browser: "friend")
  expect friend.name_of(css("canvas")) == tab.name_of(css("canvas"))
}

test "the first puzzle follows the last" {
  tab = open_game("/?portion=slice&number=9999")
  tab.click("Next puzzle")
  expect tab.is_visible("Slice no. 1")
}

test "an address that names no puzzle opens the first" {
  tab = open_game(
    each("/?portion=pie&number=2", "/?portion=slice&number=0", "/?portion=slice&number=x")
  )
  expect tab.is_visible("Nibble no. 1")
}

// bakery.tests pins the puzzles in native code, and the page bakes them in JavaScript.
test "an address opens the same puzzle in the browser" {
  tab = open_game("/?portion=platter&number=9999")
  expect tab.name_of(css("canvas"))
    == "Spoonfuls: 9, 4, 8, 8, 8, 8, 8, 9, 8. Puddles: 16, 0, 6, 0, 17, 7, 8, 0, 16."
  for (name, drops) in [("A4", 13), ("B1", 8), ("E4", 17), ("G4", 8)] {
    expect tab.is_visible("{name}, sample of {drops}")
  }

  expect tab.count(css(".cells [aria-label*=sample]")) == 4
}
