import test_tabs { BrowserTab, css }
import ./playing { click_cells, headline, marked_cells, message, open_game, press_h, start_over }

with test_tabs

test "another puzzle begins clean, with no hint, cursor or history left over" {
  tab = open_game()
  tab.click("Feast")
  expect tab.count(css(".cells button")) == 66
  click_cells(tab, "J6")
  tab.click("Hint")
  tab.click("Slice")
  expect tab.count(css(".cells button")) == 28 and headline(tab) == "0 of 6 nuts shaded"
  expect tab.is_visible("Hint") and tab.is_disabled("Undo")
  tab.press("n")
  expect message(tab) == "Choose a cell first."
}

test "a hint on one blank sheet isn't carried to the next" {
  tab = open_game()
  tab.click("Hint")
  tab.click("Next puzzle")
  expect tab.is_visible("Hint")
}

test "a finished puzzle offers the next, whose address a friend can open" {
  tab = open_game()
  expect tab.is_disabled("Previous puzzle")
  click_cells(tab, "D1 C2 D3")
  tab.click("Another helping")
  expect tab.is_visible("Nibble no. 2") and tab.address() == "/?portion=nibble&number=2"
  friend = test_tabs.open_tab(tab.address(), browser: "friend")
  expect friend.name_of(css("canvas")) == tab.name_of(css("canvas"))
}

test "another helping passes over finished puzzles, and the arrows don't" {
  set_time_limit(120s)
  tab = open_game("/?portion=nibble&number=2")
  click_cells(tab, "B1 C2 E3")
  tab.click("Previous puzzle")
  click_cells(tab, "D1 C2 D3")
  tab.click("Another helping")
  expect tab.is_visible("Nibble no. 3")
  enter_number(tab, "1")
  tab.click("Next puzzle")
  expect tab.is_visible("Nibble no. 2")
  enter_number(tab, "9999")
  click_cells(tab, "B1 D2 C3")
  tab.click("Another helping")
  expect tab.is_visible("Nibble no. 3")
}

test "another helping serves a begun puzzle, but not one that was finished and cleared" {
  set_time_limit(120s)
  tab = open_game("/?portion=nibble&number=3")
  press_h(tab, 1)
  tab.click("Previous puzzle")
  click_cells(tab, "B1 C2 E3")
  start_over(tab)
  tab.click("Previous puzzle")
  click_cells(tab, "D1 C2 D3")
  tab.click("Another helping")
  expect tab.is_visible("Nibble no. 3")
}

test "the first puzzle follows the last" {
  tab = open_game("/?portion=slice&number=9999")
  tab.click("Next puzzle")
  expect tab.is_visible("Slice no. 1")
}

const refusal = "Puzzles are numbered 1 to 9999."

// Presses each key in turn, since those are what could reach the slab.
fn enter_number(tab: BrowserTab, text: Str) {
  tab.type("Puzzle number", "")
  for key in text.chars {
    tab.press_in("Puzzle number", if key == ' ' { "space" } else { "{key}" })
  }

  expect tab.value("Puzzle number") == text
  tab.press_in("Puzzle number", "enter")
}

test "the box opens a puzzle by its number, and each keeps its own marks" {
  tab = open_game()
  click_cells(tab, "D1")
  enter_number(tab, " 0012 ")
  expect tab.is_visible("Nibble no. 12") and tab.address() == "/?portion=nibble&number=12"
  expect marked_cells(tab) == 0 and tab.is_disabled("Undo") and tab.is_focused("Puzzle number")
  enter_number(tab, "1")
  expect tab.is_visible("Nibble no. 1") and tab.is_visible("D1, nut") and marked_cells(tab) == 1
}

test "the box stays in the portion, and leaves no hint or cursor behind" {
  tab = open_game("/?portion=feast&number=4000")
  tab.press("down")
  tab.click("Hint")
  enter_number(tab, "9999")
  expect tab.is_visible("Feast no. 9999") and tab.is_visible("Hint")
  tab.focus("Hint")
  tab.press("n")
  expect message(tab) == "Choose a cell first."
}

test "the box refuses anything else, and the present number changes nothing" {
  set_time_limit(120s)
  tab = open_game()
  click_cells(tab, "D1")
  for text in ["0", "10000", "-3", "2.5", "h", ""] {
    enter_number(tab, text)
    expect tab.is_visible(refusal) and tab.is_visible("Nibble no. 1") and tab.is_visible("Hint")
    expect tab.is_visible("D1, nut") and marked_cells(tab) == 1
    enter_number(tab, "1")
    expect not tab.is_visible(refusal)
  }

  tab.click("Hint")
  enter_number(tab, "01")
  expect tab.is_visible("Show me")
  tab.click("Undo")
  expect marked_cells(tab) == 0
}

test "a refusal goes when the puzzle changes" {
  tab = open_game()
  enter_number(tab, "0")
  tab.click("Next puzzle")
  expect not tab.is_visible(refusal) and tab.value("Puzzle number") == ""
}

test "no key in the box marks the slab, undoes a mark or takes a hint" {
  tab = open_game()
  click_cells(tab, "B1 D1")
  tab.click("Undo")
  for key in "n x h 5 backspace delete left down space ctrl+z ctrl+shift+z".split(' ') {
    tab.press_in("Puzzle number", key)
    expect tab.is_visible("B1, nut") and marked_cells(tab) == 1 and tab.is_visible("Hint")
    expect tab.is_focused("Puzzle number")
  }
}

test "a refusal shows on the screen when the box is at the foot of the window" {
  tab = open_game()
  tab.resize(390, 600)
  enter_number(tab, "0")
  shown = tab.bounding_box(css(".number-box .warning"))
  expect 0.0 <= shown.y <= 600.0 - shown.height
}
