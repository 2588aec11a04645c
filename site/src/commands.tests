import test_tabs { BrowserTab, css }
import ./playing { cell, click_cells, headline, message, open_game, start_over }

with test_tabs

fn is_asking(tab: BrowserTab) -> Bool { tab.is_visible("Clear all your marks?") }

test "Start over asks first, Escape keeps the marks, and Clear can be undone" {
  tab = open_game()
  tab.click("Start over")
  expect not is_asking(tab)
  click_cells(tab, "D1")
  tab.click("Start over")
  expect is_asking(tab) and tab.is_focused("Keep")
  for key in ["h", "escape"] { tab.press(key) }
  expect not is_asking(tab) and tab.is_visible("D1, nut") and tab.is_visible("Hint")
  start_over(tab)
  expect not is_asking(tab) and tab.name_of(cell("D1")) == "D1"
  tab.click("Undo")
  expect tab.is_visible("D1, nut")
}

test "a cross or a penciled amount is enough for Start over to ask" {
  tab = open_game()
  for key in ["down", each("x", "0")] { tab.press(key) }
  tab.click("Start over")
  expect is_asking(tab)
}

test "on a blank sheet, Start over leaves the hint and Redo alone" {
  tab = open_game()
  click_cells(tab, "D1")
  for name in ["Undo", "Hint", "Start over"] { tab.click(name) }
  expect not is_asking(tab) and tab.is_visible("Show me") and tab.is_enabled("Redo")
}

test "each way to keep the marks keeps the hint too" {
  tab = open_game()
  click_cells(tab, "D1")
  tab.click("Hint")
  for key in ["enter", "space", "escape"] {
    tab.click("Start over")
    tab.press(key)
    expect not is_asking(tab) and tab.is_visible("D1, nut") and tab.is_visible("Show me")
  }
}

test "no key reaches the slab while the question shows, even after a click beside its buttons" {
  set_time_limit(120s)
  tab = open_game()
  click_cells(tab, "D1")
  tab.click("Start over")
  for (x, y) in [(0.0, 0.0), (5.0, 5.0), (-40.0, -40.0)] {
    if x != 0.0 {
      tab.point_at(css("dialog"), x, y)
      tab.pointer_down()
      tab.pointer_up()
    }

    for key in "n x 5 backspace delete ctrl+z down n h tab n tab n h".split(' ') {
      tab.press(key)
      expect is_asking(tab) and tab.name_of(cell("D1")) == "D1, nut"
      expect headline(tab) == "1 of 3 nuts shaded" and message(tab).starts_with("Choose a cell")
    }
  }
}

test "marks outlast a reload while the question shows" {
  tab = open_game()
  click_cells(tab, "D1")
  tab.click("Start over")
  tab.reload()
  expect not is_asking(tab) and tab.is_visible("D1, nut")
}
