import test_tabs
import ./playing { cell, click_cells, color_in, headline, is_green, is_teal, message, open_game }

with test_tabs

test "a click shades a nut in that cell, and another takes it away" {
  tab = open_game()
  click_cells(tab, "B2")
  expect tab.name_of(cell("B2")) == "B2, nut" and headline(tab) == "1 of 3 nuts shaded"
  expect is_green(color_in(tab, "B2")) and not is_green(color_in(tab, "B1"))
  click_cells(tab, "B2")
  expect headline(tab) == "0 of 3 nuts shaded" and not is_green(color_in(tab, "B2"))
}

test "a nut is refused on the rim, beside a nut and on a sample, with the reason" {
  tab = open_game()
  click_cells(tab, "F1")
  expect message(tab) == "Nuts never sit on the rim."
  click_cells(tab, "C1")
  expect message(tab).starts_with("Choose a cell")
  click_cells(tab, "D1")
  expect message(tab) == "Nuts never touch side by side."
  click_cells(tab, "D2")
  expect message(tab) == "D2 was sampled. It's pastry, with 4 drops."
  expect is_teal(color_in(tab, "D2", across: 0.2)) and headline(tab) == "1 of 3 nuts shaded"
}

// A sheet with a mark on a sample is set aside, so one such slip would wipe all the other marks.
test "no key marks a sample, or disturbs the marks elsewhere" {
  tab = open_game()
  tab.click("Pencil")
  click_cells(tab, "B1")
  tab.press("x")
  click_cells(tab, "D2")
  for key in ["n", "x", "4", "backspace", "delete"] {
    tab.press(key)
    expect message(tab) == "D2 was sampled. It's pastry, with 4 drops."
    expect tab.name_of(cell("B1")) == "B1, pastry"
  }
}

test "pastry is crossed off with its tool or with a right click" {
  tab = open_game()
  tab.right_click(cell("B1"))
  tab.click("Pastry")
  click_cells(tab, "B2")
  expect tab.is_visible("B1, pastry") and tab.is_visible("B2, pastry")
}

test "the keypad pencils two digits, and a third begins again" {
  tab = open_game()
  tab.click("Pencil")
  tab.click("1")
  expect message(tab) == "Choose a cell first."
  click_cells(tab, "E3")
  for (digit, shown) in [("1", 1), ("2", 12), ("3", 3)] {
    tab.click(digit)
    expect tab.name_of(cell("E3")) == "E3, penciled {shown}"
  }

  tab.click("Erase")
  expect tab.name_of(cell("E3")) == "E3"
}

test "coming back to a cell begins a new amount" {
  tab = open_game()
  for key in ["down", "7", "right", "5", "left", "8"] { tab.press(key) }
  expect tab.is_visible("A1, penciled 8") and tab.is_visible("B1, penciled 5")
}

test "a nut can't be penciled on" {
  tab = open_game()
  click_cells(tab, "B1")
  tab.press("4")
  expect message(tab) == "Nothing soaks through a nut, so there's no amount to pencil in."
}

test "the keyboard alone solves a puzzle, and its cursor stops at the edge" {
  tab = open_game()
  for key in "up up left right right right n down left space down right n".split(' ') {
    tab.press(key)
  }

  expect headline(tab) == "Soaked through!"
}

test "starting over can be undone, and a refusal isn't a step" {
  tab = open_game()
  click_cells(tab, "A1")
  expect tab.is_disabled("Undo")
  click_cells(tab, "D1 C2")
  playing.start_over(tab)
  expect headline(tab) == "0 of 3 nuts shaded"
  tab.click("Undo")
  expect headline(tab) == "2 of 3 nuts shaded"
  tab.press("ctrl+z")
  expect headline(tab) == "1 of 3 nuts shaded"
  tab.click("Redo")
  expect headline(tab) == "2 of 3 nuts shaded"
}

test "a stray click doesn't spoil a finished slice" {
  tab = open_game()
  click_cells(tab, "D1 C2 D3 D3 B1")
  expect headline(tab) == "Soaked through!"
}

test "a penciled amount is drawn in its cell, and a nut hides it" {
  tab = open_game()
  for key in ["down", "right", "5"] { tab.press(key) }
  click_cells(tab, "B1")
  expect is_green(color_in(tab, "B1", across: 0.15))
  click_cells(tab, "B1")
  expect color_in(tab, "B1", across: 0.2).b > 225 and color_in(tab, "C1", across: 0.2).b < 225
}

test "Space uses the tool after an arrow that stops at the edge" {
  tab = open_game()
  click_cells(tab, "B1")
  tab.click("Hint")
  for key in ["up", "space"] { tab.press(key) }
  expect message(tab).starts_with("Choose a cell") and tab.name_of(cell("B1")) == "B1"
}

test "every arrow brings the focus back to the slab, at the cursor" {
  (start, ends) = each(("A1", "A1 A2 A1 B1"), ("F3", "F2 F3 E3 F3"), ("C2", "C1 C3 B2 D2"))
  tab = open_game()
  for i, arrow in ["up", "down", "left", "right"] {
    tab.focus(cell(start))
    tab.focus("Start over")
    tab.press(arrow)
    expect tab.is_focused(cell(ends.split(' ').list()[i]))
  }
}
