import test_tabs { BrowserTab, css }
import ./fixtures { saved_text }
import ./playing {
  book_lines, book_rows, cell, click_cells, headline, open_game, press_h, start_over, verdict,
}

with test_tabs

const no_slices = "Slice: 0 finished (0 unaided), 0 begun"
const no_platters = "Platter: 0 finished (0 unaided), 0 begun"
const no_feasts = "Feast: 0 finished (0 unaided), 0 begun"

test "an unaided finish stays in the book, whatever comes after it" {
  set_time_limit(120s)
  tab = open_game()
  click_cells(tab, "D1 C2 D3")
  tab.click("Order book")
  expect book_lines(tab) == [
    "Nibble: 1 finished (1 unaided), 0 begun",
    "No. 1: finished unaided",
    no_slices,
    no_platters,
    no_feasts,
  ]
  tab.click("Close")
  start_over(tab)
  press_h(tab, 1)
  expect book_rows(tab) == ["No. 1: finished unaided"]
}

test "the present puzzle's row and an unaided finish are picked out" {
  tab = open_game("/?portion=nibble&number=2")
  for (number, hints) in [(1, 0), (2, 1)] {
    tab.store_file("games/nibble-{number}", saved_text("", was_solved: true, hints: hints).bytes)
  }

  tab.click("Order book")
  expect tab.texts(css(".book .unaided")) == ["No. 1: finished unaided"]
  expect tab.texts(css(".book [aria-current=true]")) == ["No. 2: finished with 1 hint"]
}

test "a begun puzzle's row has its nuts and its hints" {
  set_time_limit(120s)
  tab = open_game()
  for key in ["h", "escape"] { tab.press(key) }
  tab.reload()
  press_h(tab, 2)
  expect tab.is_visible("B3, pastry") and tab.is_visible("E3, pastry")
  tab.click("Undo")
  press_h(tab, 1)
  expect book_rows(tab) == ["No. 1: 0 nuts shaded, 1 hint"]
  click_cells(tab, "B1")
  press_h(tab, 1)
  expect book_rows(tab) == ["No. 1: 1 nut shaded, 2 hints"]
  start_over(tab)
  tab.reload()
  click_cells(tab, "D1 C2 D3")
  expect verdict(tab) == "Finished with 2 hints."
}

test "a cross or an amount begins a puzzle, until it's taken back" {
  tab = open_game()
  for key in ["down", each("x", "0")] { tab.press(key) }
  expect book_rows(tab) == ["No. 1: 0 nuts shaded"]
  tab.click("Undo")
  expect book_rows(tab).is_empty()
}

test "rows are in order of number, and choosing one opens its puzzle" {
  set_time_limit(120s)
  tab = open_game("/?portion=feast&number=312")
  click_cells(tab, "J1")
  tab.visit("/?portion=feast&number=7")
  click_cells(tab, "B1 D2")
  tab.visit("/?portion=feast&number=4000")
  tab.click("Order book")
  press_h(tab, 1)
  expect book_lines(tab)[3..]
    == ["Feast: 0 finished (0 unaided), 2 begun", "No. 7: 2 nuts shaded", "No. 312: 1 nut shaded"]
  tab.click("No. 312: 1 nut shaded")
  expect tab.count(css("dialog")) == 0 and tab.is_visible("J1, nut")
  expect tab.address() == "/?portion=feast&number=312"
}

test "games that were saved before hints were counted are listed, with begun ones first" {
  set_time_limit(120s)
  tab = open_game("/?portion=nibble&number=2")
  tab.store_file("games/nibble-1", saved_text("D1 C2 D3", was_solved: true).bytes)
  tab.store_file("games/nibble-2", saved_text("B1").bytes)
  tab.reload()
  tab.click("Order book")
  expect book_lines(tab)[..4] == [
    "Nibble: 1 finished (0 unaided), 1 begun",
    "No. 2: 1 nut shaded",
    "No. 1: finished",
    no_slices,
  ]
  tab.press("escape")
  click_cells(tab, "C2 E3")
  expect verdict(tab) == "Finished."
}

test "a damaged game has no marks and an unknown count, whichever puzzle is open" {
  set_time_limit(120s)
  tab = open_game(each("/", "/?portion=platter&number=1"))
  on_sample = saved_text("B1 D2", was_solved: true, hints: 0)
  for (key, stored) in [
    ("nibble-1", on_sample),
    ("nibble-2", "crumbs"),
    ("nibble-9999", saved_text("C1")),
    ("slice-1", saved_text("B1")),
    ("nibble-01", saved_text("B1")),
  ] {
    tab.store_file("games/{key}", stored.bytes)
  }

  tab.click("Order book")
  expected: List<Text> = ["Nibble: 1 finished (0 unaided), 0 begun", "No. 1: finished", no_slices]
  expect test_tabs.becomes_true(1s, () => book_lines(tab)[..3] == expected)
  tab.store_file("games/nibble-9999", saved_text("B1").bytes)
  expect book_lines(tab)[1] == "No. 9999: 1 nut shaded"
}

test "a hint begins a game whose count is unknown" {
  tab = open_game()
  tab.store_file("games/nibble-1", saved_text("").bytes)
  expect book_rows(tab).is_empty()
  press_h(tab, 1)
  expect book_rows(tab) == ["No. 1: 0 nuts shaded"]
}

test "no key reaches the slab behind the book, and the present puzzle's row changes nothing" {
  set_time_limit(120s)
  tab = open_game()
  click_cells(tab, "D1")
  press_h(tab, 1)
  tab.click("Order book")
  for key in "h n x 5 backspace delete ctrl+z down n tab h escape".split(' ') {
    expect book_lines(tab)[1] == "No. 1: 1 nut shaded, 1 hint"
    tab.press(key)
  }

  expect tab.is_focused("Order book") and tab.is_visible("Show me")
  tab.press("enter")
  tab.press_in("No. 1: 1 nut shaded, 1 hint", "enter")
  expect tab.count(css("dialog")) == 0 and tab.is_visible("Show me")
  tab.click("Undo")
  expect tab.name_of(cell("D1")) == "D1" and tab.is_disabled("Undo")
}

test "the arrows go from row to row, and the page keys from portion to portion" {
  set_time_limit(120s)
  tab = open_game("/?portion=feast&number=7")
  press_h(tab, 1)
  for number in 1..=3 {
    tab.store_file("games/nibble-{number}", saved_text("B1").bytes)
  }

  tab.click("Order book")
  for (key, row) in [
    ("down", "No. 1: 1 nut shaded"),
    ("down", "No. 2: 1 nut shaded"),
    ("pagedown", "No. 7: 0 nuts shaded, 1 hint"),
    ("up", "No. 3: 1 nut shaded"),
    ("end", "No. 7: 0 nuts shaded, 1 hint"),
    ("pageup", "No. 1: 1 nut shaded"),
    ("up", "No. 1: 1 nut shaded"),
    ("tab", "Remove Nibble no. 1"),
    ("down", "No. 2: 1 nut shaded"),
    ("tab", "Remove Nibble no. 2"),
    ("pagedown", "No. 7: 0 nuts shaded, 1 hint"),
    ("tab", "Remove Feast no. 7"),
    ("pageup", "No. 1: 1 nut shaded"),
    ("tab", "Remove Nibble no. 1"),
    ("tab", "No. 2: 1 nut shaded"),
  ] {
    tab.press(key)
    expect tab.is_focused(row)
  }

  tab.press("space")
  expect tab.is_visible("Nibble no. 2")
}

test "the open book follows another tab's play" {
  (reader, player) = (open_game(), open_game("/?portion=nibble&number=2"))
  reader.click("Order book")
  click_cells(player, "B1")
  expect book_lines(reader)[1] == "No. 2: 1 nut shaded"
}

test "the book fits a phone" {
  set_time_limit(120s)
  tab = open_game()
  tab.resize(390, 600)
  for number in 9980..=9999 {
    tab.store_file("games/nibble-{number}", saved_text("", was_solved: true).bytes)
  }

  tab.store_file("games/nibble-9979", saved_text("", hints: 1000).bytes)
  tab.click("Order book")
  expect tab.is_visible("Remove Nibble no. 9979")
  box = tab.bounding_box(css(".book"))
  expect 0.0 <= box.x <= 390.0 - box.width and 0.0 <= box.y <= 600.0 - box.height
  expect not tab.overflows_horizontally(css("html, .book, .book *"))
  tab.click("No. 9999: finished")
  expect tab.is_visible("Nibble no. 9999")
}
