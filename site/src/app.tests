import test_tabs { css, open_tab }
import ./playing { book_rows, cell, click_cells, headline, next_frame, open_game, verdict }

with test_tabs

test "the page opens on the first nibble" {
  tab = open_tab("/")
  expect tab.name_of(css("canvas")) == "Spoonfuls: 7, 5, 6, 4, 7, 2. Puddles: 7, 9, 2, 0, 11, 2."
}

test "README.md's example runs as it's shown" {
  tab = open_game("/?portion=nibble&number=1")
  expect headline(tab) == "0 of 3 nuts shaded"
  click_cells(tab, "D1")
  expect tab.is_visible("3 of 6 puddles and 0 of 2 samples match.")
  click_cells(tab, "C2 D3")
  expect headline(tab) == "Soaked through!" and verdict(tab) == "Finished unaided."
  expect book_rows(tab) == ["No. 1: finished unaided"]
}

test "the rules show an example, and keys don't reach the slab behind them" {
  tab = open_game()
  click_cells(tab, "B1")
  tab.click("How to play")
  next_frame()
  picture = tab.bounding_box(css(".help canvas"))
  expect playing.is_green(
    tab.color_at(css(".help canvas"), picture.width * 0.4, picture.height * 0.57)
  )
  tab.press("n")
  tab.press("escape")
  expect tab.count(css("dialog")) == 0 and tab.name_of(cell("B1")) == "B1, nut"
}

test "the rules explain the count and the book" {
  tab = open_game()
  tab.click("How to play")
  for words in [
    "counts your hints",
    "The order book lists",
    "To remove a begun puzzle",
    "Load a copy",
  ] {
    expect tab.has_text(css(".help"), words)
  }
}

test "the largest portion fits a phone, and takes taps" {
  tab = open_game("/?portion=feast&number=1")
  tab.resize(360, 740)
  tab.tap("Pencil")
  tab.tap(cell("K6"))
  tab.tap("7")
  expect tab.name_of(cell("K6")) == "K6, penciled 7"
  expect not tab.overflows_horizontally(css("html"))
}

test "the slab doesn't move when the panel outgrows a short window" {
  tab = open_game()
  tab.resize(1280, 600)
  before = tab.bounding_box(cell("A1"))
  tab.click("Pencil")
  expect tab.bounding_box(cell("A1")) == before
}

test "clicking and typing at random breaks nothing" {
  set_time_limit(120s)
  tab = open_game()
  tab.set_frame_rate(1)
  tab.run_random_steps(80)
}
