import test_tabs { css, open_tab }
import ./playing { cell, click_cells, next_frame, open_game }

with test_tabs

test "the page opens on the first nibble" {
  tab = open_tab("/")
  expect tab.name_of(css("canvas")) == "Spoonfuls: 7, 5, 6, 4, 7, 2. Puddles: 7, 9, 2, 0, 11, 2."
}

test "the rules show an example, and keys don't reach the slab behind them" {
  tab = open_game()
  click_cells(tab, "B1")
  tab.click("How to play")
  next_frame()
  picture = tab.bounding_box(css(".help canvas"))
  expect playing.is_green(
    tab.color_at(css(".help canvas"), picture.width * 0.4, picture.height * 0.57)
  )
  tab.press("n")
  tab.press("escape")
  expect tab.count(css("dialog")) == 0 and tab.name_of(cell("B1")) == "B1, nut"
}
