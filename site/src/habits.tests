import test_tabs
import ./playing { click_cells, headline, open_game }

with test_tabs

test "each puzzle keeps its marks, and each portion its place" {
  tab = open_game()
  click_cells(tab, "D1 C2")
  tab.click("Next puzzle")
  expect headline(tab) == "0 of 3 nuts shaded"
  tab.click("Slice")
  tab.click("Nibble")
  expect tab.is_visible("Nibble no. 2")
  tab.click("Previous puzzle")
  expect tab.is_visible("D1, nut") and tab.is_visible("C2, nut")
}

test "a later visit goes on from where the player was" {
  tab = open_game("/?portion=slice&number=1")
  click_cells(tab, "B1")
  tab.click("Run syrup over my guess")
  tab.visit("/")
  expect tab.is_visible("Slice no. 1") and tab.is_visible("B1, nut")
  expect not tab.is_checked("Run syrup over my guess")
}
