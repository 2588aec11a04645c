import test_tabs { BrowserTab, css }
import ./playing { click_cells, open_game }

with test_tabs

const first_nibble_notice = "That link names no puzzle, so here is Nibble no. 1."

fn notice(tab: BrowserTab) -> Text { tab.texts(css(".warning")).join(" ") }

test "a link that names no puzzle says which one opened, until the next mark" {
  set_time_limit(120s)
  query = each(
    "portion=feast&number=10000",
    "portion=slice&number=0",
    "portion=slice&number=x",
    "portion=banquet&number=3",
    "portion=pie&number=2",
    "portion=feast",
    "number=3",
    "number=",
  )
  tab = open_game("/?{query}")
  expect tab.is_visible("Nibble no. 1") and notice(tab) == first_nibble_notice
  click_cells(tab, "D1")
  expect notice(tab) == ""
  tab.click("Undo")
  expect notice(tab) == ""
}

test "a good link gives no notice, and nor does an address with no portion or number" {
  expect notice(open_game(each("/", "/?from=friend", "/?portion=slice&number=3"))) == ""
}

test "the notice names the puzzle that the player was last on, and outlasts its marks loading" {
  tab = open_game("/?portion=slice&number=1")
  click_cells(tab, "B1")
  tab.visit("/?portion=feast&number=0")
  expect tab.is_visible("B1, nut")
  expect notice(tab) == "That link names no puzzle, so here is Slice no. 1."
}

test "the notice stays while nothing is marked, and goes for good with a change of puzzle" {
  tab = open_game("/?portion=feast")
  click_cells(tab, "A1")
  for name in ["Hint", "Start over", "Nibble"] { tab.click(name) }
  tab.type("Puzzle number", "1")
  tab.press_in("Puzzle number", "enter")
  expect notice(tab) == first_nibble_notice
  for name in ["Next puzzle", "Previous puzzle"] {
    tab.click(name)
    expect notice(tab) == ""
  }
}

// bakery.tests pins the puzzles in native code, and the page bakes them in JavaScript.
test "an address opens the same puzzle in the browser" {
  tab = open_game("/?portion=platter&number=9999")
  expect tab.name_of(css("canvas"))
    == "Spoonfuls: 9, 4, 8, 8, 8, 8, 8, 9, 8. Puddles: 16, 0, 6, 0, 17, 7, 8, 0, 16."
  for (name, drops) in [("A4", 13), ("B1", 8), ("E4", 17), ("G4", 8)] {
    expect tab.is_visible("{name}, sample of {drops}")
  }

  expect tab.count(css(".cells [aria-label*=sample]")) == 4
}
