// Helpers for page tests. Most of those play the first nibble, which is:
//
//        7  5  6  4  7  2
//     1  .  .  .  o  .  .
//     2  .  .  o (4) .  .
//     3  .  . (2) o  .  .
//        7  9  2  0 11  2
import test_tabs { BrowserTab, TestColor, css, open_tab }
import ./bakery { Portion }

pub fn open_game(address: Str = "/", browser: Str = "tab") -> BrowserTab {
  tab = open_tab(address, browser: browser)
  tab.set_frame_rate(10)
  next_frame()
  tab
}

pub fn next_frame() { test_tabs.wait(100ms) }

pub fn cell(name: Str) -> Text { css("#cell-{name}") }

pub fn click_cells(tab: BrowserTab, names: Str) {
  for name in names.split(' ') { tab.click(cell(name)) }
  next_frame()
}

// The shaded cells, such as "D1 C2", if the open puzzle is a nibble.
pub fn nuts(tab: BrowserTab) -> Text {
  cells = Portion.nibble.shape().cells().map(it => it.name())
  cells.filter(name => tab.name_of(cell(name)).ends_with("nut")).join(" ")
}

// How many cells have a nut, a cross or a penciled amount.
pub fn marked_cells(tab: BrowserTab) -> Int {
  tab.count(css(".cells [aria-label*=',']:not([aria-label*=sample])"))
}

pub fn start_over(tab: BrowserTab) {
  tab.click("Start over")
  tab.click("Clear")
}

pub fn headline(tab: BrowserTab) -> Text { tab.texts(css(".slip h2")).join(" ") }
pub fn message(tab: BrowserTab) -> Text { tab.texts(css(".slip p")).join(" ") }
pub fn verdict(tab: BrowserTab) -> Text { tab.texts(css(".slip .verdict")).join(" ") }

pub fn press_h(tab: BrowserTab, times: Int) {
  for _ in 0..times { tab.press("h") }
}

// The open book's headings and rows, from top to bottom.
pub fn book_lines(tab: BrowserTab) -> List<Text> { tab.texts(css(".book h3, .book li")) }

// Opens the book, reads its rows and closes it.
pub fn book_rows(tab: BrowserTab) -> List<Text> {
  tab.click("Order book")
  rows = tab.texts(css(".book li"))
  tab.press("escape")
  rows
}

// Opens the book, takes a puzzle such as "Feast no. 7" off it, and closes it.
pub fn remove(tab: BrowserTab, name: Str) {
  for label in ["Order book", "Remove {name}", "Clear", "Close"] { tab.click(label) }
}

// The canvas's color near the middle of a cell. The offsets are in cells.
pub fn color_in(tab: BrowserTab, name: Str, across: F64 = 0.0, down: F64 = 0.0) -> TestColor {
  (canvas, box) = (tab.bounding_box(css(".board canvas")), tab.bounding_box(cell(name)))
  x = box.x - canvas.x + box.width * (0.5 + across)
  y = box.y - canvas.y + box.height * (0.5 + down)
  tab.color_at(css(".board canvas"), x, y)
}

pub fn is_green(color: TestColor) -> Bool { color.g > color.r and color.g > color.b + 60 }
pub fn is_teal(color: TestColor) -> Bool { color.r < 60 and color.b > 80 }
pub fn is_syrup(color: TestColor) -> Bool { color.r > 190 and color.g > 110 and color.b < 90 }
pub fn is_red(color: TestColor) -> Bool { color.r > 150 and color.g < 80 }
