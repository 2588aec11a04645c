// Helpers for page tests that save a copy or load one.
import test_tabs { BrowserTab, css }
import ./fixtures { copy_text, saved_text }

pub const under_way = "Loading the copy…"
pub const loaded = "The copy is loaded."
pub const not_stored = "The copy couldn't be saved on this device."

// A copy of the first nibble alone, whose game is given as its nuts and its count.
pub fn copy_with(names: Str, hints: Int?, was_solved: Bool = false) -> Text {
  copy_text([("nibble-1", saved_text(names, was_solved: was_solved, hints: hints))])
}

// Opens the book, saves a copy and closes it.
pub fn saved_copy(tab: BrowserTab) -> Text {
  tab.click("Order book")
  tab.click("Save a copy")
  tab.press("escape")
  (tab.downloads().last() else panic("a file is downloaded")).text()
}

// Opens the book and chooses a file, without waiting for it to load.
pub fn choose_copy(tab: BrowserTab, contents: [u8]) {
  tab.add_file("copy.json", "application/json", contents)
  tab.click("Order book")
  expect tab.is_visible("A copy takes your games to another browser.")
  tab.type(css(".book input[type=file]"), "copy.json")
}

// Loads a file, closes the book, and returns what the book said.
pub fn load(tab: BrowserTab, contents: [u8]) -> Text {
  choose_copy(tab, contents)
  expect test_tabs.becomes_true(1s, () => not tab.is_visible(under_way))
  said = tab.texts(css(".outcome")).join("")
  tab.press("escape")
  said
}
