import test_tabs { BrowserTab, css }
import ./fixtures { copy_text, saved_text }
import ./playing {
  book_lines, book_rows, cell, click_cells, marked_cells, nuts, open_game, press_h, remove,
  start_over, verdict,
}

with test_tabs

fn saved_copy(tab: BrowserTab) -> Text {
  tab.click("Order book")
  tab.click("Save a copy")
  tab.press("escape")
  (tab.downloads().last() else panic("a file is downloaded")).text()
}

const loaded = "The copy is loaded."

// Returns what the book says, and closes it.
fn load(tab: BrowserTab, contents: [u8]) -> Text {
  tab.add_file("copy.json", "application/json", contents)
  tab.click("Order book")
  expect tab.is_visible("A copy takes your games to another browser.")
  tab.type(css(".book input[type=file]"), "copy.json")
  expect test_tabs.becomes_true(1s, () => not tab.is_visible("Loading the copy…"))
  said = tab.texts(css(".outcome")).join("")
  tab.press("escape")
  said
}

// A copy of one nibble, whose game is given as its nuts and its count.
fn copy_with(names: Str, hints: Int?, was_solved: Bool = false) -> Text {
  copy_text([("nibble-1", saved_text(names, was_solved: was_solved, hints: hints))])
}

test "a copy has every game, even one that can't be read" {
  tab = open_game()
  press_h(tab, 1)
  click_cells(tab, "D1")
  tab.store_file("games/nibble-2", saved_text("B1 C2 E3", was_solved: true).bytes)
  tab.store_file("games/feast-3", "crumbs".bytes)
  games = parcel.unpack(saved_copy(tab)) else panic("it's a copy")
  found = games.map((order, it) => "{order.name()} {it.sheet.nut_count()} {it.hints else -1}")
  expect found.sorted() == ["Feast no. 3 0 -1", "Nibble no. 1 1 1", "Nibble no. 2 3 -1"]
  expect tab.downloads().size == 1
}

test "a copy from another browser is merged, and loading it again changes nothing" {
  set_time_limit(120s)
  home = open_game("/", browser: "home")
  press_h(home, 10)
  home.click("Next puzzle")
  click_cells(home, "B1")
  home.visit("/?portion=feast&number=7")
  click_cells(home, "B1 D2")
  copied = saved_copy(home)

  tab = open_game()
  click_cells(tab, "D1")
  for name in ["Next puzzle", "Run syrup over my guess", "Hint"] { tab.click(name) }
  for _ in 0..2 {
    expect load(tab, copied.bytes) == loaded
    expect book_rows(tab)
      == ["No. 2: 1 nut shaded, 1 hint", "No. 1: finished with 5 hints", "No. 7: 2 nuts shaded"]
    expect tab.is_visible("Nibble no. 2") and nuts(tab) == "B1" and tab.is_visible("Hint")
    expect not tab.is_checked("Run syrup over my guess")
  }

  tab.reload()
  expect nuts(tab) == "B1"
  tab.click("Previous puzzle")
  expect nuts(tab) == "D1" and marked_cells(tab) == 1
}

test "a file that isn't a whole copy changes nothing" {
  set_time_limit(120s)
  tab = open_game()
  click_cells(tab, "D1")
  whole = copy_with("B1", 3, was_solved: true).bytes
  files: List<List<u8>> = [[], "hello".bytes, whole[..whole.size / 2], [0xff, 0xfe]]
  for contents in files {
    expect load(tab, contents) == "That file isn't a copy of an order book."
  }

  expect book_rows(tab) == ["No. 1: 1 nut shaded"]
  tab.click("Undo")
  expect nuts(tab) == ""
}

test "Undo and the hint last unless the copy changes the marks" {
  set_time_limit(120s)
  tab = open_game()
  click_cells(tab, "D1")
  press_h(tab, 1)
  expect load(tab, copy_with("B1", 3).bytes) == loaded
  expect nuts(tab) == "D1" and tab.is_visible("Show me")
  start_over(tab)
  expect tab.is_enabled("Undo") and book_rows(tab) == ["No. 1: 0 nuts shaded, 3 hints"]
  expect load(tab, copy_with("B1", 3).bytes) == loaded
  expect nuts(tab) == "B1" and tab.is_disabled("Undo")
}

test "a copy's count replaces an unaided finish's, and no copy brings that back" {
  set_time_limit(120s)
  tab = open_game()
  click_cells(tab, "D1 C2 D3")
  steps: List<(Int?, Text)> = [
    (2, "Finished with 2 hints."),
    (0, "Finished with 2 hints."),
    (none, "Finished."),
    (0, "Finished."),
  ]
  for (hints, said) in steps {
    expect load(tab, copy_with("", hints).bytes) == loaded and verdict(tab) == said
  }
}

// D2 is a sample, and A1 is on the rim.
test "a sheet that doesn't fit is damaged, whether it's mine or the copy's" {
  set_time_limit(120s)
  (mine, theirs, kept) = each(
    (none, "B1 D2", ""),
    (some("E3"), "B1 D2", "E3"),
    (some("E3"), "A1", "E3"),
    (some("D2"), "B1", "B1"),
  )
  tab = open_game()
  if mine is some(names) {
    tab.store_file("games/nibble-1", saved_text(names, hints: 0).bytes)
  }

  expect load(tab, copy_with(theirs, 0, was_solved: true).bytes) == loaded
  expect nuts(tab) == kept and book_rows(tab) == ["No. 1: finished"]
}

test "a copy that's loaded in one tab reaches another, and keeps its marks" {
  set_time_limit(120s)
  (loader, player) = (open_game("/?portion=slice&number=1"), open_game("/?portion=nibble&number=1"))
  click_cells(player, "D1")
  expect load(loader, copy_with("B1", 2).bytes) == loaded
  click_cells(player, "C2 D3")
  expect verdict(player) == "Finished with 2 hints."
}

test "a mark that another tab makes while a copy is loading is kept" {
  set_time_limit(120s)
  (loader, player) = (open_game(), open_game())
  press_h(player, 1)
  loader.add_file("copy.json", "application/json", copy_with("B1", 2).bytes)
  loader.click("Order book")
  loader.type(css(".book input[type=file]"), "copy.json")
  player.click(cell("D1"))
  expect loader.is_visible("Loading the copy…")
  expect test_tabs.becomes_true(1s, () => loader.is_visible(loaded))
  expect nuts(player) == "D1" and book_rows(player) == ["No. 1: 1 nut shaded, 2 hints"]
}

test "the last counted hint is still free in the browser that a copy goes to" {
  set_time_limit(120s)
  (home, tab) = (open_game("/", browser: "home"), open_game())
  press_h(home, 1)
  expect load(tab, saved_copy(home).bytes) == loaded
  press_h(tab, 1)
  expect book_rows(tab) == ["No. 1: 0 nuts shaded, 1 hint"]
}

test "a copy from after a removal gives no row, and one from before brings it back" {
  set_time_limit(120s)
  home = open_game("/?portion=feast&number=7", browser: "home")
  click_cells(home, "B1 D2")
  before = saved_copy(home)
  remove(home, "Feast no. 7")
  tab = open_game()
  expect load(tab, saved_copy(home).bytes) == loaded and book_rows(tab).is_empty()
  expect load(home, before.bytes) == loaded and book_rows(home) == ["No. 7: 2 nuts shaded"]
  expect home.is_visible("B1, nut") and home.is_visible("D2, nut")
}

test "a removed puzzle's hints travel without a row, and don't end Undo there" {
  set_time_limit(120s)
  (home, tab) = (open_game("/", browser: "home"), open_game())
  press_h(home, 1)
  before = saved_copy(home)
  remove(home, "Nibble no. 1")
  expect load(home, before.bytes) == loaded and book_rows(home).is_empty()

  click_cells(tab, "B1 B1")
  expect load(tab, saved_copy(home).bytes) == loaded and book_rows(tab).is_empty()
  expect tab.is_enabled("Undo")
  click_cells(tab, "D1 C2 D3")
  expect verdict(tab) == "Finished with 1 hint."
}

const not_stored = "The copy couldn't be saved on this device."

test "a copy isn't called loaded while the disk is full" {
  set_time_limit(120s)
  copied = copy_text([("nibble-2", saved_text("B1", hints: 0))])
  tab = open_game()
  tab.set_storage_full(true)
  always(() => not tab.is_visible(loaded), () => { expect load(tab, copied.bytes) == not_stored })

  tab.set_storage_full(false)
  tab.reload()
  expect load(tab, copied.bytes) == loaded
  tab.reload()
  expect book_rows(tab) == ["No. 2: 1 nut shaded"]
}

// Either way, the tab may already show the copy's mark without having stored it.
type Earlier = nothing | failed_load | failed_mark

test "a copy is there after a reload exactly if the book says that it's loaded" {
  set_time_limit(120s)
  (earlier, has_room) = (Earlier.all[each(0..3)], each(false, true))
  copied = copy_with("B1", 0).bytes
  tab = open_game()
  tab.set_storage_full(true)
  match earlier {
    :nothing => {}
    :failed_load => _ = load(tab, copied)
    :failed_mark => click_cells(tab, "B1")
  }

  tab.set_storage_full(not has_room)
  said = load(tab, copied)
  tab.reload()
  expect (said, nuts(tab)) == if has_room { (loaded, "B1") } else { (not_stored, "") }
}

test "a failure that comes after the book is closed is told once it's opened" {
  set_time_limit(120s)
  tab = open_game()
  click_cells(tab, "D1")
  tab.set_storage_full(true)
  tab.add_file("copy.json", "application/json", copy_with("B1", 2).bytes)
  tab.click("Order book")
  tab.type(css(".book input[type=file]"), "copy.json")
  expect tab.is_visible("Loading the copy…")
  tab.click("Close")
  test_tabs.wait(1s)
  for is_first_look in [true, false] {
    tab.click("Order book")
    expect tab.is_visible(not_stored) == is_first_look
    expect book_lines(tab)[1] == "No. 1: 1 nut shaded"
    tab.click("Close")
  }
}

test "a copy's marks stay cleared after a reload, and its finish is counted once" {
  set_time_limit(120s)
  was_solved = each(false, true)
  tab = open_game()
  expect load(tab, copy_with("B1", 2, was_solved: was_solved).bytes) == loaded
  expect tab.is_visible("1 finished in all") == was_solved
  if was_solved { start_over(tab) } else { remove(tab, "Nibble no. 1") }
  tab.reload()
  expect nuts(tab) == "" and tab.is_visible("1 finished in all") == was_solved
  expect book_rows(tab).join("") == if was_solved { "No. 1: finished with 2 hints" } else { "" }
}

test "a copy that changes nothing takes no room" {
  set_time_limit(120s)
  tab = open_game()
  click_cells(tab, "D1")
  for is_full in [false, true] {
    tab.set_storage_full(is_full)
    expect load(tab, copy_with("B1", 2).bytes) == loaded
  }
}

test "a stored load that's damaged doesn't stop play, or the next load" {
  set_time_limit(120s)
  tab = open_game()
  tab.store_file("loads/000000000-crumbs", [0xff, 0xfe])
  expect load(tab, copy_with("B1", 2).bytes) == loaded
  click_cells(tab, "D1")
  tab.reload()
  expect book_rows(tab) == ["No. 1: 2 nuts shaded, 2 hints"]
}

test "a counted hint's question gets a moment to be seen before a load takes it away" {
  set_time_limit(120s)
  player = open_game()
  loader = if each(false, true) { player } else { open_game() }
  press_h(player, 1)
  loader.add_file("copy.json", "application/json", copy_with("D1 C2 D3", 0, was_solved: true).bytes)
  loader.click("Order book")
  loader.type(css(".book input[type=file]"), "copy.json")
  loader.click("Close")
  test_tabs.wait(500ms)
  expect player.is_visible("Show me")
  test_tabs.wait(500ms)
  expect verdict(player) == "Finished with 1 hint."
}
