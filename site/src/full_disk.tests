// Playing, and loading a copy, while nothing can be stored.
import test_tabs
import ./copying { choose_copy, copy_with, load, loaded, not_stored, under_way }
import ./fixtures { copy_text, saved_text }
import ./playing { book_lines, book_rows, click_cells, headline, nuts, open_game, press_h, verdict }

with test_tabs

test "the game can be played when nothing can be saved" {
  tab = open_game()
  tab.set_storage_full(true)
  click_cells(tab, "D1 C2 D3")
  expect headline(tab) == "Soaked through!"
}

test "hints count while nothing can be saved" {
  tab = open_game()
  tab.set_storage_full(true)
  press_h(tab, 10)
  expect verdict(tab) == "Finished with 5 hints."
}

test "a copy isn't called loaded while the disk is full" {
  set_time_limit(120s)
  copied = copy_text([("nibble-2", saved_text("B1", hints: 0))])
  tab = open_game()
  tab.set_storage_full(true)
  always(() => not tab.is_visible(loaded), () => { expect load(tab, copied.bytes) == not_stored })

  tab.set_storage_full(false)
  tab.reload()
  expect load(tab, copied.bytes) == loaded
  tab.reload()
  expect book_rows(tab) == ["No. 2: 1 nut shaded"]
}

// What the full disk has refused already. After a failed mark, the tab shows the copy's nut without
// having stored it, so the load seems to change nothing. A failed load shows nothing.
type Earlier = nothing | failed_load | failed_mark

test "a copy is there after a reload exactly if the book says that it's loaded" {
  set_time_limit(120s)
  (earlier, has_room) = (Earlier.all[each(0..3)], each(false, true))
  copied = copy_with("B1", 0).bytes
  tab = open_game()
  tab.set_storage_full(true)
  match earlier {
    :nothing => {}
    :failed_load => _ = load(tab, copied)
    :failed_mark => click_cells(tab, "B1")
  }

  tab.set_storage_full(not has_room)
  said = load(tab, copied)
  tab.reload()
  expect (said, nuts(tab)) == if has_room { (loaded, "B1") } else { (not_stored, "") }
}

test "a failure that comes after the book is closed is told once it's opened" {
  set_time_limit(120s)
  tab = open_game()
  click_cells(tab, "D1")
  tab.set_storage_full(true)
  choose_copy(tab, copy_with("B1", 2).bytes)
  expect tab.is_visible(under_way)
  tab.click("Close")
  test_tabs.wait(1s)
  for is_first_look in [true, false] {
    tab.click("Order book")
    expect tab.is_visible(not_stored) == is_first_look
    expect book_lines(tab)[1] == "No. 1: 1 nut shaded"
    tab.click("Close")
  }
}
