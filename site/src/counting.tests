import test_tabs { BrowserTab }
import ./fixtures { played, removed, saved_text }
import ./playing { click_cells, headline, open_game, press_h, start_over, verdict }

test "a removed game keeps its count, and even a free hint begins it again" {
  hints: Size? = each(some(2), none)
  var game = removed(played(hints, is_blank: true))
  expect not game.is_begun() and game.hints == hints
  expect not count_hint(edit game)
  expect game.is_begun() and game.hints == hints
}

test "only a hint that's tallied after a removal undoes it" {
  (tallied, is_back) = each((1, false), (2, false), (3, true))
  var game = removed(played(2))
  catch_up(edit game, tallied)
  expect game.is_begun() == is_back
}

test "hints that are owed are added to the count once, unless the game is finished" {
  (order, was_solved) = (Order {}, each(false, true))
  var tally = Tally {}
  tally.add_hint(order, 1)
  for _ in 0..2 { tally.owe_hint(order) }
  for _ in 0..2 { tally.settle(order, SavedGame { ..played(3), was_solved }) }
  expect tally.of(order) == if was_solved { 1 } else { 5 }
}

// The page tests read the count from the finished slip.
fn finish(tab: BrowserTab) -> Text {
  click_cells(tab, "D1 C2 D3")
  verdict(tab)
}

test "hints after the first finish don't count" with test_tabs {
  tab = open_game()
  expect finish(tab) == "Finished unaided."
  start_over(tab)
  press_h(tab, 10)
  expect headline(tab) == "Soaked through!" and verdict(tab) == "Finished unaided."
}

test "each question counts, and its answer is free" with test_tabs {
  tab = open_game()
  press_h(tab, 10)
  expect verdict(tab) == "Finished with 5 hints."
  expect tab.count(test_tabs.css(".slip p")) == 4
}

test "asking again with the same marks is free, even after a reload or Undo" with test_tabs {
  tab = open_game()
  for key in ["h", "escape"] { tab.press(key) }
  tab.reload()
  press_h(tab, 2)
  tab.click("Undo")
  press_h(tab, 1)
  expect finish(tab) == "Finished with 1 hint."
}

test "only the last counted hint is free again, and one about a wrong mark counts" with test_tabs {
  tab = open_game()
  press_h(tab, 1)
  click_cells(tab, "B1")
  press_h(tab, 1)
  start_over(tab)
  press_h(tab, 1)
  tab.reload()
  expect finish(tab) == "Finished with 3 hints."
}

test "each puzzle has its own count" with test_tabs {
  tab = open_game("/?portion=nibble&number=2")
  press_h(tab, 1)
  tab.click("Previous puzzle")
  expect finish(tab) == "Finished unaided."
}

test "hints in two tabs add up, and don't end each other's Undo" with test_tabs {
  (first, second) = (open_game(), open_game())
  for tab in [first, second] { press_h(tab, 1) }
  click_cells(first, "D1")
  press_h(second, 1)
  first.click("Undo")
  expect finish(first) == "Finished with 2 hints." and verdict(second) == verdict(first)
}

test "a game that's old or damaged has an unknown count for good" with test_tabs {
  set_time_limit(120s)
  stored = each(saved_text(""), "crumbs", saved_text("D2", hints: 0), saved_text("A1", hints: 0))
  tab = open_game()
  tab.store_file("games/nibble-1", stored.bytes)
  press_h(tab, 1)
  tab.reload()
  expect finish(tab) == "Finished."
}

test "a hint still counts if another tab's save overwrites its game" with test_tabs {
  tab = open_game()
  click_cells(tab, "B1 B1")
  before = tab.stored_file("games/nibble-1") else panic("a mark is saved")
  press_h(tab, 3)
  tab.store_file("games/nibble-1", before.body)
  tab.reload()
  expect finish(tab) == "Finished with 2 hints."
}
