import test_tabs { BrowserTab, css, wait }
import ./playing {
  click_cells, color_in, is_green, is_red, is_syrup, message, next_frame, open_game,
}

with test_tabs

const columns = ["A", "B", "C", "D", "E", "F"]

// It looks in two places, since a glint may be passing over one.
fn wet_columns(tab: BrowserTab, row: Int) -> Text {
  columns
    .filter(
      column => [0.37, 0.49].any(down => is_syrup(color_in(tab, "{column}{row}", down: down)))
    )
    .join("")
}

fn ticked_puddles(tab: BrowserTab) -> Text {
  columns.filter(column => is_green(color_in(tab, "{column}3", down: 2.19))).join("")
}

test "the syrup parts round a shaded nut, and matching puddles are ticked" {
  tab = open_game()
  expect wet_columns(tab, 1) == "ABCDEF" and ticked_puddles(tab) == "AF"
  click_cells(tab, "D1 C2")
  expect wet_columns(tab, 1) == "ABCEF" and ticked_puddles(tab) == "ABF"
  expect tab.is_visible("3 of 6 puddles and 1 of 2 samples match.")
  expect is_green(color_in(tab, "D2", across: 0.29, down: 0.4))
  expect is_red(color_in(tab, "C3", across: 0.29, down: 0.41))
}

test "a nut that can't halve its syrup is tagged" {
  tab = open_game()
  click_cells(tab, "B1 D1")
  expect tab.has_text(css(".panel"), "So far B1 gets 5, which won't halve.")
  expect is_red(color_in(tab, "B1", across: 0.2, down: 0.42))
  expect not is_red(color_in(tab, "D1", across: 0.2, down: 0.42))
}

test "the running syrup can be turned off" {
  tab = open_game()
  tab.click("Run syrup over my guess")
  next_frame()
  expect wet_columns(tab, 1) == "" and ticked_puddles(tab) == ""
}

fn is_soaked(tab: BrowserTab, name: Str) -> Bool {
  color_in(tab, name, across: -0.35, down: 0.25).b < 110
}

test "a finished slice soaks slowly from the top, and dries if that's undone" {
  tab = open_game()
  click_cells(tab, "D1 C2 D3")
  expect message(tab) == "You found all 3 nuts, and all 31 drops are accounted for."
  expect not is_soaked(tab, "B1")
  wait(2500ms)
  expect is_soaked(tab, "B1") and not is_soaked(tab, "B3")
  wait(3s)
  expect is_soaked(tab, "B3") and ticked_puddles(tab) == "ABCDEF"
  tab.click("Undo")
  next_frame()
  expect not is_soaked(tab, "B1")
}

test "with reduced motion, the slice is soaked at once" {
  tab = open_game()
  tab.set_reduced_motion(true)
  click_cells(tab, "D1 C2 D3")
  expect is_soaked(tab, "B3")
}

test "the slab is painted afresh when the window changes size" {
  tab = open_game()
  tab.resize(390, 800, pixel_ratio: 3.0)
  next_frame()
  pastry = color_in(tab, "E3", across: 0.35, down: 0.3)
  expect pastry.a == 255 and pastry.b > 130
}
