import test_tabs { BrowserTab, css, wait }
import ./bakery { Order, Portion, Puzzle, bake }
import ./fixtures { names }
import ./paint/soak
import ./playing {
  click_cells, color_in, is_green, is_red, is_syrup, is_teal, message, next_frame, open_game,
}

with test_tabs

const columns = ["A", "B", "C", "D", "E", "F"]

// It looks in two places, since a glint may be passing over one.
fn is_wet(tab: BrowserTab, name: Str) -> Bool {
  [0.37, 0.49].any(down => is_syrup(color_in(tab, name, down: down)))
}

fn wet_columns(tab: BrowserTab, row: Int) -> Text {
  columns.filter(column => is_wet(tab, "{column}{row}")).join("")
}

// Whether the puddle under a cell of the lowest layer is ticked.
fn is_ticked_under(tab: BrowserTab, name: Str) -> Bool { is_green(color_in(tab, name, down: 2.19)) }

fn ticked_puddles(tab: BrowserTab) -> Text {
  columns.filter(column => is_ticked_under(tab, "{column}3")).join("")
}

test "the syrup parts round a shaded nut, and matching puddles are ticked" {
  tab = open_game()
  expect wet_columns(tab, 1) == "ABCDEF" and ticked_puddles(tab) == "AF"
  click_cells(tab, "D1 C2")
  expect wet_columns(tab, 1) == "ABCEF" and ticked_puddles(tab) == "ABF"
  expect tab.is_visible("3 of 6 puddles and 1 of 2 samples match.")
  expect is_green(color_in(tab, "D2", across: 0.29, down: 0.4))
  expect is_red(color_in(tab, "C3", across: 0.29, down: 0.41))
}

// It looks all along the line, since there are gaps between the letters.
fn has_figure_under(tab: BrowserTab, name: Str) -> Bool {
  List
    .filled_by(12, i => color_in(tab, name, across: 0.03 * F64(i - 6), down: 2.3))
    .any(color => color.a > 200 and color.r > color.g + 50)
}

test "a red figure is written under each puddle that doesn't match, and no other" {
  set_time_limit(120s)
  tab = open_game()
  click_cells(tab, "D1")
  expect columns.filter(column => has_figure_under(tab, "{column}3")).join("") == "BCE"
}

test "a nut that can't halve its syrup is tagged" {
  tab = open_game()
  click_cells(tab, "B1 D1")
  expect tab.has_text(css(".panel"), "So far B1 gets 5, which won't halve.")
  expect is_red(color_in(tab, "B1", across: 0.2, down: 0.42))
  expect not is_red(color_in(tab, "D1", across: 0.2, down: 0.42))
}

test "the report under the switch counts the stuck drops, and the rules explain them" {
  tab = open_game()
  click_cells(tab, "B1")
  expect tab.is_visible(
    "1 of 6 puddles and 1 of 2 samples match. So far B1 gets 5, which won't halve. 1 drop is stuck on an odd nut."
  )
  click_cells(tab, "E1")
  expect tab.has_text(css(".panel"), "which won't halve. 2 drops are stuck on odd nuts.")
  tab.click("How to play")
  expect tab.has_text(css(".help"), "gets an odd amount holds back one drop")
}

test "the running syrup can be turned off" {
  tab = open_game()
  tab.click("Run syrup over my guess")
  next_frame()
  expect wet_columns(tab, 1) == "" and ticked_puddles(tab) == ""
}

fn is_soaked(tab: BrowserTab, name: Str) -> Bool {
  color_in(tab, name, across: -0.35, down: 0.25).b < 110
}

test "a finished slice soaks slowly from the top, and dries if that's undone" {
  tab = open_game()
  click_cells(tab, "D1 C2 D3")
  expect message(tab)
    == "You found all 3 nuts, and all 31 drops are accounted for. Finished unaided."
  expect not is_soaked(tab, "B1")
  wait(2500ms)
  expect is_soaked(tab, "B1") and not is_soaked(tab, "B3")
  wait(3s)
  expect is_soaked(tab, "B3") and ticked_puddles(tab) == "ABCDEF"
  tab.click("Undo")
  next_frame()
  expect not is_soaked(tab, "B1")
}

test "with reduced motion, the slice is soaked at once" {
  tab = open_game()
  tab.set_reduced_motion(true)
  click_cells(tab, "D1 C2 D3")
  expect is_soaked(tab, "B3")
}

test "the slab is painted afresh when the window changes size" {
  tab = open_game()
  tab.resize(390, 800, pixel_ratio: 3.0)
  next_frame()
  pastry = color_in(tab, "E3", across: 0.35, down: 0.3)
  expect pastry.a == 255 and pastry.b > 130
}

fn open_portion(portion: Portion) -> (BrowserTab, Puzzle) {
  (open_game("/?portion={portion.name}&number=1"), bake(Order { portion }))
}

test "each portion's nuts, samples and streams are drawn in their own cells" {
  set_time_limit(120s)
  (tab, puzzle) = open_portion(each(Portion.all))
  (slab, cells) = (puzzle.slab, puzzle.clues.shape.cells())

  // The lowest layer is left unshaded, so that the slice isn't finished.
  upper = cells.filter(cell => slab.shape().has(cell.below()))
  nuts = upper.filter(cell => slab.has_nut(cell))
  click_cells(tab, names(nuts))
  expect cells.filter(cell => is_green(color_in(tab, cell.name()))) == nuts
  expect cells.filter(cell => is_teal(color_in(tab, cell.name(), down: -0.24)))
    == cells.filter(cell => puzzle.clues.sample_at(cell) is not none)
  expect upper.filter(cell => is_wet(tab, cell.name()))
    == upper.filter(cell => slab.amount(cell) > 0)
}

test "each portion soaks down to its base, with reduced motion or without" {
  set_time_limit(120s)
  (tab, puzzle) = open_portion(each(Portion.all))
  is_still = each(false, true)
  tab.set_reduced_motion(is_still)
  click_cells(tab, names(puzzle.slab.nut_cells()))

  shape = puzzle.clues.shape
  lowest = shape.cells().filter(cell => cell.row == shape.rows - 1).map(cell => cell.name())
  if not is_still {
    expect not lowest.any(name => is_soaked_to_base(tab, name))
    tab.set_frame_rate(1)
    wait(12s)
  }

  expect lowest.filter(name => is_soaked_to_base(tab, name)) == lowest
  expect lowest.filter(name => is_ticked_under(tab, name)) == lowest
}

// It looks in two places, since a sparkle may be over one.
fn is_soaked_to_base(tab: BrowserTab, name: Str) -> Bool {
  [-0.35, 0.35].any(across => color_in(tab, name, across: across, down: 0.45).b < 110)
}

test "the soak's clock runs for long enough in every portion" {
  portion = each(Portion.all)
  expect soak.is_through(bake(Order { portion }).clues.shape, longest_soak)
}
