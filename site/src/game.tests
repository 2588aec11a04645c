import random
import test_tabs
import ./playing { click_cells, headline, open_game }

with test_tabs

test "two tabs share a sheet, and neither undoes the other's marks" {
  (first, second) = (open_game(), open_game())
  click_cells(first, "D1")
  click_cells(second, "C2")
  expect headline(first) == "2 of 3 nuts shaded" and first.is_disabled("Undo")
}

test "starting over can still be undone after a mark on another tab's puzzle" {
  (first, second) = (open_game(), open_game("/?portion=slice&number=1"))
  click_cells(first, "D1 C2")
  playing.start_over(first)
  click_cells(second, "B1")
  expect first.is_enabled("Undo")
  first.click("Undo")
  expect headline(first) == "2 of 3 nuts shaded"
}

// What a tab should be able to go back and forth to. A sheet is just whether each cell is crossed.
data Steps { back: List<List<Bool>> = [], forth: List<List<Bool>> = [] }

test "in any order of moves, a tab's history lasts until another tab changes its puzzle" {
  set_time_limit(120s)
  var rng = random.new(each(0..2))
  (names, puzzle_of) = (["A1", "A3", "F3"], [0, 0, 1])
  tabs = puzzle_of.map(puzzle => open_game("/?portion={["nibble", "feast"][puzzle]}&number=1"))
  var sheets = List.filled(2, List.filled(names.size, false))
  var steps = List.filled(tabs.size, Steps {})
  for tab in tabs {
    tab.set_frame_rate(1)
    tab.click("Pastry")
  }

  var mover = 0
  for _ in 0..30 {
    if rng.chance(0.4) { mover = rng.below(tabs.size) }
    before = copy sheets[puzzle_of[mover]]
    var after = copy before
    match rng.below(3) {
      0 => {
        tabs[mover].press("ctrl+z")
        after = steps[mover].back.pop() else continue
        steps[mover].forth.push(before)
      }
      1 if not steps[mover].forth.is_empty() => {
        tabs[mover].click("Redo")
        after = steps[mover].forth.pop() else panic("there's a step to redo")
        steps[mover].back.push(before)
      }
      else => {
        chosen = rng.below(names.size)
        tabs[mover].click(playing.cell(names[chosen]))
        after[chosen] = not before[chosen]
        steps[mover] = Steps { back: steps[mover].back + [before] }
      }
    }

    sheets[puzzle_of[mover]] = after
    for i, tab in tabs {
      if i != mover and puzzle_of[i] == puzzle_of[mover] { steps[i] = Steps {} }
      expect names.map(name => tab.name_of(playing.cell(name)).ends_with("pastry"))
        == sheets[puzzle_of[i]]
      expect tab.is_disabled("Undo") == steps[i].back.is_empty()
      expect tab.is_disabled("Redo") == steps[i].forth.is_empty()
    }
  }
}
