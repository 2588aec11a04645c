import random
import ./bakery { Order, Portion, bake }
import ./fixtures { at }
import ./saved_game { SavedGame }

fn scribble(puzzle: Puzzle, seed: Int) -> Sheet {
  var rng = random.new(seed), sheet = Sheet(puzzle.clues.shape)
  for cell in puzzle.clues.shape.cells() {
    if puzzle.clues.sample_at(cell) is not none { continue }
    sheet.shade(cell, Shade.all[rng.below(3)]) catch _ { continue }
    if rng.chance(0.3) { sheet.pencil(cell, rng.below(9)) }
  }

  sheet
}

test "a mistake is pointed out before anything is deduced from it" {
  puzzle = bake(Order {})
  var sheet = Sheet(puzzle.clues.shape)
  sheet.shade(at("D1"), :pastry)
  expect next_hint(puzzle, sheet) == Hint.mend(at("D1"), :crossed_nut)
  sheet.pencil(at("B2"), 8)
  expect next_hint(puzzle, sheet) == Hint.mend(at("B2"), :wrong_amount)
  sheet.shade(at("B2"), :nut)
  expect next_hint(puzzle, sheet) == Hint.mend(at("B2"), :stray_nut)
}

test "hints lead to the hidden nuts, from a clean sheet or a scribbled one" {
  set_time_limit(120s)
  order = Order { portion: Portion.all[each(0..4)], number: each(1..=8) }
  puzzle = bake(order)
  var sheet = if each(false, true) {
    scribble(puzzle, order.number)
  } else {
    Sheet(puzzle.clues.shape)
  }

  while next_hint(puzzle, sheet) is some(hint) {
    before = copy sheet
    hint.apply(edit sheet)
    expect sheet != before
    expect SavedGame { sheet, was_solved: false }.suits(puzzle.clues)
  }

  expect sheet.nuts() == puzzle.slab.nuts
}
