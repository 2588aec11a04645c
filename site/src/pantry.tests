import ./bakery { bake }
import ./cell { Shape }
import ./fixtures { at }

const nibble = Shape { rows: 3, columns: 6 }

// The first nibble's samples are C3 and D2.
fn suits_first_nibble(sheet: Sheet) -> Bool {
  SavedGame { sheet, was_solved: false }.suits(bake(Order {}).clues)
}

test "a sheet has to be its puzzle's size" {
  shape = Shape { rows: each(0, 2, 3, 4), columns: each(0, 5, 6, 7) }
  expect suits_first_nibble(Sheet(shape)) == (shape == nibble)
}

test "a nut, a cross or an amount may be anywhere but on a sample" {
  name = each("C2", "C3", "D2")
  var sheet = Sheet(nibble)
  match each(0..3) {
    0 => sheet.shade(at(name), :nut)
    1 => sheet.shade(at(name), :pastry)
    else => sheet.pencil(at(name), 4)
  }

  expect suits_first_nibble(sheet) == (name == "C2")
}

test "saved games keep the names that browsers have them under" {
  expect Portion.all.map(portion => key_of(Order { portion, number: 120 })).join(" ")
    == "nibble-120 slice-120 platter-120 feast-120"
}

test "a key is read back as its order" (order: Order) { expect order_of(key_of(order)) == order }

test "no other text is a key" {
  key = each("", "nibble", "pie-1", "nibble-0", "nibble-10000", "nibble-01", "nibble-+1")
  expect order_of(key) is none
}

// A game with a nut at B1, unless it's blank, that has had a hint unless its count is 0.
fn played(hints: Size?, is_blank: Bool = false) -> SavedGame {
  var sheet = Sheet(nibble)
  if not is_blank { sheet.shade(at("B1"), :nut) }
  SavedGame { sheet, was_solved: false, hints, hinted_on: if hints == 0 { none } else { sheet } }
}

fn removed(take game: SavedGame) -> SavedGame {
  game.remove(nibble)
  game
}

test "a removed game keeps its count, and even a free hint begins it again" {
  hints: Size? = each(some(2), none)
  var game = removed(played(hints, is_blank: true))
  expect not game.is_begun() and game.hints == hints
  expect not game.count_hint()
  expect game.is_begun() and game.hints == hints
}

test "only a hint that's tallied after a removal undoes it" {
  (tallied, is_back) = each((1, false), (2, false), (3, true))
  var game = removed(played(2))
  game.catch_up(tallied)
  expect game.is_begun() == is_back
}

test "a copy brings back a removed game by its marks, or by more hints" {
  (copied, is_back) = each(
    (played(0), true),
    (played(3, is_blank: true), true),
    (played(2, is_blank: true), false),
    (played(none, is_blank: true), false),
    (removed(played(3)), false),
  )
  expect removed(played(2)).merged_with(copied).is_begun() == is_back
}

test "a game that's removed in a copy neither gives a row nor takes one" {
  mine = each(played(0), played(1, is_blank: true), SavedGame.unplayed(nibble))
  loaded = mine.merged_with(removed(played(2)))
  expect loaded.is_begun() == mine.is_begun() and loaded.hints == 2
}

test "hints that are owed are added to the count once, unless the game is finished" {
  (order, was_solved) = (Order {}, each(false, true))
  var tally = Tally {}
  tally.add_hint(order, 1)
  for _ in 0..2 { tally.owe_hint(order) }
  for _ in 0..2 { tally.settle(order, SavedGame { ..played(3), was_solved }) }
  expect tally.of(order) == if was_solved { 1 } else { 5 }
}
