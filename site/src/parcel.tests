import ./counting { count_hint }
import ./fixtures { at, copy_text, saved_text }

fn two_games() -> Map<Order, SavedGame> {
  feast = Order { portion: :feast, number: 9999 }
  var games = Map<Order, SavedGame>(), game = SavedGame.unplayed(feast.portion.shape())
  _ = count_hint(edit game)
  game.sheet.pencil(at("K6"), 12)
  games[feast] = game
  games[Order {}] = SavedGame.damaged(Order {}.portion.shape(), true)
  games
}

test "a copy is read back as it was packed, even with no games" {
  games = each(two_games(), Map<Order, SavedGame>())
  expect unpack(pack(games)) == games
}

test "a copy that's cut short anywhere is refused" {
  whole = pack(two_games())
  for size in 0..whole.size { expect unpack(whole.first_bytes(size)) is none }
}

test "other files are refused" {
  text = each(
    "hello",
    "[]",
    `{}`,
    `{"games":{}}`,
    `{"title":"Scores","games":{}}`,
    `{"title":"Syrup Through the Layers: an order book"}`,
    saved_text("B1"),
    copy_text([("pie-1", saved_text("B1"))]),
    copy_text([("nibble-1", "7")]),
  )
  expect unpack(text) is none
}

test "a sheet that's the wrong size or breaks the rules is damaged, and its finish is kept" {
  (key, names, nuts) = each(
    ("nibble-1", "B1", 1),
    ("slice-1", "B1", 0),
    ("nibble-1", "A1", 0),
    ("nibble-1", "B1 C1", 0),
  )
  written = saved_text(names, was_solved: true, hints: 2)
  games = unpack(copy_text([(key, written)])) else panic("it's a copy")
  game = games.values()[0]
  expect game.was_solved and game.sheet.nut_count() == nuts
  expect game.hints == if nuts == 0 { none } else { some(2) }
}
