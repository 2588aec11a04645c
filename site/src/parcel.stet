// The file that carries a copy of the games to another browser.
import json { Json }
import ./bakery { Order }
import ./order_key { key_of, order_of }
import ./saved_game { SavedGame }

const title = "Syrup Through the Layers: an order book"

// Each game is read by itself, so that a damaged one doesn't spoil the rest.
data Parcel { title: Text, games: Map<Text, json.RawJson> }
Parcel is Json { is_saved = true }

// What can still be read of a game whose sheet is damaged.
data Remains { was_solved: Bool }
Remains is Json

pub fn pack(games: Map<Order, SavedGame>) -> Text {
  var parcel = Parcel { title, games: Map() }
  for order, game in games { parcel.games[key_of(order)] = json.encode_raw(game) }

  json.encode(parcel)
}

// Gives none if the text is cut short, or isn't a copy.
pub fn unpack(text: Str) -> Map<Order, SavedGame>? {
  parcel = try json.try_decode<Parcel>(text)
  if parcel.title != title { return none }

  var games = Map<Order, SavedGame>()
  for key, written in parcel.games {
    order = try order_of(key)
    shape = order.portion.shape()
    game = json.try_decode<SavedGame>(written.text())
    games[order] = if game is some(whole) and whole.sheet.is_sized(shape) {
      whole
    } else {
      SavedGame.damaged(shape, (try json.try_decode<Remains>(written.text())).was_solved)
    }
  }

  games
}
