// Loading a copy, from the chosen file to the stored load. That changes no saved game. The load is
// stored beside them by loads.stet, and pantry.stet merges it into each game as that's read, by the
// rule in merging.stet.
import ./bakery { Order }
import ./loads
import ./merging { CopiedGame, clash_between, is_clash }
import ./order_key { key_of }
import ./oven
import ./pantry
import ./parcel
import ./saved_game { SavedGame }

pub table Outcome | words: Str {
  under_way       | "Loading the copy…"
  loaded          | "The copy is loaded."
  not_stored      | "The copy couldn't be saved on this device."
  refused         | "That file isn't a copy of an order book."
}

// The copy's games arrive all at once, and only once they're stored.
pub fn load_copy(file: File) -> Outcome {
  // A load never writes a game where moves are stored. If it did, it and a move in another tab
  // could overwrite each other, and lose a mark, a finish or a count.
  claim pantry.store never called

  games = parcel.unpack(await Files.read_text(file) else "") else return :refused
  await bake_ahead(games)
  is_stored = await loads.add(() => if pantry.has_all_games { news_in(games) } else { none })
  if is_stored { :loaded } else { :not_stored }
}

// Bakes in the background the puzzles that `news_in` is likely to need. This only keeps the page
// from freezing. If a move makes another clash meanwhile, that puzzle is baked on the spot.
fn bake_ahead(games: Map<Order, SavedGame>) {
  for order, game in games {
    mine = pantry.stored_unchecked(order)
    if is_clash(mine, game, order.portion.shape()) { await oven.prepare(order) }
  }
}

// Leaves out the games that would change nothing, so that storage doesn't grow with every load.
fn news_in(games: Map<Order, SavedGame>) -> Map<Text, CopiedGame> {
  var news = Map<Text, CopiedGame>()
  for order, game in games {
    mine = pantry.stored_unchecked(order)
    copied = CopiedGame { game, clash: clash_between(mine, game, order, oven.clues_of) }

    // Unless my games are all on disk, only the copy may bring this one back after a reload.
    if copied.merged_into(mine, order, oven.clues_of) == mine and pantry.is_all_on_disk { continue }
    news[key_of(order)] = copied
  }

  news
}
