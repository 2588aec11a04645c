// What the browser keeps of the games. Each game is pieced together from four stores, in this
// order:
//
// 1. `games` has it as its last move left it.
// 2. `tally` may have hints that weren't saved with it, as counting.stet explains.
// 3. loads.stet has the copies that were loaded, and those since that move are merged in.
// 4. `unsaved` has any play that wasn't safe to store. It hides the rest, apart from their finish.
//
// The first three make the *stored* game, and all four the *latest*. Both are *unchecked*: the
// sheet is the right size, but only `SavedGame.checked` finds a mark on a sample, and that needs
// the puzzle to be baked.
import format
import json { Json }
import storage
import ./bakery { Order }
import ./counting { Tally, catch_up }
import ./loads
import ./order_key { key_of, order_of }
import ./oven
import ./saved_game { SavedGame }

data PlayedGame {
  game: format.Flat<SavedGame>,

  // The names of the loads that were part of it at its last move.
  loads: List<Text> = [],
}

PlayedGame is Json

fn PlayedGame.was_solved(self) -> Bool { @game.value.was_solved }

// How many times this tab has taken in games that were saved elsewhere.
pub var outside_saves = 0

live games = storage.records<PlayedGame>("games", on.outside_change: @outside_saves += 1)
live tally = storage.slot("tally", Tally {}, shows_notice: false)

// Games that were played while the saved ones couldn't be read. Saving one of these might replace
// marks that were never shown, so they only last until the page is closed.
var unsaved = Map<Text, SavedGame>()

// These three say how reading stands now. As the page opens, it waits for the browser to hand over
// the games and the loads. The browser may refuse either, then or later, and may relent.
pub live is_waiting = @games.is_loading or loads.is_waiting
live is_refused_now = @games.is_unavailable or loads.is_refused
live is_read_now = not @is_waiting and not @is_refused_now

var was_ever_refused = false

// One refusal spoils the whole visit, since an unsaved game would hide a saved one that's read
// later.
pub live is_unread_visit = @is_refused_now or @was_ever_refused

// Saving a copy, loading one and removing a puzzle all need this. The latest games are then just
// the stored ones.
pub live has_all_games = not @is_waiting and not @is_unread_visit

// Whether a move in this puzzle would be stored. Once the browser relents, that's so of every
// puzzle but those that were played meanwhile.
pub fn can_store(order: Order) -> Bool { not @is_refused_now and not @unsaved.has(key_of(order)) }

// A stored game shows at once, and is on disk a moment later, unless the disk is full.
pub live is_all_on_disk = @games.is_saved

// A browser that reads the games again may read the loads too.
task read_loads {
  restart on @games.is_unavailable

  loads.read_soon()
}

task note_refusal {
  run while @is_refused_now

  @was_ever_refused = true
}

task settle_owed_hints {
  run while @is_read_now
  restart on @tally.value.owed

  for owing in @tally.value.owed.keys().filter_map(key => order_of(key)) {
    game = stored_unchecked(owing)
    @tally.change(it => it.settle(owing, game))
  }
}

pub fn latest_unchecked(order: Order) -> SavedGame {
  stored = stored_unchecked(order)
  played = @unsaved.get(key_of(order)) else return stored
  SavedGame { ..played, was_solved: played.was_solved or stored.was_solved }
}

pub fn stored_unchecked(order: Order) -> SavedGame {
  (key, shape) = (key_of(order), order.portion.shape())
  if @is_waiting { return SavedGame.unplayed(shape) }
  var game = @games.all.get(key)?.game.value
    else if @games.unreadable.has(key) {
      SavedGame.damaged(shape, false)
    } else {
      SavedGame.unplayed(shape)
    }

  if not game.sheet.is_sized(shape) { game = SavedGame.damaged(shape, game.was_solved) }
  catch_up(edit game, @tally.value.of(order))
  for (_, copied) in loads.of(key, included_loads(key)) {
    game = copied.merged_into(copy game, order, oven.clues_of)
  }

  game
}

fn included_loads(key: Str) -> List<Text> { @games.all.get(key)?.loads else [] }

pub fn played_orders() -> List<Order> {
  // Without its saved game, a tallied puzzle would look blank and unfinished.
  tallied = if @is_read_now { @tally.value.hints.keys() } else { [] }
  keys = @games.all.keys() + @games.unreadable + loads.keys + @unsaved.keys() + tallied
  Set.of(keys).keys().filter_map(key => order_of(key))
}

// A game is finished if any store says so, which is far quicker to find than piecing it together.
pub fn finished_orders() -> Set<Order> {
  in_games = @games.all.keys().filter(key => @games.all[key].was_solved())
  Set.of((in_games + @finished_elsewhere.keys()).filter_map(key => order_of(key)))
}

// This counts the same finishes without listing them, since it's worked out after every move.
pub live finish_count = if @is_waiting {
  0
} else {
  @finished_elsewhere.size
    + @games.all.count((key, played) => played.was_solved() and not @finished_elsewhere.has(key))
}

live finished_elsewhere =
  Set.of(loads.finished_keys + @unsaved.keys().filter(key => @unsaved[key].was_solved))

// `count` is the game's own, with the new hint.
pub fn tally_hint(order: Order, count: Size?) {
  if can_store(order) {
    @tally.change(it => it.add_hint(order, count))
  } else {
    @tally.change(it => it.owe_hint(order))
  }
}

// Makes this the latest game, and stores it if that's safe.
pub fn keep(order: Order, take game: SavedGame) {
  if can_store(order) {
    store(order, game)
  } else {
    // The game that couldn't be read may have had any number of hints.
    @unsaved[key_of(order)] = SavedGame { ..game, hints: none }
  }
}

// Takes a puzzle off the book and clears its marks, and returns whether it did. Another tab may
// have finished it since the player chose it, and then it stays.
pub fn remove(order: Order) -> Bool {
  stored = stored_unchecked(order)
  if not @has_all_games or stored.was_solved { return false }
  clues = oven.clues_of(order)

  // Unchecked, a damaged game would lose its bad mark, and its count would be known again.
  var game = stored.checked(clues)
  game.remove(clues.shape)
  store(order, game)
  true
}

// The game is noted as including every load, so it has to come from what `stored_unchecked` gives
// now.
fn store(order: Order, take game: SavedGame) {
  key = key_of(order)
  earlier = included_loads(key)
  included = earlier + loads.of(key, earlier).map(((name, _)) => name)
  @games.set(key, PlayedGame { game: format.Flat(game), loads: included })
}
