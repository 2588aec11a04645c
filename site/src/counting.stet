// How hints are counted. The count that a player sees is made from three numbers:
//
// - `SavedGame.hints` is the count as it was last saved with the game.
// - `Tally.hints` is the least that the count can be. A game's save takes a moment, and may be
//   refused or overwritten by another tab's, so each hint is also tallied at once. Otherwise a
//   reload could forget it, and call the finish unaided.
// - `Tally.owed` has the hints that were taken while the game couldn't be read. They don't show
//   until it can be. Then `settle` adds them to its count, and puts the sum in `Tally.hints`.
//
// So the player sees the larger of the first two, which `catch_up` takes, unless a loaded copy has
// more. The tally never changes a count that's unknown, or a finished game's.
import json { Json }
import ./bakery { Order }
import ./order_key { key_of }
import ./saved_game { SavedGame }

// Returns false if a hint that's asked for now is free.
pub fn count_hint(edit game: SavedGame) -> Bool {
  spec earlier = old game
  claim result
    == (not earlier.was_solved and (earlier.hinted_on != earlier.sheet or earlier.hints == 0))
  claim if result { game.hinted_on == game.sheet }
  claim if not result { identical(game, SavedGame { ..earlier, is_removed: false }) }

  // Only a copy that was edited by hand could bring a count too large to add to.
  claim if result and earlier.hints is some(count) and count < Size.largest() {
    game.hints == count + 1
  }

  claim if earlier.hints is none { game.hints is none }
  claim game.sheet == earlier.sheet and game.was_solved == earlier.was_solved

  // Counted or free, a hint that comes before the first finish rules out an unaided one, and puts
  // the game in the book.
  claim earlier.was_solved or (game.hints != 0 and game.is_begun())

  game.is_removed = false

  // A copy that was edited by hand might name a last hint and yet count none.
  is_asked_again = game.hinted_on == game.sheet and game.hints != 0
  if game.was_solved or is_asked_again { return false }
  if game.hints is some(count) { game.hints = Size.of(count + 1) }
  game.hinted_on = game.sheet
  true
}

// Makes up for hints that were counted, but never saved with the game.
pub fn catch_up(edit game: SavedGame, tallied: Size) {
  spec earlier = old game
  claim identical(game, SavedGame { ..earlier, hints: game.hints, is_removed: game.is_removed })
  claim game.is_removed == (earlier.is_removed and game.hints == earlier.hints)
  claim if game.was_solved or earlier.hints is none { game.hints == earlier.hints }
  claim if not game.was_solved and earlier.hints is some(count) {
    game.hints == max(count, tallied)
  }

  if not game.was_solved and game.hints is some(count) and count < tallied {
    game.hints = tallied
    game.is_removed = false
  }
}

pub data Tally {
  // How many hints each puzzle has had, at least, by its key.
  hints: Map<Text, Size> = Map(),

  // Those that have yet to be added, since their game's count couldn't be read.
  owed: Map<Text, Size> = Map(),
}

Tally is Json

pub fn Tally.of(self, order: Order) -> Size { @hints.get(key_of(order)) else 0 }
fn Tally.owed_by(self, order: Order) -> Size { @owed.get(key_of(order)) else 0 }

// `count` is the game's own, with the new hint.
pub fn Tally.add_hint(edit self, order: Order, count: Size?) {
  claim @of(order) > old @of(order)

  @hints[key_of(order)] = max(@of(order) + 1, count else 0)
}

pub fn Tally.owe_hint(edit self, order: Order) {
  claim @owed_by(order) == old @owed_by(order) + 1 and @hints == old @hints

  @owed[key_of(order)] = @owed_by(order) + 1
}

// Adds the hints that are owed to the game's count, now that it has been read. The sum stops
// at the most that a count can hold.
pub fn Tally.settle(edit self, order: Order, game: SavedGame) {
  spec owed = old @owed_by(order)
  claim @owed_by(order) == 0
  claim if game.was_solved or owed == 0 { @hints == old @hints }
  claim if not game.was_solved and owed > 0 and game.hints is some(count) {
    @of(order) == min(max(old @of(order), count) + owed, Size.largest())
  }

  added = @owed.swap_remove(key_of(order)) else 0
  if added == 0 or game.was_solved { return }
  @hints[key_of(order)] = min(max(@of(order), game.hints else 0) + added, Size.largest())
}
