// What the browser keeps between visits.
import format
import json { Json }
import ./saved_game { SavedGame }

// A game as its last move left it.
pub data PlayedGame {
  game: format.Flat<SavedGame>,

  // The names of the loads that were part of it by then. Any other is merged in as it's read.
  loads: List<Text> = [],
}

PlayedGame is Json
