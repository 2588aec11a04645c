// How a copy's game is merged with mine. `merge` is the rule, and the rest sees that a damaged
// sheet does no harm, while baking as few puzzles as it can.
import json { Json }
import ./bakery { Order }
import ./cell { Shape }
import ./clues { Clues }
import ./saved_game { SavedGame }
import ./sheet { Mark }

// My game, once a copy's has been loaded into it.
pub fn merge(mine: SavedGame, copied: SavedGame) -> SavedGame {
  claim result.sheet == if mine.sheet.has_marks() { mine.sheet } else { copied.sheet }
  claim result.was_solved == (mine.was_solved or copied.was_solved)
  claim (result.hints is none) == (mine.hints is none or copied.hints is none)
  claim if result.hints is some(count) { count == mine.hints or count == copied.hints }

  // Neither count is lowered, so a finish is unaided only if neither side had a hint.
  claim if result.hints is some(count) {
    mine.hints is some(ours) and count >= ours and copied.hints is some(theirs) and count >= theirs
  }

  // A copy gives no row that it hasn't got. Its marks always do, unless the game is finished.
  claim if result.is_begun() { mine.is_begun() or copied.is_begun() }
  claim if copied.sheet.has_marks() { result.is_begun() or result.was_solved }

  // Nor does its removal reach a game that's begun here, and with no removal there's none after.
  claim if result.is_removed {
    not mine.is_begun() and (mine.is_removed or copied.is_removed)
  }

  var merged = SavedGame {
    sheet: if mine.sheet.has_marks() { mine.sheet } else { copied.sheet },
    was_solved: mine.was_solved or copied.was_solved,
    hints: if (mine.hints, copied.hints) is (some(ours), some(theirs)) {
      max(ours, theirs)
    } else {
      none
    },
    hinted_on: if mine.hinted_on is none { copied.hinted_on } else { mine.hinted_on },
    is_removed: false,
  }

  // A copy's hints don't bring back a row that I've removed, unless there are more of them.
  has_more_hints = (mine.hints, copied.hints) is (some(ours), some(theirs)) and theirs > ours
  brings_row =
    copied.is_begun() and (not mine.is_removed or copied.sheet.has_marks() or has_more_hints)
  merged.is_removed = merged.is_begun() and not mine.is_begun() and not brings_row
  merged
}

// Whether both games have to be checked before they're merged. Otherwise any damage is carried into
// the result, and found when that's read, which saves baking the puzzle.
pub fn is_clash(mine: SavedGame, copied: SavedGame, shape: Shape) -> Bool {
  mine.sheet != copied.sheet and mine != SavedGame.unplayed(shape)
}

pub proof fn checking_can_wait(mine: SavedGame, copied: SavedGame, clues: Clues) {
  require clues.samples.all(sample => clues.shape.has(sample.cell))
  require not is_clash(mine, copied, clues.shape)
  claim merge(mine, copied).checked(clues) == merge(mine.checked(clues), copied.checked(clues))
}

// This holds of what the player sees, whether or not either game is damaged.
pub proof fn loading_does_no_harm(mine: SavedGame, copied: SavedGame, clues: Clues) {
  require clues.samples.all(sample => clues.shape.has(sample.cell))
  claim if mine.checked(clues) returns shown and copied.checked(clues) returns offered {
    loaded = merge(shown, offered)
    keeps_marks = every r, row in shown.sheet.marks {
      every c, mark in row { mark == Mark {} or loaded.sheet.marks[r][c] == mark }
    }

    keeps_finish = loaded.was_solved or not (mine.was_solved or copied.was_solved)
    hides_no_hint = loaded.hints != 0 or (mine.hints == 0 and copied.hints == 0)
    loaded.suits(clues)
      and keeps_marks
      and keeps_finish
      and hides_no_hint
      and merge(loaded, offered) == loaded
  }
}

// My game as it was when a copy's clashed with it, and what the two made once they were checked.
pub data Clash { mine: SavedGame, merged: SavedGame }

// Browsers already hold these as pairs.
Clash is Json

pub Clash is StandIn {
  fn stand_in(self) -> (SavedGame, SavedGame) { (@mine, @merged) }
  fn from_stand_in(take pair: (SavedGame, SavedGame)) -> Clash? {
    Clash { mine: pair.0, merged: pair.1 }
  }
}

// Checks and merges the two games if they clash. Only then does it ask for the puzzle's clues.
pub fn clash_between(
  mine: SavedGame,
  copied: SavedGame,
  order: Order,
  clues_of: fn(Order) -> Clues,
) -> Clash? {
  if not is_clash(mine, copied, order.portion.shape()) { return none }
  clues = clues_of(order)
  Clash { mine, merged: merge(mine.checked(clues), copied.checked(clues)) }
}

// A copy's game, as a load stores it. It's merged with mine each time that it's read, so any clash
// is kept with it, which saves baking the puzzle again.
pub data CopiedGame { game: SavedGame, clash: Clash? = none }

CopiedGame is Json

pub fn CopiedGame.merged_into(
  self,
  mine: SavedGame,
  order: Order,
  clues_of: fn(Order) -> Clues,
) -> SavedGame {
  if @clash is some(kept) and kept.mine == mine { return kept.merged }
  clash_between(mine, @game, order, clues_of)?.merged else merge(mine, @game)
}
