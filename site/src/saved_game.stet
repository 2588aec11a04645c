// One puzzle's game: when it's begun, how it's removed, and what's left of it if it's damaged.
import json { Json }
import ./cell { Shape }
import ./clues { Clues }
import ./sheet { Mark, Sheet }

pub data SavedGame {
  sheet: Sheet,
  was_solved: Bool,

  // How many hints came before the first finish. It's none if that's unknown, as it is in a game
  // that was saved before hints were counted.
  hints: Size? = none,

  // The marks that the last counted hint was asked with.
  hinted_on: Sheet? = none,

  // Whether it was taken off the book after a hint, and hasn't been played since. Its count has to
  // stay, and would otherwise give it a row.
  is_removed: Bool = false,
}

// A copy holds each game by itself, as the browser once did.
SavedGame is Json { is_saved = true }

pub fn SavedGame.unplayed(shape: Shape) -> SavedGame {
  SavedGame { sheet: Sheet(shape), was_solved: false, hints: 0 }
}

// What's left of a game whose sheet can't be used.
pub fn SavedGame.damaged(shape: Shape, was_solved: Bool) -> SavedGame {
  SavedGame { sheet: Sheet(shape), was_solved, hints: none }
}

// Even an unknown count may have had a hint added to it.
fn SavedGame.has_hint(self) -> Bool {
  @hinted_on is not none or (@hints is some(count) and count > 0)
}

pub fn SavedGame.is_begun(self) -> Bool {
  not @was_solved and ((@has_hint() and not @is_removed) or @sheet.has_marks())
}

// Clears the marks and takes the game off the book, unless it's finished.
pub fn SavedGame.remove(edit self, shape: Shape) {
  claim not @is_begun()
  claim if @was_solved { identical(self, old self) }
  claim if not @was_solved { @sheet.has_shape(shape) and not @sheet.has_marks() }

  // It's no way to lose a finish, or to make the next one unaided.
  claim @was_solved == old @was_solved and @hints == old @hints and @hinted_on == old @hinted_on

  if @was_solved { return }
  @sheet = Sheet(shape)
  @is_removed = @has_hint()
}

// What's saved may come from another version of the page, whose puzzles were different.
pub fn SavedGame.suits(self, clues: Clues) -> Bool {
  require clues.samples.all(sample => clues.shape.has(sample.cell))

  // The player can't erase a sample, so a mark that was loaded onto one would be stuck there.
  claim result
    == (@sheet.has_shape(clues.shape) and every sample in clues.samples {
      @sheet.marks[sample.cell.row][sample.cell.column] == Mark { shade: :blank, drops: none }
    })

  @sheet.is_sized(clues.shape) and clues.samples.all(sample => @sheet.at(sample.cell) == Mark {})
}

// The game as it may be shown.
pub fn SavedGame.checked(self, clues: Clues) -> SavedGame {
  require clues.samples.all(sample => clues.shape.has(sample.cell))
  claim result.was_solved == @was_solved and result.suits(clues)
  claim if @suits(clues) {
    result == self
  } else {
    result.hints is none and not result.sheet.has_marks()
  }

  if @suits(clues) { self } else { SavedGame.damaged(clues.shape, @was_solved) }
}
