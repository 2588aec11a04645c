// The hint that's showing.
import ./game
import ./hint { Hint }
import ./sheet { Sheet }
import ./trail
import ./wording

data Advice { hint: Hint, sheet: Sheet, is_answered: Bool }

var latest: Advice? = none

// Advice only holds for the sheet that it was given on, so it goes as soon as that changes, or
// the puzzle is taken off the book.
live advice = if @latest?.sheet == game.sheet and not game.latest_checked.is_removed {
  @latest
} else {
  none
}

// Otherwise it would come back unasked, if the marks returned to what they were.
task forget_stale_advice {
  restart on game.sheet, game.latest_checked.is_removed

  @latest = @advice
}

pub live is_asking = @advice is some(advice) and not advice.is_answered

pub live question = @advice.map(advice => wording.question(advice.hint, game.clues.shape))

pub live answer = if @advice is some(advice) and advice.is_answered {
  wording.answer(advice.hint)
} else {
  none
}

pub live trails =
  @advice.map(advice => trail.trails(advice.hint, game.clues.shape, advice.is_answered)) else []

pub live targets = if @advice is some(advice) and advice.is_answered {
  trail.targets(advice.hint)
} else {
  []
}

// Asks a question, or answers the one that's showing and marks the answer.
pub fn go_on() {
  if @advice is some(advice) and not advice.is_answered {
    var sheet = game.sheet
    advice.hint.apply(edit sheet)
    @latest = Advice { hint: advice.hint, sheet, is_answered: true }
    game.change_to(sheet)
  } else {
    @latest =
      game.take_hint().map(next => Advice { hint: next, sheet: game.sheet, is_answered: false })
  }
}

pub fn dismiss() { @latest = none }
