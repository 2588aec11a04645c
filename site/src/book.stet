// What the page says about the player's games.
import ./bakery { Order, Portion, last_number }
import ./saved_game { SavedGame }

pub data Entry { key order: Order, is_finished: Bool, nuts: Int, hints: Size? }

// A puzzle that's neither begun nor finished has none.
pub fn entry_for(order: Order, game: SavedGame) -> Entry? {
  spec has_hint = game.hinted_on is not none or (game.hints is not none and game.hints != 0)
  claim (result is not none)
    == (game.was_solved or game.sheet.has_marks() or (has_hint and not game.is_removed))
  claim if result is some(entry) {
    entry.order == order and entry.is_finished == game.was_solved and entry.hints == game.hints
  }

  if not game.was_solved and not game.is_begun() { return none }
  Entry { order, is_finished: game.was_solved, nuts: game.sheet.nut_count(), hints: game.hints }
}

// A portion's entries, in the order that the book lists them.
pub fn chapter(entries: [Entry], portion: Portion) -> List<Entry> {
  claim is_permutation(result, entries.filter(entry => entry.order.portion == portion))
  claim every i in 1..result.size {
    (above, below) = (result[i - 1], result[i])
    if above.is_finished == below.is_finished {
      above.order.number <= below.order.number
    } else {
      below.is_finished
    }
  }

  var listed = entries.filter(entry => entry.order.portion == portion)
  listed.sort_by(entry => (entry.is_finished, entry.order.number))
  listed
}

pub fn totals(listed: [Entry]) -> Text {
  finished = listed.count(entry => entry.is_finished)
  unaided = listed.count(entry => entry.is_finished and entry.hints == 0)
  "{finished} finished ({unaided} unaided), {listed.size - finished} begun"
}

pub fn Entry.words(self) -> Text {
  if @is_finished { return "finished{help_taken(@hints)}" }
  shaded = "{@nuts.with_noun("nut", "nuts")} shaded"
  match @hints {
    none | some(0) => shaded
    some(count) => "{shaded}, {count.with_noun("hint", "hints")}"
  }
}

// The words that follow "finished".
pub table help_taken(hints: Size?) -> Text {
  none        => ""
  some(0)     => " unaided"
  some(count) => " with {count.with_noun("hint", "hints")}"
}

// How many presses of the right arrow lead from one number to another, or all the way round.
spec fn steps_between(from: Int, to: Int) -> Int {
  if to > from { to - from } else { to + 9999 - from }
}

// The portion's next puzzle that isn't finished, or just its next if they all are.
pub fn next_helping(last: Order, finished: Set<Order>) -> Order {
  spec distance = steps_between(last.number, result.number)
  claim result.portion == last.portion
  claim if finished.has(result) { distance == 1 }
  claim every other: Order {
    if other.portion == last.portion and not finished.has(other) {
      not finished.has(result) and distance <= steps_between(last.number, other.number)
    }
  }

  for step in 1..=last_number {
    invariant every other: Order {
      if other.portion == last.portion and steps_between(last.number, other.number) < step {
        finished.has(other)
      }
    }

    if not finished.has(last.moved_by(step)) { return last.moved_by(step) }
  }

  last.moved_by(1)
}
