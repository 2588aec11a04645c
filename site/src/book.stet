// What the page says about the player's games.
import ./bakery { Order, last_number }

// The words that follow "finished".
pub table help_taken(hints: Size?) -> Text {
  none        => ""
  some(0)     => " unaided"
  some(count) => " with {count.with_noun("hint", "hints")}"
}

// The portion's next puzzle that isn't finished, or just its next if they all are.
pub fn next_helping(last: Order, finished: Set<Order>) -> Order {
  for step in 1..=last_number {
    if not finished.has(last.moved_by(step)) { return last.moved_by(step) }
  }

  last.moved_by(1)
}
