// What the page says about the player's games.

// The words that follow "finished".
pub table help_taken(hints: Size?) -> Text {
  none        => ""
  some(0)     => " unaided"
  some(count) => " with {count.with_noun("hint", "hints")}"
}
