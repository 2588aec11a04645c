// Bakes puzzles that aren't open, since only its clues can tell whether a sheet fits one. A Feast
// takes some 60 ms, so thousands would hold up the page for minutes.
import worker
import ./bakery { Order, bake }
import ./clues { Clues }

var baked = Map<Order, Clues>()

// Waits for them, the first time.
pub fn clues_of(order: Order) -> Clues {
  if @baked.get(order) is some(clues) { return clues }
  clues = await worker.run(() => bake(order).clues) else bake(order).clues
  @baked[order] = clues
  clues
}
