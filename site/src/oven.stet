// Bakes puzzles that aren't open, since only its clues can tell whether a sheet fits one. A Feast
// takes some 60 ms, so thousands would hold up the page for minutes.
import worker
import ./bakery { Order, bake }
import ./clues { Clues }

var baked = Map<Order, Clues>()

// Waits for the puzzle to be baked in the background, so that `clues_of` is quick.
pub fn prepare(order: Order) {
  if @baked.has(order) { return }
  clues = await worker.run(() => bake(order).clues) else bake(order).clues
  @baked[order] = clues
}

pub fn clues_of(order: Order) -> Clues { @baked.get(order) else bake(order).clues }
