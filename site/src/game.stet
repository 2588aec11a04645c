// The game in progress.
import ./bakery { Order, bake }

pub var order = Order {}
live puzzle = bake(@order)
pub live clues = @puzzle.clues
