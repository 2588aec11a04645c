// The game in progress: which puzzle it is, and what the player has marked.
import extra/undo
import ./address
import ./bakery { Order, bake }
import ./hint { Hint }
import ./sheet { Sheet }
import ./tracing { Tracing }
import ./trial { is_answer }

pub var order = address.requested_order() else Order {}
live puzzle = bake(@order)
pub live clues = @puzzle.clues
pub live hidden_nuts = @puzzle.slab.nut_cells().size

pub var sheet = Sheet(@clues.shape)
pub var history = undo.History<Sheet>.new()
pub live is_solved = is_answer(@clues, @sheet.nuts())

pub var shows_syrup = true
pub live tracing = Tracing(@clues.spoonfuls, @sheet.nuts())

pub fn show_syrup(is_shown: Bool) { @shows_syrup = is_shown }

pub fn next_hint() -> Hint? {
  if @is_solved { none } else { hint.next_hint(@puzzle, @sheet) }
}

pub fn open(chosen: Order) {
  @order = chosen
  @sheet = Sheet(@clues.shape)
  @history.clear()
  address.show(chosen)
}

// Replaces the sheet, as one step that can be undone.
pub fn change_to(take changed: Sheet) {
  if changed == @sheet { return }
  @history.record(@sheet)
  @sheet = changed
}

pub fn start_over() { change_to(Sheet(@clues.shape)) }
pub fn step_back() { @history.undo(edit @sheet) }
pub fn step_forward() { @history.redo(edit @sheet) }
