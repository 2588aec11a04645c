// The game in progress: which puzzle is open, the player's moves in it, and Undo.
import extra/undo
import ./address
import ./bakery { Order, bake }
import ./counting { count_hint }
import ./habits
import ./hint { Hint }
import ./loads
import ./pantry
import ./saved_game { SavedGame }
import ./sheet { Sheet }
import ./tracing { Tracing }
import ./trial { is_answer }

pub var history = undo.History<Sheet>.new()

// The sheet as this tab last left it, which is where its history leads.
var last_made: Sheet? = none

pub var order = address.requested_order() else habits.last_order()

// Whether this puzzle opened in place of a link's, until the next mark or change of puzzle.
pub var is_stand_in = address.is_bad_link()

live puzzle = bake(@order)
pub live clues = @puzzle.clues
pub live hidden_nuts = @puzzle.slab.nut_cells().size

pub live latest_checked = pantry.latest_unchecked(@order).checked(@clues)

pub live sheet = @latest_checked.sheet
pub live has_marks = @sheet.has_marks()
live is_begun = @latest_checked.is_begun()
pub live tracing = Tracing(@clues.spoonfuls, @sheet.nuts())
pub live is_solved = is_answer(@clues, @sheet.nuts())

task note_first_order { note_order() }

// Undo mustn't erase what another tab or a copy has done to this puzzle.
task drop_stale_history {
  restart on pantry.outside_saves, loads.count

  if @last_made != @sheet { @history.clear() }
}

// Another tab's removal ends Undo even if the sheet was blank already. A copy may also mark a game
// as removed, but never one that was begun.
task drop_history_on_removal {
  restart on @is_begun

  if @latest_checked.is_removed { @history.clear() }
}

pub fn open(chosen: Order) {
  @order = chosen
  @is_stand_in = false
  @history.clear()
  note_order()
}

fn note_order() {
  address.show(@order)
  habits.remember(@order)
}

// Gives the next hint, and counts it.
pub fn take_hint() -> Hint? {
  // Until the saved games have loaded, there's no count to add it to.
  if @is_solved or pantry.is_waiting { return none }
  next = try hint.next_hint(@puzzle, @sheet)
  var game = @latest_checked
  if count_hint(edit game) {
    pantry.tally_hint(@order, game.hints)

    // A load could otherwise change the marks, and take the question away before it's been seen.
    loads.hold_back()
    keep(game)
  } else if @latest_checked.is_removed {
    // Even a free hint puts the puzzle back in the book.
    keep(game)
  }

  next
}

// Replaces the sheet, as one step that can be undone.
pub fn change_to(take changed: Sheet) {
  // A mark that was made before the saved games had loaded would replace one of them.
  if changed == @sheet or pantry.is_waiting { return }
  @history.record(@sheet)
  make_move(changed)
}

pub fn start_over() { change_to(Sheet(@clues.shape)) }

pub fn step_back() {
  var restored = @sheet
  if @history.undo(edit restored) { make_move(restored) }
}

pub fn step_forward() {
  var restored = @sheet
  if @history.redo(edit restored) { make_move(restored) }
}

fn make_move(take changed: Sheet) {
  was_solved = @latest_checked.was_solved or is_answer(@clues, changed.nuts())

  // A move answers the hint's question or puts it away, so a load has nothing left to wait for.
  loads.hold_back.stop()
  @last_made = changed
  @is_stand_in = false
  keep(SavedGame { ..@latest_checked, sheet: changed, was_solved, is_removed: false })
}

fn keep(take game: SavedGame) {
  // It would be read back as a blank sheet, and all the player's marks would be gone.
  if not game.suits(@clues) { panic("no move marks a sample, or changes the sheet's size") }

  pantry.keep(@order, game)
}

pub fn remove(order: Order) {
  if pantry.remove(order) and order == @order { @history.clear() }
}
