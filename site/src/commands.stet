// What the buttons and the keys do.
import widgets/dialog
import widgets/shortcuts { Command }
import ./bakery { Order }
import ./cell { Cell }
import ./coach
import ./game
import ./hand

pub type Action = nut | pastry | erase | hint | dismiss | undo | redo

pub const commands: List<Command<Action>> = [
  Command { id: :nut, label: "Shade a nut", keys: "n" },
  Command { id: :pastry, label: "Cross off pastry", keys: "x" },
  Command { id: :erase, label: "Erase a cell", keys: "backspace" },
  Command { id: :hint, label: "Hint, and then its answer", keys: "h" },
  Command { id: :dismiss, label: "Put the hint away", keys: "escape" },
  Command { id: :undo, label: "Undo", keys: "mod+z" },
  Command { id: :redo, label: "Redo", keys: "mod+shift+z" },
]

var listener = shortcuts.Listener()

pub fn perform(chosen: Action) {
  hand.lift()
  match chosen {
    :nut => hand.toggle(:nut)
    :pastry => hand.toggle(:pastry)
    :erase => hand.erase()
    :hint => coach.go_on()
    :dismiss => coach.dismiss()
    :undo => game.step_back()
    :redo => game.step_forward()
  }
}

pub action ask_to_start_over() {
  skip if running

  if not game.has_marks { return }
  if await dialog.confirm(
    "Clear all your marks?",
    accept: "Clear",
    decline: "Keep",
    is_destructive: true,
  ) {
    hand.lift()
    game.start_over()
  }
}

pub fn ask_to_remove(order: Order) {
  if await dialog.confirm(
    "Take {order.name()} off the book and clear its marks?",
    accept: "Clear",
    decline: "Keep",
    is_destructive: true,
  ) {
    if order == game.order { hand.lift() }
    game.remove(order)
  }
}

pub fn serve(order: Order) {
  coach.dismiss()
  hand.move_to(none)
  game.open(order)
}

pub fn press(event: KeyEvent) {
  if @listener.press(event, commands) is some(chosen) {
    // A held key would run through every hint, and give the puzzle away.
    if chosen != :hint or not event.repeat { perform(chosen) }
    return
  }

  if event.ctrl or event.meta or event.alt or event.in_text_field { return }

  match event.key {
    "ArrowUp" => move_cursor(cell => cell.above())
    "ArrowDown" => move_cursor(cell => cell.below())
    "ArrowLeft" => move_cursor(cell => cell.left())
    "ArrowRight" => move_cursor(cell => cell.right())
    "Delete" => perform(:erase)
    else => hand.type_digit(event.key.to_int() else return)
  }

  event.prevent_default()
}

// The focus goes to the cursor even if the edge stops it, so that Space uses the tool there.
fn move_cursor(neighbor: fn(Cell) -> Cell) {
  next = hand.cursor.map(neighbor) else Cell { row: 0, column: 0 }
  if game.clues.shape.has(next) { hand.move_to(next) }
  if hand.cursor is some(cell) { Window.focus("cell-{cell.name()}") }
}
