// The player's hand: the tool that it holds, the cell that it's at, and the marks that it makes.
import ./cell { Cell }
import ./game
import ./sheet { Refusal, Shade }

pub table Tool | label: Str | advice: Str {
  nut          | "Nut"      | "Choose a cell to shade a nut there. Choose it again to take the nut away."
  pastry       | "Pastry"   | "Choose a cell to cross it off as plain pastry. Crosses are only notes."
  pencil       | "Pencil"   | "Choose a cell, and then enter the drops that you think soak through it."
}

pub var tool = Tool.nut
pub var cursor: Cell? = none

// Why the last mark was refused, if it was.
pub var complaint: Text? = none

// Whether the next digit follows the one just typed, or begins a new amount.
var is_mid_number = false

// Forgets what only applied to the last mark.
pub fn lift() {
  @complaint = none
  @is_mid_number = false
}

pub fn pick_up(chosen: Tool) {
  lift()
  @tool = chosen
}

pub fn move_to(cell: Cell?) {
  lift()
  @cursor = cell
}

pub fn use_tool(cell: Cell) {
  move_to(cell)
  match @tool {
    :nut => toggle(:nut)
    :pastry => toggle(:pastry)
    :pencil => {}
  }
}

pub fn toggle(shade: Shade) {
  cell = markable_cell() else return
  var marked = game.sheet
  marked.shade(cell, if marked.at(cell).shade == shade { :blank } else { shade }) catch refusal {
    @complaint = explain(refusal)
    return
  }

  game.change_to(marked)
}

pub fn type_digit(digit: Int) {
  follows_on = @is_mid_number
  cell = markable_cell() else return
  var marked = game.sheet
  if marked.at(cell).shade == :nut {
    @complaint = "Nothing soaks through a nut, so there's no amount to pencil in."
    return
  }

  tens = if follows_on { marked.at(cell).drops else 0 } else { 0 }
  marked.pencil(cell, tens % 10 * 10 + digit)
  game.change_to(marked)
  @is_mid_number = tens == 0
}

pub fn erase() {
  cell = markable_cell() else return
  var marked = game.sheet
  marked.erase(cell)
  game.change_to(marked)
}

// Begins a mark, and gives the cell at the cursor unless it can't be changed.
fn markable_cell() -> Cell? {
  lift()
  if game.is_solved { return none }
  cell = @cursor else {
    @complaint = "Choose a cell first."
    return none
  }

  if game.clues.sample_at(cell) is some(drops) {
    @complaint = "{cell.name()} was sampled. It's pastry, with {drops.with_noun("drop", "drops")}."
    return none
  }

  cell
}

table explain(refusal: Refusal) -> Str {
  :on_rim     => "Nuts never sit on the rim."
  :beside_nut => "Nuts never touch side by side."
}
