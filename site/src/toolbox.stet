import icons { Icon }
import ./commands { perform }
import ./game
import ./hand { Tool }

pub view Toolbox() {
  <div class="choices" role="group" aria-label="Tool">
    for tool in Tool.all {
      <button aria-pressed={hand.tool == tool} on.click={hand.pick_up(tool)}>
        match tool {
          :nut => <Icon name={icons.nut}/>
          :pastry => <Icon name={icons.x}/>
          :pencil => <Icon name={icons.pencil}/>
        }
        {tool.label}
      </button>
    }
  </div>
  if hand.tool == :pencil { <Keypad/> }
}

view Keypad() {
  <div class="keypad" role="group" aria-label="Amount">
    for digit in 0..=9 {
      <button on.click={hand.type_digit(digit)}>"{digit}"</button>
    }
    <button class="erase" on.click={perform(:erase)}>"Erase"</button>
  </div>
}

pub view HistoryButtons() {
  <div class="spread">
    <button class="ghost" disabled={not game.history.can_undo()} on.click={perform(:undo)}>
      <Icon name={icons.undo_2}/>"Undo"
    </button>
    <button class="ghost" disabled={not game.history.can_redo()} on.click={perform(:redo)}>
      <Icon name={icons.redo_2}/>"Redo"
    </button>
    <button class="ghost" on.click={commands.ask_to_start_over()}>
      <Icon name={icons.eraser}/>"Start over"
    </button>
  </div>
}
