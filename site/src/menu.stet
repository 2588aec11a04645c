import icons { Icon }
import ./bakery { Order, Portion, last_number }
import ./book { next_helping }
import ./commands { serve }
import ./game
import ./habits
import ./numbering { read_number }
import ./pantry

pub view Menu() {
  <nav class="setting" aria-label="Puzzles">
    <div class="choices">
      for portion in Portion.all {
        <button aria-pressed={game.order.portion == portion} on.click={choose(portion)}>
          {portion.label}
        </button>
      }
    </div>
    <div class="spread">
      <button
        class="ghost icon"
        aria-label="Previous puzzle"
        disabled={game.order.number == 1}
        on.click={serve(game.order.moved_by(-1))}
      >
        <Icon name={icons.chevron_left}/>
      </button>
      <p>
        <b>{game.order.name()}</b>
        if pantry.finish_count > 0 { <small>"{pantry.finish_count} finished in all"</small> }
      </p>
      <button class="ghost icon" aria-label="Next puzzle" on.click={serve(game.order.moved_by(1))}>
        <Icon name={icons.chevron_right}/>
      </button>
    </div>
    <NumberBox/>
  </nav>
}

view NumberBox() {
  var typed = ""
  var is_refused = false

  task empty_for_each_puzzle {
    restart on game.order

    empty()
  }

  fn empty() {
    @typed = ""
    @is_refused = false
  }

  fn open_typed() {
    number = read_number(@typed) else {
      @is_refused = true
      return
    }

    empty()
    if number != game.order.number { serve(Order { ..game.order, number }) }
  }

  <form class="number-box" on.submit={open_typed()}>
    // The box ends the page, so anything below it might be off the screen.
    if @is_refused {
      <p class="warning" role="alert">"Puzzles are numbered 1 to {last_number}."</p>
    }
    <label>
      "Puzzle number"
      // It doesn't ask for a keypad of digits, since an iPhone's has no Enter.
      <input value={edit @typed} enterkeyhint="go" autocomplete="off" aria-invalid={@is_refused}/>
    </label>
  </form>
}

fn choose(portion: Portion) {
  if portion != game.order.portion { serve(habits.last_order_of(portion)) }
}

pub view AnotherHelping() {
  <div class="choices">
    <button class="primary" on.click={serve(next_helping(game.order, pantry.finished_orders()))}>
      "Another helping"<Icon name={icons.arrow_right}/>
    </button>
  </div>
}
