import icons { Icon }
import widgets/dialog
import widgets/list_keys
import ./bakery { Order, Portion }
import ./book { Entry, chapter, entry_for, totals }
import ./clues { Clues }
import ./commands
import ./copy_buttons { CopyButtons }
import ./game
import ./order_key { key_of }
import ./oven
import ./pantry
import ./saved_game { SavedGame }

pub var is_open = false

// The puzzles whose saved sheets have been found with a mark on a sample.
var misfits = Map<Order, Clues>()

pub view OrderBookButton() {
  <button class="link" on.click={@is_open = true}>"Order book"</button>
  if @is_open { <OrderBook/> }
}

view OrderBook() {
  live entries =
    pantry.played_orders().filter_map(order => entry_for(order, latest_checked_so_far(order)))

  // The book can't wait for every puzzle to be baked, so it corrects a damaged game's row
  // afterward.
  task find_misfits {
    restart on @entries

    for entry in Portion.all.flat_map(portion => chapter(@entries, portion)) {
      order = entry.order
      await oven.prepare(order)
      clues = oven.clues_of(order)
      if not latest_checked_so_far(order).suits(clues) { @misfits[order] = clues }
    }
  }

  action remove(order: Order) {
    skip if running

    await commands.ask_to_remove(order)
    Window.focus(control_near(order, chapter(@entries, order.portion)))
  }

  <dialog.Dialog
    class="book"
    aria-label="Your games"
    on.keydown={move_focus(event)}
    on.close={@is_open = false}
  >
    <div class="spread">
      <h2>"Your order book"</h2>
      <button class="ghost icon" aria-label="Close" on.click={@is_open = false}>
        <Icon name={icons.x}/>
      </button>
    </div>
    if pantry.is_unread_visit {
      <p class="warning" role="alert">
        "Your saved games couldn't be read, so they may be missing here. Reload to try again."
      </p>
    }
    <CopyButtons/>
    <div class="chapters">
      for portion in Portion.all {
        <Chapter portion={portion} listed={chapter(@entries, portion)} on.remove={remove(value)}/>
      }
    </div>
  </dialog.Dialog>
}

view Chapter(portion: Portion, listed: List<Entry>, on.remove: Order) {
  <section>
    <h3 id="chapter-{portion.name}" tabindex="-1"><b>"{portion.label}:"</b>" {totals(listed)}"</h3>
    if not listed.is_empty() {
      <ul>
        for entry in listed {
          <li>
            <button
              class="plain open"
              class.finished={entry.is_finished}
              class.unaided={entry.is_finished and entry.hints == 0}
              aria-current={entry.order == game.order}
              on.click={choose(entry.order)}
            >
              "No. {entry.order.number}: {entry.words()}"
            </button>
            if not entry.is_finished {
              <button
                id="remove-{key_of(entry.order)}"
                class="ghost icon"
                aria-label="Remove {entry.order.name()}"
                disabled={not pantry.has_all_games}
                on.click={on.remove(entry.order)}
              >
                <Icon name={icons.trash_2}/>
              </button>
            }
          </li>
        }
      </ul>
    }
  </section>
}

// The open puzzle is always checked, and any other once `find_misfits` has reached it.
fn latest_checked_so_far(order: Order) -> SavedGame {
  if order == game.order { return game.latest_checked }
  latest = pantry.latest_unchecked(order)
  if @misfits.get(order) is some(clues) { latest.checked(clues) } else { latest }
}

fn choose(order: Order) {
  @is_open = false
  if order != game.order { commands.serve(order) }
}

// The id of the button that removes this puzzle, or of what's nearest to it if that has gone.
fn control_near(order: Order, listed: [Entry]) -> Text {
  removable = listed.filter(entry => not entry.is_finished and pantry.has_all_games)
  match removable.first_where(entry => entry.order.number >= order.number) else removable.last() {
    some(entry) => "remove-{key_of(entry.order)}"
    none => "chapter-{order.portion.name}"
  }
}

// Tab alone could take thousands of presses to reach the Feasts.
fn move_focus(event: KeyEvent) {
  move = list_keys.move_for(event.key, :column) else return
  selector = match move {
    :next_page => ".chapters section:focus-within ~ section li:first-child .open"
    :previous_page => ".chapters section:has(~ section:focus-within) li:first-child .open"

    // The focused button stands for its row, even if it's the one that removes it.
    else => ".chapters li:not(:focus-within) .open, .chapters li :focus"
  }

  rows = Window.find(selector, "")
  step = match move {
    :next_page => list_keys.Move.first
    :previous_page => :last
    else => move
  }

  focused = rows.find_where(((_, has_focus)) => has_focus)
  Window.focus_match(
    selector,
    list_keys.item_after(step, focused, rows.size, :stop, _ => true) else return,
  )
  event.prevent_default()
}
