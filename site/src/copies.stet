// The order book's buttons that save a copy of the games, and load one.
import icons { Icon }
import uploads
import ./game
import ./oven
import ./parcel

table Outcome | words: Str {
  loading     | "Loading the copy…"
  loaded      | "The copy is loaded."
  refused     | "That file isn't a copy of an order book."
}

var outcome: Outcome? = none

pub view CopyButtons() {
  task forget_last_outcome {
    if not load_copy.running { @outcome = none }
  }

  <div class="choices">
    <button disabled={not game.has_all_games} on.click={save_copy()}>
      <Icon name={icons.download}/>"Save a copy"
    </button>
    <uploads.FileButton
      multiple={false}
      disabled={not game.has_all_games}
      on.files={for file in value { load_copy(file) }}
    >
      <Icon name={icons.upload}/>"Load a copy"
    </uploads.FileButton>
  </div>
  <p class="outcome" class.warning={@outcome == :refused} role="status">
    if @outcome is some(outcome) {
      {outcome.words}
    } else {
      <small>"A copy takes your games to another browser."</small>
    }
  </p>
}

fn save_copy() {
  games = Map.of(game.played_orders(), order => (order, game.game_of(order)))
  Files.download(Files.from_bytes("syrup-order-book.json", "application/json", parcel.pack(games)))
}

// It goes on if the book is closed.
action load_copy(file: File) {
  queue if running

  @outcome = :loading
  copies = parcel.unpack(await Files.read_text(file) else "") else {
    @outcome = :refused
    return
  }

  for order, copied in copies {
    if game.game_of(order).clashes_with(copied, order.portion.shape()) { await oven.prepare(order) }
  }

  // If the saved games can't be read, the book says that instead.
  @outcome = if game.merge(copies) { :loaded } else { none }
}
