// The order book's buttons that save a copy of the games, and load one.
import icons { Icon }
import uploads
import ./loading { Outcome }
import ./loads
import ./pantry
import ./parcel

var outcome: Outcome? = none

pub view CopyButtons() {
  // A copy that couldn't be saved after the book was closed is reported when it's next opened.
  task forget_last_outcome {
    if not start_load.running and @outcome != :not_stored { @outcome = none }
    on_exit(() => if @outcome == :not_stored { @outcome = none })
    await until false
  }

  <div class="choices">
    <button disabled={not pantry.has_all_games} on.click={await save_copy()}>
      <Icon name={icons.download}/>"Save a copy"
    </button>
    <uploads.FileButton
      multiple={false}
      disabled={not pantry.has_all_games}
      on.files={for file in value { start_load(file) }}
    >
      <Icon name={icons.upload}/>"Load a copy"
    </uploads.FileButton>
  </div>
  <p class="outcome" class.warning={@outcome is some(:not_stored | :refused)} role="status">
    if @outcome is some(outcome) {
      {outcome.words}
    } else {
      <small>"A copy takes your games to another browser."</small>
    }
  </p>
}

fn save_copy() {
  // Another tab's load may be stored, and not yet read here.
  await loads.read()
  if not pantry.has_all_games { return }
  games = Map.of(pantry.played_orders(), order => (order, pantry.latest_unchecked(order)))
  Files.download(Files.from_bytes("syrup-order-book.json", "application/json", parcel.pack(games)))
}

// It goes on if the book is closed.
action start_load(file: File) {
  queue if running

  @outcome = :under_way
  @outcome = await loading.load_copy(file)
}
