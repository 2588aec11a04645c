// The order book's buttons that save a copy of the games, and load one.
import icons { Icon }
import ./game
import ./parcel

pub view CopyButtons() {
  <div class="choices">
    <button disabled={not game.has_all_games} on.click={save_copy()}>
      <Icon name={icons.download}/>"Save a copy"
    </button>
  </div>
}

fn save_copy() {
  games = Map.of(game.played_orders(), order => (order, game.game_of(order)))
  Files.download(Files.from_bytes("syrup-order-book.json", "application/json", parcel.pack(games)))
}
