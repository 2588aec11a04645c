// The game in progress: which puzzle it is, and what the player has marked.
import format
import storage
import extra/undo
import ./address
import ./bakery { Order, bake }
import ./counting { Tally, catch_up, count_hint }
import ./habits
import ./hint { Hint }
import ./loads
import ./merging { CopiedGame, clash_between }
import ./order_key { key_of, order_of }
import ./oven
import ./pantry { PlayedGame }
import ./saved_game { SavedGame }
import ./sheet { Sheet }
import ./tracing { Tracing }
import ./trial { is_answer }

pub var history = undo.History<Sheet>.new()

// The sheet as this tab last left it, which is where its history leads.
var last_made: Sheet? = none

live games = storage.records<PlayedGame>("games", on.outside_change: drop_stale_history())

live tally = storage.slot("tally", Tally {}, shows_notice: false)

// Games that were played while the saved ones couldn't be read. Saving one of these might replace
// marks that were never shown, so they only last until the page is closed.
var unsaved = Map<Text, SavedGame>()

var was_ever_refused = false

pub var order = address.requested_order() else habits.last_order()

// Whether this puzzle opened in place of a link's, until the next mark or change of puzzle.
pub var is_stand_in = address.is_bad_link()

live puzzle = bake(@order)
pub live clues = @puzzle.clues
pub live hidden_nuts = @puzzle.slab.nut_cells().size

pub live current = game_of(@order).checked(@clues)

live is_loading = @games.is_loading or loads.is_loading
live is_refused = @games.is_unavailable or loads.is_unavailable
live is_read = not @is_loading and not @is_refused
pub live can_save = not @is_refused and not @unsaved.has(key_of(@order))

// It lasts until a reload, since an unsaved game would hide a saved one that's read later.
pub live is_unread_visit = @is_refused or @was_ever_refused
pub live has_all_games = @is_read and not @is_unread_visit

pub live sheet = @current.sheet
pub live has_marks = @sheet.has_marks()
live is_begun = @current.is_begun()
pub live tracing = Tracing(@clues.spoonfuls, @sheet.nuts())
pub live is_solved = is_answer(@clues, @sheet.nuts())

live other_finishes =
  Set.of(loads.finished_keys + @unsaved.keys().filter(key => @unsaved[key].was_solved))

live own_finish_count =
  @games.all.count((key, played) => played.game.value.was_solved and not @other_finishes.has(key))

pub live solved_count = if @is_loading { 0 } else { @own_finish_count + @other_finishes.size }

task note_first_order { note_order() }

// A browser that reads the games again may read the loads too.
task read_loads {
  restart on @games.is_unavailable

  loads.read_soon()
}

task drop_history_on_load {
  restart on loads.count

  drop_stale_history()
}

task note_refusal {
  run while @is_refused

  @was_ever_refused = true
}

task settle_owed_hints {
  run while @is_read
  restart on @tally.value.owed

  for owing in @tally.value.owed.keys().filter_map(key => order_of(key)) {
    game = stored_game(owing)
    @tally.change(it => it.settle(owing, game))
  }
}

// Another tab's removal ends Undo even if the sheet was blank already. A copy may also mark a game
// as removed, but never one that was begun.
task drop_history_on_removal {
  restart on @is_begun

  if @current.is_removed { @history.clear() }
}

pub fn open(chosen: Order) {
  @order = chosen
  @is_stand_in = false
  @history.clear()
  note_order()
}

fn note_order() {
  address.show(@order)
  habits.remember(@order)
}

// Gives the next hint, and counts it.
pub fn take_hint() -> Hint? {
  // Until the saved games have loaded, there's no count to add it to.
  if @is_solved or @is_loading { return none }
  next = try hint.next_hint(@puzzle, @sheet)
  var game = @current
  if count_hint(edit game) {
    (asked, count) = (@order, game.hints)
    if @can_save {
      @tally.change(it => it.add_hint(asked, count))
    } else {
      @tally.change(it => it.owe_hint(asked))
    }

    // A load could otherwise change the marks, and take the question away before it's been seen.
    loads.hold_back()
    keep(game)
  } else if @current.is_removed {
    // Even a free hint puts the puzzle back in the book.
    keep(game)
  }

  next
}

// Replaces the sheet, as one step that can be undone.
pub fn change_to(take changed: Sheet) {
  // A mark that was made before the saved games had loaded would replace one of them.
  if changed == @sheet or @is_loading { return }
  @history.record(@sheet)
  save(changed)
}

// Undo mustn't erase what another tab or a copy has done to this puzzle.
fn drop_stale_history() {
  if @last_made != @sheet { @history.clear() }
}

pub fn start_over() { change_to(Sheet(@clues.shape)) }

pub fn step_back() {
  var restored = @sheet
  if @history.undo(edit restored) { save(restored) }
}

pub fn step_forward() {
  var restored = @sheet
  if @history.redo(edit restored) { save(restored) }
}

fn save(take changed: Sheet) {
  was_solved = @current.was_solved or is_answer(@clues, changed.nuts())
  loads.hold_back.stop()
  @last_made = changed
  @is_stand_in = false
  keep(SavedGame { ..@current, sheet: changed, was_solved, is_removed: false })
}

fn keep(take game: SavedGame) {
  // It would be read back as a blank sheet, and all the player's marks would be gone.
  if not game.suits(@clues) { panic("no move marks a sample, or changes the sheet's size") }

  if @can_save {
    store(@order, game)
  } else {
    // The game that couldn't be read may have had any number of hints.
    @unsaved[key_of(@order)] = SavedGame { ..game, hints: none }
  }
}

// The game has to have been made from what `stored_game` gives now.
fn store(order: Order, take game: SavedGame) {
  key = key_of(order)
  earlier = included_loads(key)
  included = earlier + loads.of(key, earlier).map(((name, _)) => name)
  @games.set(key, PlayedGame { game: format.Flat(game), loads: included })
}

fn included_loads(key: Str) -> List<Text> { @games.all.get(key)?.loads else [] }

// Takes a puzzle off the book and clears its marks. Another tab may have finished it since the
// player chose it, and then it stays.
pub fn remove(order: Order) {
  if not @has_all_games or game_of(order).was_solved { return }
  baked = oven.clues_of(order)

  // Unchecked, a damaged game would lose its bad mark, and its count would be known again.
  var game = stored_game(order).checked(baked)
  game.remove(baked.shape)
  store(order, game)
  if order == @order { @history.clear() }
}

// Merges a copy's games into these, all at once. Returns false, and changes nothing, unless they've
// been stored.
pub fn merge(copies: Map<Order, SavedGame>) -> Bool {
  claim store never called

  await loads.add(() => if @has_all_games { news_in(copies) } else { none })
}

// Leaves out the games that would change nothing, so that storage doesn't grow with every load.
fn news_in(copies: Map<Order, SavedGame>) -> Map<Text, CopiedGame> {
  var news = Map<Text, CopiedGame>()
  for order, game in copies {
    mine = stored_game(order)
    copied = CopiedGame { game, clash: clash_between(mine, game, order, oven.clues_of) }

    // Unless my games are all on disk, only the copy may bring this one back after a reload.
    if copied.merged_into(mine, order, oven.clues_of) == mine and @games.is_saved { continue }
    news[key_of(order)] = copied
  }

  news
}

pub fn played_orders() -> List<Order> {
  // Without its saved game, a tallied puzzle would look blank and unfinished.
  tallied = if @is_read { @tally.value.hints.keys() } else { [] }
  keys = @games.all.keys() + @games.unreadable + loads.keys + @unsaved.keys() + tallied
  Set.of(keys).keys().filter_map(key => order_of(key))
}

pub fn finished_orders() -> Set<Order> {
  Set.of(played_orders().filter(order => game_of(order).was_solved))
}

// These two give a sheet of the right size, but only `checked` finds a mark on a sample.
pub fn game_of(order: Order) -> SavedGame {
  stored = stored_game(order)
  played = @unsaved.get(key_of(order)) else return stored
  SavedGame { ..played, was_solved: played.was_solved or stored.was_solved }
}

fn stored_game(order: Order) -> SavedGame {
  (key, shape) = (key_of(order), order.portion.shape())
  if @is_loading { return SavedGame.unplayed(shape) }
  var game = @games.all.get(key)?.game.value
    else if @games.unreadable.has(key) {
      SavedGame.damaged(shape, false)
    } else {
      SavedGame.unplayed(shape)
    }

  if not game.sheet.is_sized(shape) { game = SavedGame.damaged(shape, game.was_solved) }
  catch_up(edit game, @tally.value.of(order))
  for (_, copied) in loads.of(key, included_loads(key)) {
    game = copied.merged_into(copy game, order, oven.clues_of)
  }

  game
}
