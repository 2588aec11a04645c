// What the browser keeps between visits.
import format
import json { Json }
import ./bakery { Order, OrderNumber, Portion }
import ./cell { Shape }
import ./clues { Clues }
import ./sheet { Mark, Sheet }

pub data SavedGame {
  sheet: Sheet,
  was_solved: Bool,

  // How many hints came before the first finish. It's none if that's unknown, as it is in a game
  // that was saved before hints were counted.
  hints: Size? = none,

  // The marks that the last counted hint was asked with.
  hinted_on: Sheet? = none,

  // Whether it was taken off the book after a hint, and hasn't been played since. Its count has to
  // stay, and would otherwise give it a row.
  is_removed: Bool = false,
}

SavedGame is Json

pub fn SavedGame.unplayed(shape: Shape) -> SavedGame {
  SavedGame { sheet: Sheet(shape), was_solved: false, hints: 0 }
}

// What's left of a game whose sheet can't be used.
pub fn SavedGame.damaged(shape: Shape, was_solved: Bool) -> SavedGame {
  SavedGame { sheet: Sheet(shape), was_solved, hints: none }
}

// Even an unknown count may have had a hint added to it.
fn SavedGame.has_hint(self) -> Bool {
  @hinted_on is not none or (@hints is some(count) and count > 0)
}

pub fn SavedGame.is_begun(self) -> Bool {
  not @was_solved and ((@has_hint() and not @is_removed) or @sheet.has_marks())
}

// Clears the marks and takes the game off the book, unless it's finished.
pub fn SavedGame.remove(edit self, shape: Shape) {
  claim not @is_begun()
  claim if @was_solved { identical(self, old self) }
  claim if not @was_solved { @sheet.has_shape(shape) and not @sheet.has_marks() }

  // It's no way to lose a finish, or to make the next one unaided.
  claim @was_solved == old @was_solved and @hints == old @hints and @hinted_on == old @hinted_on

  if @was_solved { return }
  @sheet = Sheet(shape)
  @is_removed = @has_hint()
}

// Returns false if a hint that's asked for now is free.
pub fn SavedGame.count_hint(edit self) -> Bool {
  spec earlier = old self
  claim result
    == (not earlier.was_solved and (earlier.hinted_on != earlier.sheet or earlier.hints == 0))
  claim if result { @hinted_on == @sheet }
  claim if not result { identical(self, SavedGame { ..earlier, is_removed: false }) }
  claim if result and earlier.hints is some(count) and count < 1 << 56 { @hints == count + 1 }
  claim if earlier.hints is none { @hints is none }
  claim @sheet == earlier.sheet and @was_solved == earlier.was_solved

  // Counted or free, a hint that comes before the first finish rules out an unaided one, and puts
  // the game in the book.
  claim earlier.was_solved or (@hints != 0 and @is_begun())

  @is_removed = false

  // A copy that was edited by hand might name a last hint and yet count none.
  is_asked_again = @hinted_on == @sheet and @hints != 0
  if @was_solved or is_asked_again { return false }
  if @hints is some(count) { @hints = Size.of(count + 1) }
  @hinted_on = @sheet
  true
}

pub fn key_of(order: Order) -> Text { "{order.portion.name}-{order.number}" }

pub fn order_of(key: Str) -> Order? {
  (name, some(digits)) = key.cut('-') else return none
  number = try OrderNumber.of(try digits.to_int())
  order = Order { portion: try Portion.from_name(name), number }
  if key_of(order) == key { order } else { none }
}

// Makes up for hints that were counted, but never saved with the game.
pub fn SavedGame.catch_up(edit self, tallied: Size) {
  claim identical(self, SavedGame { ..old self, hints: @hints, is_removed: @is_removed })
  claim @is_removed == (old @is_removed and @hints == old @hints)
  claim if @was_solved or old @hints is none { @hints == old @hints }
  claim if not @was_solved and old @hints is some(count) { @hints == max(count, tallied) }

  if not @was_solved and @hints is some(count) and count < tallied {
    @hints = tallied
    @is_removed = false
  }
}

// What's saved may come from another version of the page, whose puzzles were different.
pub fn SavedGame.suits(self, clues: Clues) -> Bool {
  require clues.samples.all(sample => clues.shape.has(sample.cell))

  // The player can't erase a sample, so a mark that was loaded onto one would be stuck there.
  claim result
    == (@sheet.has_shape(clues.shape) and every sample in clues.samples {
      @sheet.marks[sample.cell.row][sample.cell.column] == Mark { shade: :blank, drops: none }
    })

  @sheet.is_sized(clues.shape) and clues.samples.all(sample => @sheet.at(sample.cell) == Mark {})
}

// The game as it may be shown.
pub fn SavedGame.checked(self, clues: Clues) -> SavedGame {
  require clues.samples.all(sample => clues.shape.has(sample.cell))
  claim result.was_solved == @was_solved and result.suits(clues)
  claim if @suits(clues) {
    result == self
  } else {
    result.hints is none and not result.sheet.has_marks()
  }

  if @suits(clues) { self } else { SavedGame.damaged(clues.shape, @was_solved) }
}

// My game, once a copy's has been loaded into it.
pub fn SavedGame.merged_with(self, copied: SavedGame) -> SavedGame {
  claim result.sheet == if @sheet.has_marks() { @sheet } else { copied.sheet }
  claim result.was_solved == (@was_solved or copied.was_solved)
  claim (result.hints is none) == (@hints is none or copied.hints is none)
  claim if result.hints is some(count) { count == @hints or count == copied.hints }

  // Neither count is lowered, so a finish is unaided only if neither side had a hint.
  claim if result.hints is some(count) {
    @hints is some(mine) and count >= mine and copied.hints is some(theirs) and count >= theirs
  }

  // A copy gives no row that it hasn't got. Its marks always do, unless the game is finished.
  claim if result.is_begun() { @is_begun() or copied.is_begun() }
  claim if copied.sheet.has_marks() { result.is_begun() or result.was_solved }

  // Nor does its removal reach a game that's begun here, and with no removal there's none after.
  claim if result.is_removed { not @is_begun() and (@is_removed or copied.is_removed) }

  var merged = SavedGame {
    sheet: if @sheet.has_marks() { @sheet } else { copied.sheet },
    was_solved: @was_solved or copied.was_solved,
    hints: if (@hints, copied.hints) is (some(mine), some(theirs)) {
      max(mine, theirs)
    } else {
      none
    },
    hinted_on: if @hinted_on is none { copied.hinted_on } else { @hinted_on },
    is_removed: false,
  }

  // A copy's hints don't bring back a row that I've removed, unless there are more of them.
  has_more_hints = (@hints, copied.hints) is (some(mine), some(theirs)) and theirs > mine
  brings_row = copied.is_begun() and (not @is_removed or copied.sheet.has_marks() or has_more_hints)
  merged.is_removed = merged.is_begun() and not @is_begun() and not brings_row
  merged
}

// Whether both games have to be checked before they're merged. Otherwise any damage is carried into
// the result, and found when that's read, which saves baking the puzzle.
pub fn SavedGame.clashes_with(self, copied: SavedGame, shape: Shape) -> Bool {
  @sheet != copied.sheet and self != SavedGame.unplayed(shape)
}

pub proof fn checking_can_wait(mine: SavedGame, copied: SavedGame, clues: Clues) {
  require clues.samples.all(sample => clues.shape.has(sample.cell))
  require not mine.clashes_with(copied, clues.shape)
  claim mine.merged_with(copied).checked(clues)
    == mine.checked(clues).merged_with(copied.checked(clues))
}

// This holds of what the player sees, whether or not either game is damaged.
pub proof fn loading_does_no_harm(mine: SavedGame, copied: SavedGame, clues: Clues) {
  require clues.samples.all(sample => clues.shape.has(sample.cell))
  claim if mine.checked(clues) returns shown and copied.checked(clues) returns offered {
    loaded = shown.merged_with(offered)
    keeps_marks = every r, row in shown.sheet.marks {
      every c, mark in row { mark == Mark {} or loaded.sheet.marks[r][c] == mark }
    }

    keeps_finish = loaded.was_solved or not (mine.was_solved or copied.was_solved)
    hides_no_hint = loaded.hints != 0 or (mine.hints == 0 and copied.hints == 0)
    loaded.suits(clues)
      and keeps_marks
      and keeps_finish
      and hides_no_hint
      and loaded.merged_with(offered) == loaded
  }
}

// A game as its last move left it.
pub data PlayedGame {
  game: format.Flat<SavedGame>,

  // The names of the loads that were part of it by then. Any other is merged in as it's read.
  loads: List<Text> = [],
}

PlayedGame is Json

// A copy's game, as it's stored when the copy is loaded.
pub data CopiedGame {
  game: SavedGame,

  // If it clashed with mine, this has mine and what the two made, which saves baking the puzzle
  // each time that it's read.
  clash: (SavedGame, SavedGame)? = none,
}

CopiedGame is Json

pub data Tally {
  // How many hints each puzzle has had, at least, by its key.
  hints: Map<Text, Size> = Map(),

  // Those that have yet to be added, since their game's count couldn't be read.
  owed: Map<Text, Size> = Map(),
}

Tally is Json

pub fn Tally.of(self, order: Order) -> Size { @hints.get(key_of(order)) else 0 }
fn Tally.owed_by(self, order: Order) -> Size { @owed.get(key_of(order)) else 0 }

// `count` is the game's own, with the new hint.
pub fn Tally.add_hint(edit self, order: Order, count: Size?) {
  claim @of(order) > old @of(order)

  @hints[key_of(order)] = max(@of(order) + 1, count else 0)
}

pub fn Tally.owe_hint(edit self, order: Order) {
  claim @owed_by(order) == old @owed_by(order) + 1 and @hints == old @hints

  @owed[key_of(order)] = @owed_by(order) + 1
}

// Adds the hints that are owed to the game's count, now that it has been read.
pub fn Tally.settle(edit self, order: Order, game: SavedGame) {
  spec owed = old @owed_by(order)
  claim @owed_by(order) == 0
  claim if game.was_solved or owed == 0 { @hints == old @hints }
  claim if not game.was_solved and owed > 0 and game.hints is some(count) {
    @of(order) == min(max(old @of(order), count) + owed, 1 << 56)
  }

  added = @owed.swap_remove(key_of(order)) else 0
  if added == 0 or game.was_solved { return }
  @hints[key_of(order)] = min(max(@of(order), game.hints else 0) + added, 1 << 56)
}

pub data Habits {
  // The last puzzle that was opened in each portion, with the latest at the end.
  recent: List<Order> = [],
  shows_syrup: Bool = true,
}

Habits is Json

pub fn Habits.remember(edit self, order: Order) {
  @recent.retain(other => other.portion != order.portion)
  @recent.push(order)
}

pub fn Habits.last_of(self, portion: Portion) -> Order {
  @recent.first_where(order => order.portion == portion) else Order { portion }
}
