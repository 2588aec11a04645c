// What the browser keeps between visits.
import format
import json { Json }
import ./bakery { Order, Portion }
import ./saved_game { SavedGame }

// A game as its last move left it.
pub data PlayedGame {
  game: format.Flat<SavedGame>,

  // The names of the loads that were part of it by then. Any other is merged in as it's read.
  loads: List<Text> = [],
}

PlayedGame is Json

pub data Habits {
  // The last puzzle that was opened in each portion, with the latest at the end.
  recent: List<Order> = [],
  shows_syrup: Bool = true,
}

Habits is Json

pub fn Habits.remember(edit self, order: Order) {
  @recent.retain(other => other.portion != order.portion)
  @recent.push(order)
}

pub fn Habits.last_of(self, portion: Portion) -> Order {
  @recent.first_where(order => order.portion == portion) else Order { portion }
}
