// Where the player was in each portion, and whether they like the syrup running.
import json { Json }
import storage
import ./bakery { Order, Portion }

data Habits {
  // The last puzzle that was opened in each portion, with the latest at the end.
  recent: List<Order> = [],
  shows_syrup: Bool = true,
}

Habits is Json

live habits = storage.slot("habits", Habits {})

pub live shows_syrup = @habits.value.shows_syrup

pub fn show_syrup(is_shown: Bool) { @habits.change(it => it.shows_syrup = is_shown) }

pub fn remember(order: Order) {
  @habits.change(it => {
    it.recent.retain(other => other.portion != order.portion)
    it.recent.push(order)
  })
}

pub fn last_order() -> Order { @habits.value.recent.last() else Order {} }

pub fn last_order_of(portion: Portion) -> Order {
  @habits.value.recent.first_where(order => order.portion == portion) else Order { portion }
}
