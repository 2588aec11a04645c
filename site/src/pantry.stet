// What the browser keeps between visits.
import json { Json }
import ./bakery { Order, Portion }
import ./clues { Clues }
import ./sheet { Mark, Sheet }

pub data SavedGame { sheet: Sheet, was_solved: Bool }
SavedGame is Json

pub fn key_of(order: Order) -> Text { "{order.portion.name}-{order.number}" }

// What's saved may come from another version of the page, whose puzzles were different.
pub fn SavedGame.suits(self, clues: Clues) -> Bool {
  require clues.samples.all(sample => clues.shape.has(sample.cell))

  // The player can't erase a sample, so a mark that was loaded onto one would be stuck there.
  claim result
    == (@sheet.has_shape(clues.shape) and every sample in clues.samples {
      @sheet.marks[sample.cell.row][sample.cell.column] == Mark { shade: :blank, drops: none }
    })

  @sheet.marks.size == clues.shape.rows
    and @sheet.marks.all(row => row.size == clues.shape.columns)
    and clues.samples.all(sample => @sheet.at(sample.cell) == Mark {})
}

pub data Habits {
  // The last puzzle that was opened in each portion, with the latest at the end.
  recent: List<Order> = [],
  shows_syrup: Bool = true,
}

Habits is Json

pub fn Habits.remember(edit self, order: Order) {
  @recent.retain(other => other.portion != order.portion)
  @recent.push(order)
}

pub fn Habits.last_of(self, portion: Portion) -> Order {
  @recent.first_where(order => order.portion == portion) else Order { portion }
}
