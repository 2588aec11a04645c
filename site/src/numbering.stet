// Reads the puzzle number that a player has typed.
import unicode
import ./bakery { OrderNumber }

pub fn read_number(typed: Str) -> OrderNumber? {
  OrderNumber.of(try unicode.trim(typed).bytes.parse_digits(10))
}
