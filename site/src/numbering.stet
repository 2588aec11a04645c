// Reads the puzzle number that a player has typed.
import unicode
import ./bakery { OrderNumber }

pub fn read_number(typed: Str) -> OrderNumber? {
  spec digits = unicode.trim(typed).bytes
  claim (result is not none)
    == (digits.all(digit => digit is '0'..='9') and 1 <= value_of_digits(digits, 10) <= 9999)
  claim if result is some(number) { number == value_of_digits(digits, 10) }

  OrderNumber.of(try unicode.trim(typed).bytes.parse_digits(10))
}
