// The name that a puzzle's game is stored under, such as "nibble-12".
import ./bakery { Order, OrderNumber, Portion }

pub fn key_of(order: Order) -> Text { "{order.portion.name}-{order.number}" }

pub fn order_of(key: Str) -> Order? {
  (name, some(digits)) = key.cut('-') else return none
  number = try OrderNumber.of(try digits.to_int())
  order = Order { portion: try Portion.from_name(name), number }
  if key_of(order) == key { order } else { none }
}
