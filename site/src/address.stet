// Each puzzle has an address, so that it can be sent to a friend.
import router
import ./bakery { Order, OrderNumber, Portion }

pub fn requested_order() -> Order? {
  portion = try Portion.from_name(try router.query("portion"))
  number = try (try router.query("number")).to_int()
  Order { portion, number: try OrderNumber.of(number) }
}

// Whether the address sets out to name a puzzle, and doesn't.
pub fn is_bad_link() -> Bool {
  requested_order() is none and ["portion", "number"].any(name => router.query(name) is not none)
}

pub fn show(order: Order) {
  router.replace("?portion={order.portion.name}&number={order.number}")
}
