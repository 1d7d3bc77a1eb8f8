import ./atlas
import ./conductor { Conductor }
import ./order { Door, Order, home }

// The orders that are met on going through these doors from home, which isn't itself included.
pub fn walk(doors: [Door]) -> List<Order> {
  var orders = List<Order>()
  for door in doors { orders.push((orders.last() else home).through(door)) }
  orders
}

pub fn compose(seed: Int, planned_length: Int) -> List<Order> {
  var conductor = Conductor(seed, planned_length)
  while not conductor.touch.is_home() { _ = conductor.compose_scene() }
  conductor.touch.settled()
}

pub fn all_orders() -> List<Order> { atlas.within_reach(home, []) }

pub fn named(digits: Str) -> Order { Order.parse(digits) else panic("no such order") }

pub fn written(orders: [Order]) -> Text { orders.map(order => order.digits()).join(" ") }

// Checks a finished piece against the brief by its digits alone, with none of the page's code.
pub fn expect_true_piece(rows: [Text]) {
  expect rows.size > 2 and rows[0] == "123456" and rows[rows.size - 1] == "123456"
  expect Set.of(rows).size == rows.size - 1
  for at in 1..rows.size {
    expect rows[at].bytes.sorted() == "123456".bytes
    for place, bell in rows[at].bytes {
      expect rows[at - 1].bytes[max(place - 1, 0)..min(place + 2, 6)].has(bell)
    }
  }
}
