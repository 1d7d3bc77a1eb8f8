// A touch is what ringers call a piece that leaves home and comes back. This file keeps the rules
// of the piece, whatever the conductor proposes.
import ./order { Order, home, is_change }

// Six bells have 720 orders, and home is rung twice.
const longest = 721

pub spec fn is_true_touch(orders: [Order]) -> Bool {
  3 <= orders.size <= longest
    and orders[0] == home
    and orders[orders.size - 1] == home
    and (every at in 1..orders.size { is_change(orders[at - 1], orders[at]) })
    and every later in 0..orders.size - 1 {
      every earlier in 0..later { orders[earlier] != orders[later] }
    }
}

spec fn is_faithful(orders: [Order], promised: [Order]) -> Bool {
  is_true_touch(orders) and every order in promised { orders.has(order) }
}

// The first `settled_count` orders will be rung, and can't be changed. The rest are a way home that
// is held in reserve, so the bells always have somewhere to go, and to every promised order.
pub type Touch {
  orders: List<Order>,
  pub readonly settled_count: Int,
  pub readonly promised: List<Order> = [],
}
  claim is_true_touch(@orders)
  claim 1 <= @settled_count <= @orders.size
  claim every order in @promised { @orders.has(order) }

// Only the opening scale is settled.
pub fn Touch.new() -> Touch {
  claim result.settled_count == 1

  Touch { orders: [home, home.through(0), home], settled_count: 1 }
}

// These are the only orders that the rest of the page can see.
pub fn Touch.settled(self) -> [Order] {
  claim result.size == @settled_count and result[0] == home
  claim every at in 1..result.size { is_change(result[at - 1], result[at]) }

  // Only the opening order ever returns, and then the piece is over.
  claim every later in 0..result.size {
    every earlier in 0..later {
      if result[earlier] == result[later] {
        earlier == 0 and later == result.size - 1 and @is_home()
      }
    }
  }

  claim if @is_home() {
    every order in @promised { result.has(order) }
  }

  @orders[..@settled_count]
}

pub fn Touch.is_home(self) -> Bool {
  claim result == (@settled_count > 1 and @orders[@settled_count - 1] == home)
  claim result or @settled_count < longest

  @settled_count == @orders.size
}

// Makes `future` the rest of the piece, if that keeps the rules and the promises. Either way it
// settles the next `count` orders, or as many as are left. Returns whether `future` was accepted.
pub fn Touch.advance(edit self, future: [Order], count: Size) -> Bool {
  require count >= 1
  claim result == is_faithful(old @settled() + future, old @promised)
  claim @promised == old @promised
  claim @orders == if result { old @settled() + future } else { old @orders }
  claim @settled_count == min(old @settled_count + count, @orders.size)

  // What's settled stays settled, and the piece never stands still until it's home.
  claim every at in 0..old @settled_count { @orders[at] == old @orders[at] }
  claim old @is_home() or @settled_count > old @settled_count

  proposed = @settled() + future
  is_accepted = keeps_the_rules(proposed, @promised)
  if is_accepted { @orders = proposed }
  @settled_count = min(@settled_count + count, @orders.size)
  is_accepted
}

// Promises that `order` will be rung, if `future` is a way to do that and keep the other promises.
pub fn Touch.promise(edit self, order: Order, future: [Order]) -> Bool {
  claim result == is_faithful(old @settled() + future, old @promised + [order])
  claim if result { @promised == old @promised + [order] } else { identical(self, old self) }
  claim @settled() == old @settled() and @is_home() == old @is_home()

  proposed = @settled() + future
  promised = @promised + [order]
  if not keeps_the_rules(proposed, promised) { return false }
  @orders = proposed
  @promised = promised
  true
}

fn keeps_the_rules(orders: [Order], promised: [Order]) -> Bool {
  claim result == is_faithful(orders, promised)

  if not (3 <= orders.size <= longest) { return false }
  if orders[0] != home or orders[orders.size - 1] != home { return false }

  for at in 0..orders.size - 1 {
    if not orders[at].leads_to(orders[at + 1]) { return false }
    if orders[..at].has(orders[at]) { return false }
  }

  promised.all(order => orders.has(order))
}
