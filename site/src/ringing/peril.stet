// How much trouble the bells are in, going only by the orders that they've rung.
import ./order { Order, door_count, home }

// An order can be rung if it hasn't been yet. Home always can, though that ends the piece.
fn is_open(rung: [Order], order: Order) -> Bool { order == home or not rung.has(order) }

// For each door of the last order that was rung, whether it's still a way out.
pub fn open_doors(rung: [Order]) -> List<Bool> {
  require rung.size >= 1
  claim result.size == door_count
  claim every door in 0..door_count {
    next = rung[rung.size - 1].through(door)
    result[door] == (next == home or every order in rung { order != next })
  }

  rung[rung.size - 1].neighbors().map(next => is_open(rung, next))
}

pub fn ways_out(rung: [Order]) -> Int { open_doors(rung).count(is_way_out => is_way_out) }

pub fn is_rescued(rung: [Order]) -> Bool { rung.size > 1 and rung.last() == home }

pub fn is_cornered(rung: [Order]) -> Bool { not is_rescued(rung) and ways_out(rung) == 1 }

// From 0 to 1. It comes and goes with the doors that are shut here, and it mounts through the piece
// as the doors to home are shut for good.
pub fn tension(rung: [Order]) -> F64 {
  if is_rescued(rung) { return 0.0 }
  if is_cornered(rung) { return 1.0 }

  shut_here = door_count - ways_out(rung)
  shut_at_home = home.neighbors().count(next => rung.has(next))
  0.9 * F64(shut_here + shut_at_home) / F64(2 * door_count)
}
