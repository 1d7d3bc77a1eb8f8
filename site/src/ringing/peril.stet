// How much trouble the bells are in, going only by the orders that they've rung.
import ./order { Order, door_count, doors_are_the_changes, home, is_change }

// An order can be rung if it hasn't been yet. Home always can, though that ends the piece.
fn is_open(rung: [Order], order: Order) -> Bool { order == home or not rung.has(order) }

// For each door of the last order that was rung, whether it's still a way out.
pub fn open_doors(rung: [Order]) -> List<Bool> {
  require rung.size >= 1
  claim result.size == door_count
  claim every door in 0..door_count {
    next = rung[rung.size - 1].through(door)
    result[door] == (next == home or every order in rung { order != next })
  }

  rung[rung.size - 1].neighbors().map(next => is_open(rung, next))
}

// A way out is any order that the rules would let the bells ring next.
pub spec fn is_way_out(rung: [Order], next: Order) -> Bool {
  rung.size >= 1
    and is_change(rung[rung.size - 1], next)
    and (next == home or every order in rung { order != next })
}

pub fn ways_out(rung: [Order]) -> Int {
  require rung.size >= 1
  spec here = rung[rung.size - 1]
  claim result == range_list(0, door_count).count(door => is_way_out(rung, here.through(door)))

  open_doors(rung).count(is_lit => is_lit)
}

pub fn is_rescued(rung: [Order]) -> Bool { rung.size > 1 and rung.last() == home }

pub spec fn is_only_way_out(rung: [Order], only: Order) -> Bool {
  is_way_out(rung, only) and every other: Order { other == only or not is_way_out(rung, other) }
}

// "Only one way out!" means that the piece isn't over, and just one order could be next.
pub spec fn has_only_one_way_out(rung: [Order]) -> Bool {
  opaque

  not (rung.size > 1 and rung.last() == home) and any only: Order { is_only_way_out(rung, only) }
}

pub fn is_cornered(rung: [Order]) -> Bool {
  require rung.size >= 1
  claim result == has_only_one_way_out(rung)

  proof one_door_is_one_way_out(rung)
  not is_rescued(rung) and ways_out(rung) == 1
}

// From 0 to 1. It comes and goes with the doors that are shut here, and it mounts through the piece
// as the doors to home are shut for good.
pub fn tension(rung: [Order]) -> F64 {
  require rung.size >= 1
  claim if has_only_one_way_out(rung) { result == 1.0 } else { 0.0 <= result <= 0.95 }

  if is_rescued(rung) { return 0.0 }
  if is_cornered(rung) { return 1.0 }

  shut_here = door_count - ways_out(rung)
  shut_at_home = home.neighbors().count(next => rung.has(next))
  0.9 * F64(shut_here + shut_at_home) / F64(2 * door_count)
}

proof fn one_door_is_one_way_out(rung: [Order]) {
  require rung.size >= 1

  spec here = rung[rung.size - 1]
  spec open = range_list(0, door_count).filter(door => is_way_out(rung, here.through(door)))
  claim (open.size == 1) == any only: Order { is_only_way_out(rung, only) }

  prove every next: Order {
    if is_way_out(rung, next) {
      any door in open { here.through(door) == next }
    }
  } by {
    doors_are_the_changes(here, next, 0, 0)
  }

  if open.size == 1 { prove is_only_way_out(rung, here.through(open[0])) }
  if open.size > 1 {
    prove open[0] != open[1]
    doors_are_the_changes(here, here, open[0], open[1])
  }
}
