// An order is one round of all six bells. A change leads from one order to the next.
//
// Throughout this folder, `frames` are the orders of a piece so far, beginning with home.

// Bell 1 is the highest, and bell 6 the lowest.
pub type Bell = Int where 1 <= it <= 6

pub const all_bells: [Bell; 6] = [1, 2, 3, 4, 5, 6]

pub type Order { pub readonly bells: [Bell; 6] }
  claim every bell in 1..=6 {
    any place in 0..6 { @bells[place] == bell }
  }
  claim every later in 0..6 {
    every earlier in 0..later { @bells[earlier] != @bells[later] }
  }

// The plain descending scale, which ringers call rounds.
pub const home = Order { bells: all_bells }

// Every order has twelve doors, one for each change that can be made to it.
pub const door_count = 12
pub type Door = Int where 0 <= it < door_count

// For each door, the place that each bell of the new order comes from.
const changes = [
  [1, 0, 2, 3, 4, 5],
  [0, 2, 1, 3, 4, 5],
  [0, 1, 3, 2, 4, 5],
  [0, 1, 2, 4, 3, 5],
  [0, 1, 2, 3, 5, 4],
  [1, 0, 3, 2, 4, 5],
  [1, 0, 2, 4, 3, 5],
  [1, 0, 2, 3, 5, 4],
  [0, 2, 1, 4, 3, 5],
  [0, 2, 1, 3, 5, 4],
  [0, 1, 3, 2, 5, 4],
  [1, 0, 3, 2, 5, 4],
]

// The rule of the tower: something changes, and no bell moves more than one place.
pub spec fn is_change(from: Order, to: Order) -> Bool {
  from != to and every before in 0..6 {
    every after in 0..6 {
      if from.bells[before] == to.bells[after] { -1 <= after - before <= 1 }
    }
  }
}

pub fn Order.through(self, door: Door) -> Order {
  claim is_change(self, result)

  [a, b, c, d, e, f] = changes[door]
  Order { bells: [@bells[a], @bells[b], @bells[c], @bells[d], @bells[e], @bells[f]] }
}

// The orders behind the twelve doors.
pub fn Order.neighbors(self) -> List<Order> { List.filled_by(door_count, door => @through(door)) }

pub fn Order.leads_to(self, next: Order) -> Bool {
  claim result == is_change(self, next)

  for before in 0..6 {
    for after in 0..6 {
      if @bells[before] == next.bells[after] and (after - before).abs() > 1 { return false }
    }
  }

  self != next
}

// Places count from 0.
pub fn Order.place_of(self, bell: Bell) -> Int {
  claim 0 <= result < 6 and every place in 0..6 { (@bells[place] == bell) == (place == result) }

  @bells.find(bell) else panic("every order has every bell")
}

// An order as ringers write it, such as "214365".
pub fn Order.digits(self) -> Text { @bells.map(bell => "{bell}").join("") }

// Reads an order's digits, ignoring spaces. It's none unless they're the six bells, once each.
pub fn Order.parse(text: Str) -> Order? {
  spec typed = text.bytes.filter(byte => not byte.is_space())
  claim every order: Order {
    (result == order)
      == (typed.size == 6 and every place in 0..6 { Int(typed[place]) == '0' + order.bells[place] })
  }

  [a, b, c, d, e, f] = text.bytes.filter(byte => not byte.is_space()) else return none
  bells = [
    try bell_of(a),
    try bell_of(b),
    try bell_of(c),
    try bell_of(d),
    try bell_of(e),
    try bell_of(f),
  ]
  if all_bells.all(bell => bells.has(bell)) { Order { bells } } else { none }
}

fn bell_of(digit: u8) -> Bell? { Bell.of(try digit.to_digit(10)) }

// The doors are all the changes there are, each once. So a count of doors is a count of ways out.
pub proof fn doors_are_the_changes(from: Order, to: Order, one: Door, other: Door) {
  claim if is_change(from, to) {
    any door in 0..door_count { from.through(door) == to }
  }

  claim if one != other { from.through(one) != from.through(other) }
}
