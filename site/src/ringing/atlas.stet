// A map of all 720 orders, for finding the way among those that haven't been rung. Its searches
// run many times for each take, so they go by each order's number.
//
// The orders that a search has to avoid are called `blocked`. On the way to most goals that's all
// the frames, since none may be rung twice, and passing through home would end the piece.
import random { Rng }
import ./order { Order, home }

pub const order_count = 720

const orders = every_order()
const neighbors: List<List<Number>> = orders.map(order => order.neighbors().map(number_of))

// The scale rung backward.
pub const farthest = orders[order_count - 1]

// An order's position in the sorted list of them all.
type Number = Int where 0 <= it < order_count

fn number_of(order: Order) -> Number {
  var number = 0
  for place, bell in order.bells {
    number = number * (6 - place) + order.bells[place..].count(later => later < bell)
  }

  number
}

fn every_order() -> List<Order> {
  var found: List<Order> = [home], seen = Set.of([home])
  for at in 0..order_count {
    for next in found[at].neighbors() {
      if not seen.has(next) { found.push(next) }
      seen.add(next)
    }
  }

  found.sorted_by(number_of)
}

// What's blocked on the way home. The opening frame isn't, since home alone may be rung again.
pub fn blocked_homeward(frames: [Order]) -> [Order] { frames[1..] }

fn flags_of(members: [Order]) -> List<Bool> {
  var flags = List.filled(order_count, false)
  for order in members { flags[number_of(order)] = true }
  flags
}

// How many changes each order is from the nearest of some goals.
pub type Distances { by_number: List<Int?> }
  claim @by_number.size == order_count

// No route passes through a blocked order or ends on one. A route may start from one, so an order
// that has been rung can still look like a short cut.
pub fn Distances.new(goals: [Order], blocked: [Order]) -> Distances {
  claim terminates
  claim never panics

  is_blocked = flags_of(blocked)
  var by_number: List<Int?> = List.filled(order_count, none)
  var queue = Deque<(Number, Int)>()
  for goal in goals {
    by_number[number_of(goal)] = 0
    queue.push_back((number_of(goal), 0))
  }

  while queue.pop_front() is some((number, distance)) {
    // An order only joins the queue when it's first reached.
    invariant every (_, far) in queue.items() { far + unreached_count(by_number) <= order_count }
    decreases unreached_count(by_number) + queue.size

    if is_blocked[number] { continue }
    spec work_left = unreached_count(by_number) + queue.size
    for next in neighbors[number] {
      invariant unreached_count(by_number) + queue.size == work_left
      invariant distance + unreached_count(by_number) <= order_count

      if by_number[next] is none {
        by_number[next] = distance + 1
        queue.push_back((next, distance + 1))
      }
    }
  }

  Distances { by_number }
}

spec fn unreached_count(by_number: [Int?]) -> Int { by_number.count(distance => distance is none) }

// This is none if the order is cut off from every goal.
pub fn Distances.from(self, order: Order) -> Int? { @by_number[number_of(order)] }

// The distances to whichever of `goals` has the most unblocked orders in its reach.
//
// Reach is a rougher measure than room, since it counts the orders down a blind alley too. The
// story has always steered by it, so steering by Rooms could change the films whose addresses
// people have kept. Room is only measured once there's been a request, when reach isn't enough.
pub fn widest_reach(goals: [Order], blocked: [Order]) -> Distances {
  is_blocked = flags_of(blocked)
  var best = Distances([], []), best_reach = 0
  for goal in goals {
    if is_blocked[number_of(goal)] or best.from(goal) is not none { continue }
    distances = Distances([goal], blocked)
    var reach = 0
    for number, distance in distances.by_number {
      if distance is not none and not is_blocked[number] { reach += 1 }
    }

    if reach > best_reach {
      best = distances
      best_reach = reach
    }
  }

  best
}

// The room behind each order is how many orders lie on its ways to a goal, counting itself. A
// region with one gate is no room, since the bells would need another to leave by.
pub type Rooms { by_number: List<Size?> }
  claim @by_number.size == order_count

// This is Hopcroft and Tarjan's search for the regions that no one order can split.
pub fn Rooms.new(goal: Order, blocked: [Order]) -> Rooms {
  claim terminates
  claim never panics

  survey = Survey(goal, blocked)
  survey.rooms(survey.regions(survey.earliest_neighbors()))
}

// The other orders in reach of a goal, in the turn that they were found. `came_from` and `found_at`
// go by each order's number, and the goal counts as found at 0.
type Survey { goal: Number, found: List<Number>, came_from: List<Number>, found_at: List<Int?> }
  claim @found.size <= 2 * order_count
  claim @came_from.size == order_count and @found_at.size == order_count

// It wanders out from the goal, and only steps back when there's nowhere new to go.
fn Survey.new(goal: Order, blocked: [Order]) -> Survey {
  is_blocked = flags_of(blocked)
  root = number_of(goal)
  var found = List<Number>(), here = root
  var came_from: List<Number> = List.filled(order_count, root)
  var found_at: List<Int?> = List.filled(order_count, none)
  found_at[root] = 0
  for step in 0..2 * order_count {
    invariant found.size <= step and found_at.size == order_count

    unseen = neighbors[here].first_where(next => not is_blocked[next] and found_at[next] is none)
    next = unseen else {
      if here == root { break }
      here = came_from[here]
      continue
    }

    found.push(next)
    found_at[next] = found.size
    came_from[next] = here
    here = next
  }

  Survey { goal: root, found, came_from, found_at }
}

// The earliest find that's beside each order, or beside any that was found by way of it.
fn Survey.earliest_neighbors(self) -> List<Int> {
  claim result.size == order_count

  var earliest: List<Int> = List.filled(order_count, order_count)
  for number in reverse @found {
    for next in neighbors[number] {
      if @found_at[next] is some(at) { earliest[number] = min(earliest[number], at) }
    }

    earliest[@came_from[number]] = min(earliest[@came_from[number]], earliest[number])
  }

  earliest
}

// The region of each order, which goes by the order that opens it. An order opens a region if the
// one that it came from is the only way back.
fn Survey.regions(self, earliest: [Int]) -> List<Number> {
  require earliest.size == order_count
  claim result.size == order_count

  var regions: List<Number> = List.filled(order_count, @goal)
  for number in @found {
    gate = @came_from[number]
    regions[number] = if @found_at[gate] == earliest[number] { number } else { regions[gate] }
  }

  regions
}

// An order's room is its own region, and all the room behind that region's gate.
fn Survey.rooms(self, regions: [Number]) -> Rooms {
  require regions.size == order_count

  var sizes: List<Int> = List.filled(order_count, 0)
  for at, number in @found {
    invariant every size in sizes { 0 <= size <= at }

    sizes[regions[number]] += 1
  }

  var by_number: List<Size?> = List.filled(order_count, none)
  by_number[@goal] = 0
  for at, number in @found {
    invariant every room in by_number { (room else 0) <= at * 2 * order_count }

    region = regions[number]
    by_number[number] = by_number[@came_from[region]].map(beyond => sizes[region] + beyond)
  }

  Rooms { by_number }
}

// No way from `order` to the goal has more changes. It's none if the order is blocked or cut off.
pub fn Rooms.from(self, order: Order) -> Size? { @by_number[number_of(order)] }

// The unblocked orders that have a route to `goal`, sorted by their digits.
pub fn within_reach(goal: Order, blocked: [Order]) -> List<Order> {
  is_blocked = flags_of(blocked)
  var found = List<Order>()
  for number, distance in Distances([goal], blocked).by_number {
    if distance is not none and not is_blocked[number] { found.push(orders[number]) }
  }

  found
}

// The shortest way home from the end of `frames` that repeats nothing, or none if it's cut off.
pub fn way_home(frames: [Order]) -> List<Order>? {
  route(try frames.last(), [home], blocked_homeward(frames))
}

// The orders after `start` on a shortest route to one of `goals`, or none if there's no route.
pub fn route(start: Order, goals: [Order], blocked: [Order]) -> List<Order>? {
  distances = Distances(goals, blocked)
  var way = List<Order>(), here = start
  for left in reverse 0..try distances.from(here) {
    here = try here.neighbors()
      .first_where(next => distances.from(next) == left and not blocked.has(next))
    way.push(here)
  }

  way
}

// Grows `core` to `size` orders that are closely knit, by adding whichever has the most neighbors
// among them. Ringing in such a huddle uses up its ways out.
pub fn huddle(core: [Order], avoided: [Order], size: Int, edit rng: Rng) -> List<Order> {
  var members: List<Order> = copy core
  var is_member = flags_of(core)
  var outsiders =
    orders.filter(order => not core.has(order) and not avoided.has(order)).map(number_of)
  rng.shuffle(edit outsiders)

  while members.size < size {
    closest =
      outsiders.max_by(number => neighbors[number].count(next => is_member[next])) else break
    outsiders.retain(number => number != closest)
    is_member[closest] = true
    members.push(orders[closest])
  }

  members
}
