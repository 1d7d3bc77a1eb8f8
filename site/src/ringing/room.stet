// Keeping room for a long way home, so that a request doesn't cut the piece short.
import ./atlas { Rooms }
import ./order { Order }

// He only tries this many ways to a request, so that he can answer at once.
const ways_to_try = 40

// A part of the piece that's still to be composed. It should take at least `changes` to get from
// `start` to `end`. `blocked` has `start`, and not `end`.
pub data Stretch { start: Order, end: Order, blocked: List<Order>, changes: Size }

// Whether there's room for the stretch. If that's in doubt, he tries it, by the best doors.
pub fn Stretch.fits(take self) -> Bool {
  for _ in 0..atlas.order_count {
    (door, room) = @doors().first() else break
    if @is_plenty(room) { return true }
    if room < @changes - 1 { break }
    @start = door
    @blocked.push(door)
    @changes -= 1
  }

  false
}

// Whether it still fits once another way has used up some orders, and made some of its changes.
// That way may finish on the stretch's own end, which is never blocked.
pub fn Stretch.fits_beside(self, used: [Order], made: Size) -> Bool {
  blocked = @blocked + used.filter(order => order != @end)
  Stretch { ..self, blocked, changes: max(@changes - made, 0) }.fits()
}

// The doors that have plenty of room behind them, or else just the best one.
pub fn Stretch.safe_doors(self) -> List<Order> {
  doors = @doors()
  (best, _) = doors.first() else return []
  doors.filter(((door, room)) => door == best or @is_plenty(room)).map(((door, _)) => door)
}

// A way can seldom use all of its room, but can be trusted to use half.
fn Stretch.is_plenty(self, room: Size) -> Bool { room / 2 >= @changes - 1 }

// The doors that lead on to the end, each with the room behind it. The best comes first. It has the
// most room, and then the fewest exits, since such an order is the soonest walled off.
fn Stretch.doors(self) -> List<(Order, Size)> {
  rooms = Rooms(@end, @blocked)
  @start.neighbors().filter_map(door => (door, try rooms.from(door))).sorted_by(((door, room)) => {
    (-room, door.neighbors().count(next => rooms.from(next) is not none))
  })
}

// A shortest way, of those that keep clear of some orders.
data Attempt { way: List<Order>, avoided: List<Order> }

// The shortest way from `start` to `goal` that `rest` fits beside, or none if he can't find one. If
// a way leaves no room, he works out which of its orders are to blame, and tries going round each.
pub fn shortest_way(start: Order, goal: Order, frames: [Order], rest: Stretch) -> List<Order>? {
  var waiting: List<Attempt> = [
    Attempt { way: try atlas.route(start, [goal], frames), avoided: [] },
  ]
  for _ in 0..ways_to_try {
    Attempt { way, avoided } = try waiting.pop()
    if rest.fits_beside(way, way.size) { return way }
    for culprit in culprits(way, rest) {
      more = copy avoided + [culprit]
      round = atlas.route(start, [goal], frames + more) else continue
      waiting.push(Attempt { way: round, avoided: more })
    }

    waiting.sort_by(attempt => -attempt.way.size)
  }

  none
}

// Some orders of `way` that together leave no room for `rest`, and that all play a part in that.
fn culprits(way: [Order], rest: Stretch) -> List<Order> {
  var found: List<Order> = copy way
  for suspect in way {
    others = found.filter(order => order != suspect)
    if not rest.fits_beside(others, way.size) { found = others }
  }

  found
}
