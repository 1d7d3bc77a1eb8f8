// The plot is the story that the conductor means to tell, laid out on the map of orders.
//
// Left to chance, a short piece would never run out of anything, since there are 720 orders. So the
// conductor saves one narrow passage home for last, and spends the piece among the orders around
// it. By the time that he takes the passage, its side doors have really been used up. If he has
// missed some, he looks for another tight corner before he goes home.
import random { Rng }
import ./atlas { blocked_homeward }
import ./order { Order, home }
import ./room { Stretch }

pub const passage_length = 3

// The bells begin in a garden so small that they soon meet a villain. Then they make one dash for
// the far side of the map, before they're drawn back to their haunts.
pub const garden_size = 14
pub const dash_length = 3

pub data Plot {
  planned_length: Size,
  // Where the passage begins. It's none if a request has left him no room to get there.
  mouth: Order?,
  // The orders after the mouth, listed from home outward.
  passage: List<Order>,
  side_doors: List<Order>,
  // The lane leads from the mouth to the far side of the map, and is kept clear.
  lane: List<Order>,
  garden: List<Order>,
  haunts: List<Order>,
  // He's a creature of habit, and these tempt him again after they've been rung.
  temptations: List<Order>,
}

pub fn Plot.new(planned_length: Size, edit rng: Rng) -> Plot {
  var passage = dig_from_home(edit rng)
  mouth = passage.pop() else panic("a passage has a mouth")
  side_doors = side_doors_of(passage, mouth)

  // The orders beside the mouth are left alone, so that it can still be reached at the end.
  size = (planned_length - garden_size - 2 * dash_length) * 9 / 10
  core = passage + [mouth] + side_doors
  haunts = atlas.huddle(core, mouth.neighbors(), size, edit rng)
  gate = rng.sample(home.neighbors().filter(door => side_doors.has(door)), 1)
  garden = atlas.huddle(gate, core + mouth.neighbors(), garden_size, edit rng)
  lane = atlas.route(mouth, [atlas.farthest], core) else []
  temptations = (garden + haunts).filter(_ => rng.chance(0.5))
  Plot { planned_length, mouth, passage, side_doors, lane, garden, haunts, temptations }
}

pub fn side_doors_of(passage: [Order], mouth: Order) -> List<Order> {
  var side_doors = List<Order>()
  for door in passage.flat_map(order => order.neighbors()) {
    if door != mouth and not passage.has(door) and not side_doors.has(door) {
      side_doors.push(door)
    }
  }

  side_doors
}

// A random path out from home, with no short cut between any two of its orders.
fn dig_from_home(edit rng: Rng) -> List<Order> {
  var path: List<Order> = [home]
  for last in 0..passage_length {
    onward = path[last].neighbors()
      .filter(next => not path[..last].any(order => order == next or order.leads_to(next)))
    path.push(rng.choice(onward) else panic("so short a path can always go on"))
  }

  path
}

// The mouth, if he's still making for it. After that comes the last act.
pub fn Plot.mouth_ahead(self, frames: [Order]) -> Order? {
  mouth = try @mouth
  if frames.has(mouth) { none } else { mouth }
}

// What's left of a piece of `length` changes, up to the mouth, or in the last act, to home.
pub fn Plot.stretch_after(self, frames: [Order], length: Size) -> Stretch {
  start = frames[frames.size - 1]
  mouth = @mouth_ahead(frames) else {
    changes = changes_until(length, frames)
    return Stretch { start, end: home, blocked: blocked_homeward(frames), changes }
  }

  // The passage is saved for later, and its changes count toward the length.
  blocked = frames + @passage
  Stretch { start, end: mouth, blocked, changes: changes_until(length, blocked) }
}

pub fn changes_until(length: Size, frames: [Order]) -> Size {
  max(length - max(frames.size - 1, 0), 0)
}
