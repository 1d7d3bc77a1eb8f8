// The plot is the conductor's taste. It decides how good the story is, and can't break the oath.
//
// Left to chance, a short piece would never run out of anything, since there are 720 orders. So the
// conductor saves one narrow passage home for last, and spends the piece among the orders around
// it. By the time that he takes the passage, its side doors have really been used up. If he has
// missed some, he looks for another tight corner before he goes home.
import random { Rng }
import ./atlas { Distances, blocked_homeward }
import ./detour { Detour }
import ./order { Order, door_count, home }
import ./peril
import ./room { Stretch }

const passage_length = 3

// The bells begin in a garden so small that they soon meet a villain. Then they make one dash for
// the far side of the map, before they're drawn back to their haunts.
pub const garden_size = 14
pub const dash_length = 3

pub data Plot {
  planned_length: Size,
  // The passage runs from its mouth, through these orders, to home.
  mouth: Order,
  passage: List<Order>,
  side_doors: List<Order>,
  // The lane leads from the mouth to the far side of the map, and is kept clear.
  lane: List<Order>,
  garden: List<Order>,
  haunts: List<Order>,
  // He's a creature of habit, and these tempt him again after they've been rung.
  temptations: List<Order>,
  // The way to the latest request, which comes before everything else.
  errand: List<Order> = [],
  // If he keeps the request for the ending, the errand only begins at the mouth.
  is_errand_kept: Bool = false,
  // A request can leave the lane leading nowhere, so from then on he looks at the room behind each
  // door.
  has_had_request: Bool = false,
  // Once he's called home, nothing matters but the errand and the shortest way there.
  is_called: Bool = false,
}

pub fn Plot.new(planned_length: Size, edit rng: Rng) -> Plot {
  var passage = dig_from_home(edit rng)
  mouth = passage.pop() else panic("a passage has a mouth")
  side_doors = side_doors_of(passage, mouth)

  // The orders beside the mouth are left alone, so that it can still be reached at the end.
  size = (planned_length - garden_size - 2 * dash_length) * 9 / 10
  core = passage + [mouth] + side_doors
  haunts = atlas.huddle(core, mouth.neighbors(), size, edit rng)
  gate = rng.sample(home.neighbors().filter(door => side_doors.has(door)), 1)
  garden = atlas.huddle(gate, core + mouth.neighbors(), garden_size, edit rng)
  lane = atlas.route(mouth, [atlas.farthest], core) else []
  temptations = (garden + haunts).filter(_ => rng.chance(0.5))
  Plot { planned_length, mouth, passage, side_doors, lane, garden, haunts, temptations }
}

fn side_doors_of(passage: [Order], mouth: Order) -> List<Order> {
  var side_doors = List<Order>()
  for door in passage.flat_map(order => order.neighbors()) {
    if door != mouth and not passage.has(door) and not side_doors.has(door) {
      side_doors.push(door)
    }
  }

  side_doors
}

// A random path out from home, with no short cut between any two of its orders.
fn dig_from_home(edit rng: Rng) -> List<Order> {
  var path: List<Order> = [home]
  for last in 0..passage_length {
    onward = path[last].neighbors()
      .filter(next => not path[..last].any(order => order == next or order.leads_to(next)))
    path.push(rng.choice(onward) else panic("so short a path can always go on"))
  }

  path
}

// The plot that rings `order` after `frames`. The piece's length comes before going straight, so he
// goes round if he must, or keeps the order for the ending. If neither helps, he just goes for it.
pub fn Plot.with_request(self, frames: [Order], order: Order) -> Plot? {
  here = try frames.last()
  plot = Plot { ..self, is_errand_kept: false, has_had_request: true }
  changes = changes_until(@least_length(), frames)
  if @way_to(order, frames, changes) is some(way) { return plot.with_errand(frames, way, order) }

  story = Stretch { start: here, end: order, blocked: frames, changes }
  if room.shortest_way(home, order, frames, story) is some(way) {
    return plot.with_ending(frames, [home] + way.filter(other => other != order), order)
  }

  way = @way_to(order, frames, 0)
    else (try detour.toward(order, here, home, blocked_homeward(frames))).out
  plot.with_errand(frames, way, order)
}

// Up to a tenth short is still about the planned length.
fn Plot.least_length(self) -> Size { @planned_length - @planned_length / 10 }

fn changes_until(length: Size, frames: [Order]) -> Size { max(length - max(frames.size - 1, 0), 0) }

// The shortest way that leaves room to get home in at least `changes`, counting its own. Of
// several, he likes one that spares a long way home, and his plot too.
fn Plot.way_to(self, order: Order, frames: [Order], changes: Size) -> List<Order>? {
  here = try frames.last()
  sequel = Stretch { start: order, end: home, blocked: blocked_homeward(frames) + [order], changes }
  shortest = try room.shortest_way(here, order, frames, sequel)
  long_way = match long_way_to(home, sequel.blocked) {
    some(way) => way.out + way.back
    none => []
  }

  saved = (@passage + [@mouth] + @lane).filter(other => other != order)
  for spared in [long_way + saved, long_way, saved] {
    way = atlas.route(here, [order], frames + spared) else continue
    if way.size <= shortest.size and sequel.fits_beside(way, way.size) { return way }
  }

  shortest
}

// A way to `end` that first goes as far as it can toward the other side of the map. It starts from
// the last order of `blocked`, which doesn't have `end`.
fn long_way_to(end: Order, blocked: [Order]) -> Detour? {
  start = try blocked.last()

  // The search for the far side sets out from the start, and mustn't pass through the end.
  far = try atlas.within_reach(start, blocked[..blocked.size - 1] + [end]).last()
  detour.toward(far, start, end, blocked)
}

// He runs `errand` first. If that leaves no room for a passage, it's then time for the last act.
fn Plot.with_errand(self, frames: [Order], errand: [Order], order: Order) -> Plot {
  sequel = @mended(frames + errand) else Plot { ..self, mouth: order }
  Plot { ..sequel, errand }
}

// An errand may use the lane or the passage, or cut the bells off from them. So he clears a new
// lane, and a new passage if he must.
fn Plot.mended(self, frames: [Order]) -> Plot? {
  here = try frames.last()
  long_way = try long_way_to(home, blocked_homeward(frames))
  turn = long_way.turn
  if not blocked_homeward(frames).any(order => order == @mouth or @passage.has(order))
      and detour.toward(turn, here, @mouth, frames + @passage) is some(way)
      and way.turn == turn
      and @stretch_after(frames, @least_length()).fits() {
    return Plot { ..self, lane: way.back + [turn] }
  }

  @with_passage(frames, long_way.back.reversed() + [turn], passage_length)
}

// He goes home by `order`, and then by `ending` in reverse. That's his passage, which he digs
// farther out if it's too short for a narrow escape.
fn Plot.with_ending(self, frames: [Order], ending: [Order], order: Order) -> Plot {
  plot = Plot { ..self, is_errand_kept: true }
  if long_way_to(order, ending + frames) is some(way) {
    from_home = ending + way.back.reversed() + [way.turn]
    length = max(ending.size, passage_length)
    if plot.with_passage(frames, from_home, length) is some(dug) {
      return Plot { ..dug, errand: from_home[ending.size..=length].reversed() }
    }
  }

  side_doors = side_doors_of(ending, order)
  Plot { ..plot, mouth: order, passage: ending, side_doors, lane: [], errand: [order] }
}

// The first `length` orders of `from_home` are the passage, and the rest are the lane. It's none if
// that leaves no room for the story.
fn Plot.with_passage(self, frames: [Order], from_home: [Order], length: Size) -> Plot? {
  mouth = try from_home.get(length)
  if frames.has(mouth) { return none }
  (passage, lane) = (from_home[..length], from_home[length..])
  plot = Plot { ..self, mouth, passage, side_doors: side_doors_of(passage, mouth), lane }
  if plot.stretch_after(frames, @least_length()).fits() { plot } else { none }
}

// What's left of a piece of `length` changes, up to the mouth, or to home once he's past that.
pub fn Plot.stretch_after(self, frames: [Order], length: Size) -> Stretch {
  start = frames[frames.size - 1]
  if frames.has(@mouth) {
    return Stretch {
      start,
      end: home,
      blocked: blocked_homeward(frames),
      changes: changes_until(length, frames),
    }
  }

  blocked = frames + @passage
  Stretch { start, end: @mouth, blocked, changes: changes_until(length, blocked) }
}

// Gives up the story, to go home once he has run `errand`.
pub fn Plot.give_up(edit self, errand: [Order]) {
  @errand = errand
  @is_errand_kept = false
  @is_called = true
}

pub fn Plot.is_keeping(self, order: Order) -> Bool { @is_errand_kept and @errand.last() == order }

// What's left of the errand at the end of `frames`, unless he has yet to set out.
pub fn Plot.errand_after(self, frames: [Order]) -> List<Order> {
  if @is_errand_kept and not frames.has(@mouth) { return [] }
  @errand.filter(order => not frames.has(order))
}

// The way from the end of `frames` to the request, if he still owes one.
pub fn Plot.way_to_request(self, frames: [Order]) -> List<Order> {
  if not @is_errand_kept or frames.has(@mouth) { return @errand_after(frames) }
  here = frames.last() else return []
  approach = atlas.route(here, [@mouth], frames + @passage) else []
  approach + @errand_after(frames + approach)
}
