// The plot is the conductor's taste. It decides how good the story is, and can't break the oath.
//
// Left to chance, a short piece would never run out of anything, since there are 720 orders. So the
// conductor saves one narrow passage home for last, and spends the piece among the orders around
// it. By the time that he takes the passage, its side doors have really been used up. If he has
// missed some, he looks for another tight corner before he goes home.
import random { Rng }
import ./atlas { Distances }
import ./detour { Detour }
import ./order { Order, door_count, home }
import ./peril

const passage_length = 3

// The bells begin in a garden so small that they soon meet a villain. Then they make one dash for
// the far side of the map, before they're drawn back to their haunts.
const garden_size = 14
const dash_length = 3

// How far past the planned length the conductor will go to use up the last side doors.
const overtime = 12

// How many changes ahead he looks for a tight corner, if he has yet to meet one at the mouth.
const longest_dive = 4

const last_resort = nearness(2 * atlas.order_count)

pub type Plot {
  planned_length: Int,
  // The passage runs from its mouth, through these orders, to home.
  mouth: Order,
  passage: List<Order>,
  side_doors: List<Order>,
  // The lane leads from the mouth to the far side of the map, and is kept clear.
  lane: List<Order>,
  garden: List<Order>,
  haunts: List<Order>,
  // He's a creature of habit, and these tempt him again after they've been rung.
  favorites: List<Order>,
  // The way to the latest request, which comes before everything else.
  pub readonly errand: List<Order> = [],
  // Once he's called home, nothing matters but the errand and the shortest way there.
  is_called: Bool = false,
}

pub fn Plot.new(planned_length: Int, edit rng: Rng) -> Plot {
  var passage = dig_from_home(edit rng)
  mouth = passage.pop() else panic("a passage has a mouth")
  side_doors = side_doors_of(passage, mouth)

  // The orders beside the mouth are left alone, so that it can still be reached at the end.
  size = (planned_length - garden_size - 2 * dash_length) * 9 / 10
  core = passage + [mouth] + side_doors
  haunts = atlas.huddle(core, mouth.neighbors(), size, edit rng)
  gate = rng.sample(home.neighbors().filter(door => side_doors.has(door)), 1)
  garden = atlas.huddle(gate, core + mouth.neighbors(), garden_size, edit rng)
  lane = atlas.route(mouth, [atlas.farthest], core) else []
  favorites = (garden + haunts).filter(_ => rng.chance(0.5))
  Plot { planned_length, mouth, passage, side_doors, lane, garden, haunts, favorites }
}

fn side_doors_of(passage: [Order], mouth: Order) -> List<Order> {
  var side_doors = List<Order>()
  for door in passage.flat_map(order => order.neighbors()) {
    if door != mouth and not passage.has(door) and not side_doors.has(door) {
      side_doors.push(door)
    }
  }

  side_doors
}

// A random path out from home, with no short cut between any two of its orders.
fn dig_from_home(edit rng: Rng) -> List<Order> {
  var path: List<Order> = [home]
  for last in 0..passage_length {
    onward = path[last].neighbors()
      .filter(next => not path[..last].any(order => order == next or order.leads_to(next)))
    path.push(rng.choice(onward) else panic("so short a path can always go on"))
  }

  path
}

// The plot that goes from the end of `film` to `order`, and then on with the story.
pub fn Plot.with_request(self, film: [Order], order: Order) -> Plot? {
  errand = try @way_to(order, film)
  sequel = @mended(film + errand) else Plot { ..self, mouth: order }
  Plot { ..sequel, errand }
}

// Of the shortest ways, he likes one that spares a long way home, and his plot too. He only goes
// round if he has found one that leaves no way home at all.
fn Plot.way_to(self, order: Order, film: [Order]) -> List<Order>? {
  here = try film.last()
  shortest = try atlas.route(here, [order], film)
  long_way = match long_way_home(film + [order]) {
    some(way) => way.out + way.back
    none => []
  }

  saved = (@passage + [@mouth] + @lane).filter(other => other != order)
  for spared in [long_way + saved, long_way, saved, []] {
    way = atlas.route(here, [order], film + spared) else continue
    if way.size == shortest.size and atlas.way_home(film + way) is not none { return way }
  }

  if not long_way.is_empty() and atlas.route(here, [order], film + long_way) is some(way) {
    return way
  }

  (try detour.toward(order, here, home, film[1..])).out
}

// A way home that first goes as far as it can toward the other side of the map.
fn long_way_home(film: [Order]) -> Detour? {
  here = try film.last()
  far = try atlas.within_reach(here, film[..film.size - 1]).last()
  detour.toward(far, here, home, film[1..])
}

// An errand may use the lane or the passage, or cut the bells off from them. So he clears a new
// lane, and a new passage if he must. If there's no room for one, it's time for the last act.
fn Plot.mended(self, film: [Order]) -> Plot? {
  here = try film.last()
  long_way = try long_way_home(film)
  turn = long_way.turn
  if not film[1..].any(order => order == @mouth or @passage.has(order))
      and detour.toward(turn, here, @mouth, film + @passage) is some(way)
      and way.turn == turn {
    return Plot { ..self, lane: way.back + [turn] }
  }

  from_home = long_way.back.reversed() + [turn]
  mouth = try from_home.get(passage_length)
  (passage, lane) = (from_home[..passage_length], from_home[passage_length..])
  Plot { ..self, mouth, passage, side_doors: side_doors_of(passage, mouth), lane }
}

// Gives up the story, to go home once he has run `errand`.
pub fn Plot.give_up(edit self, errand: [Order]) {
  @errand = errand
  @is_called = true
}

// What's left of the errand at the end of `film`.
pub fn Plot.errand_after(self, film: [Order]) -> List<Order> {
  @errand.filter(order => not film.has(order))
}

// How well the conductor likes each door at the end of `film`, where more is better. It's none if
// he'd have no way home from there. He may like a door whose order has been rung.
pub fn Plot.appeals(self, film: [Order]) -> List<F64?> {
  claim result.size == door_count

  doors = film[film.size - 1].neighbors()
  errand = @errand_after(film)
  if errand.last() is some(request) {
    // He only strays from his way for an old frame that looks like a short cut.
    to_request = Distances([request], film)
    return doors.map(door => {
      if door == errand[0] { return nearness(errand.size - 1) }
      if door != home and film.has(door) { nearness(try to_request.from(door)) } else { none }
    })
  }

  if @is_called or film.has(@mouth) {
    to_home = Distances([home], film[1..])
    may_go_home = @is_called or was_cornered(film)
    return doors.map(door => {
      nearness(try to_home.from(door)) + if may_go_home { 0.0 } else { thrill(film, door) }
    })
  }

  closed = film + @passage
  to_mouth = Distances([@mouth], closed)
  saved = @lane + [@mouth]
  onward = doors.filter(door => to_mouth.from(door) is not none)
  to_open_country = atlas.roomiest(onward, closed + saved)
  lure = @lure(film, closed + saved)
  doors.map(door => {
    if @passage.has(door) { return none }
    distance = try to_mouth.from(door)
    goals = lure else return nearness(distance)

    // Blocking the lane, or going where it's the only way on, would end the piece too soon.
    if saved.has(door) or to_open_country.from(door) is none { return last_resort }
    fondness = if @favorites.has(door) { 0.3 } else { 0.0 }
    nearness(goals.from(door) else atlas.order_count) + fondness + @urgency(door, closed)
  })
}

fn was_cornered(film: [Order]) -> Bool {
  for last in 0..film.size {
    if peril.is_cornered(film[..last + 1]) { return true }
  }

  false
}

// The sooner a door leads to a narrow escape, the better. If none is in sight, he keeps away from
// home, and saves the doors to it. An order that has been rung tempts him as much as ever.
fn thrill(film: [Order], door: Order) -> F64 {
  if door == home { return 3.0 * last_resort }
  if film.has(door) { return 0.0 }
  if changes_to_a_corner(film, door) is some(changes) { return nearness(changes) }
  if door.leads_to(home) { 2.0 * last_resort } else { last_resort }
}

// Goes through `door`, and then always into the order with the fewest exits, until the bells are
// cornered. It's none if that doesn't happen soon, or leaves them no way home.
fn changes_to_a_corner(film: [Order], door: Order) -> Int? {
  var dive: List<Order> = copy film, here = door
  for changes in 0..longest_dive {
    dive.push(here)
    if peril.is_cornered(dive) { return atlas.way_home(dive).map(_ => changes) }
    here = try here.neighbors().filter(next => not dive.has(next)).min_by(next => exits(next, dive))
  }

  none
}

fn exits(order: Order, closed: [Order]) -> Int {
  order.neighbors().count(next => not closed.has(next))
}

// One step nearer outweighs the conductor's whim, which is worth less than 1.
fn nearness(distance: Int) -> F64 { -1.5 * F64(distance) }

// The distances to wherever this part of the story leads, or none when it's time to go home.
fn Plot.lure(self, film: [Order], closed: [Order]) -> Distances? {
  if film.size < garden_size { return Distances(@garden, closed) }
  if film.size < garden_size + dash_length { return Distances([atlas.farthest], closed) }

  // It takes about three changes to use up two side doors, and six more to get home.
  open_doors = @side_doors.filter(door => not film.has(door))
  if film.size + open_doors.size * 3 / 2 + 6 < @planned_length { return Distances(@haunts, closed) }

  can_reach_one = Distances(open_doors, closed).from(film[film.size - 1]) is not none
  if can_reach_one and film.size < @planned_length + overtime {
    Distances(@side_doors, closed)
  } else {
    none
  }
}

// A side door that's nearly walled in has to be used now, or it never will be.
fn Plot.urgency(self, door: Order, closed: [Order]) -> F64 {
  if @side_doors.has(door) and exits(door, closed) <= 3 { 1.0 } else { 0.0 }
}
