// Finding a way to a request, and laying the rest of the plot around it.
import ./atlas { blocked_homeward }
import ./detour { Detour }
import ./order { Order, home }
import ./plan { Plan }
import ./plot { Plot, changes_until, passage_length, side_doors_of }
import ./room { Stretch }

// A plan that rings `order` after `frames`. The piece's length comes before going straight, so he
// goes round if he must, or keeps the order for the ending. If neither helps, he just goes for it.
pub fn plan_request(plot: Plot, frames: [Order], order: Order) -> Plan? {
  here = try frames.last()
  changes = changes_until(least_length(plot), frames)
  if way_to(order, plot, frames, changes) is some(way) { return set_out_now(plot, frames, way) }

  story = Stretch { start: here, end: order, blocked: frames, changes }
  if room.shortest_way(home, order, frames, story) is some(way) {
    return keep_for_the_ending(plot, frames, [home] + way.filter(other => other != order), order)
  }

  way = way_to(order, plot, frames, 0)
    else (try detour.toward(order, here, home, blocked_homeward(frames))).out
  set_out_now(plot, frames, way)
}

// Up to a tenth short is still about the planned length.
fn least_length(plot: Plot) -> Size { plot.planned_length - plot.planned_length / 10 }

fn has_room(plot: Plot, frames: [Order]) -> Bool {
  plot.stretch_after(frames, least_length(plot)).fits()
}

// The shortest way that leaves room to get home in at least `changes`, counting its own. Of
// several, he likes one that spares a long way home, and his plot too.
fn way_to(order: Order, plot: Plot, frames: [Order], changes: Size) -> List<Order>? {
  here = try frames.last()
  sequel = Stretch { start: order, end: home, blocked: blocked_homeward(frames) + [order], changes }
  shortest = try room.shortest_way(here, order, frames, sequel)
  long_way = match long_way_to(home, sequel.blocked) {
    some(way) => way.out + way.back
    none => []
  }

  // He can't spare the request itself.
  var saved = plot.passage + plot.lane
  if plot.mouth is some(mouth) { saved.push(mouth) }
  saved.retain(other => other != order)

  for spared in [long_way + saved, long_way, saved] {
    way = atlas.route(here, [order], frames + spared) else continue
    if way.size <= shortest.size and sequel.fits_beside(way, way.size) { return way }
  }

  shortest
}

// A way to `end` that first goes as far as it can toward the other side of the map. It starts from
// the last order of `blocked`, which doesn't have `end`.
fn long_way_to(end: Order, blocked: [Order]) -> Detour? {
  start = try blocked.last()

  // The search for the far side sets out from the start, and mustn't pass through the end.
  far = try atlas.within_reach(start, blocked[..blocked.size - 1] + [end]).last()
  detour.toward(far, start, end, blocked)
}

// He goes by `way` first, and then takes up his story again, if there's still room for one.
fn set_out_now(plot: Plot, frames: [Order], way: [Order]) -> Plan {
  Plan { plot: replot(plot, frames + way) else Plot { ..plot, mouth: none }, duty: :errand(way) }
}

// An errand may use the lane or the passage, or cut the bells off from them. So he clears a new
// lane, and digs a new passage if he must.
fn replot(plot: Plot, frames: [Order]) -> Plot? {
  Detour { turn, back, .. } = try long_way_to(home, blocked_homeward(frames))
  if clear_a_lane(plot, frames, turn) is some(cleared) { return cleared }
  dig_a_passage(plot, frames, back.reversed() + [turn], passage_length)
}

// He goes home by `order`, and then by `ending` in reverse. That's his passage, which he digs
// farther out if it's too short for a narrow escape.
fn keep_for_the_ending(plot: Plot, frames: [Order], ending: [Order], order: Order) -> Plan {
  if long_way_to(order, ending + frames) is some(way) {
    from_home = ending + way.back.reversed() + [way.turn]
    length = max(ending.size, passage_length)
    if dig_a_passage(plot, frames, from_home, length) is some(dug) {
      return Plan { plot: dug, duty: :kept_errand(from_home[ending.size..=length].reversed()) }
    }
  }

  side_doors = side_doors_of(ending, order)
  Plan {
    plot: Plot { ..plot, mouth: order, passage: ending, side_doors, lane: [] },
    duty: :kept_errand([order]),
  }
}

// Keeps the passage, and joins its mouth to `far`. It's none if the passage has been used, or that
// leaves no room for the story.
fn clear_a_lane(plot: Plot, frames: [Order], far: Order) -> Plot? {
  mouth = try plot.mouth_ahead(frames)
  if blocked_homeward(frames).any(order => plot.passage.has(order)) { return none }
  way = try detour.toward(far, try frames.last(), mouth, frames + plot.passage)
  if way.turn != far or not has_room(plot, frames) { return none }
  Plot { ..plot, lane: way.back + [far] }
}

// The first `length` orders of `from_home` are the passage, and the rest are the lane. It's none if
// that leaves no room for the story.
fn dig_a_passage(plot: Plot, frames: [Order], from_home: [Order], length: Size) -> Plot? {
  mouth = try from_home.get(length)
  if frames.has(mouth) { return none }
  (passage, lane) = (from_home[..length], from_home[length..])
  dug = Plot { ..plot, mouth, passage, side_doors: side_doors_of(passage, mouth), lane }
  if has_room(dug, frames) { dug } else { none }
}
