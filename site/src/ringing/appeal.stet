// How well the conductor likes each door. This is only his taste, so it can't break the oath.
//
// An order that has been rung tempts him as much as ever, which is how he runs into villains.
import ./atlas { Distances, blocked_homeward }
import ./order { Order, door_count, home }
import ./peril
import ./plan { Plan }
import ./plot { Plot, dash_length, garden_size }

// How far past the planned length the conductor will go to use up the last side doors.
const overtime = 12

// It takes about this many changes to get home, once the side doors are used up.
const last_act_length = 6

// How many changes ahead he looks for a tight corner, if he has yet to meet one at the mouth.
const longest_dive = 4

// What can be wrong with a door, where a higher rank is worse. He only takes such a door if each
// of the others is as bad.
table Drawback        | rank: Int {
  spoils_the_lane     | 1
  no_corner_in_sight  | 1
  uses_a_door_to_home | 2
  ends_without_a_gasp | 3
  loses_his_room      | 4
}

// One rank outweighs any distance, since there are only so many orders.
fn Drawback.penalty(self) -> F64 { nearness(2 * atlas.order_count * @rank) }

// One step nearer outweighs the conductor's whim, which is worth less than 1.
fn nearness(distance: Int) -> F64 { -1.5 * F64(distance) }

// The appeal of each door at the end of `frames`, where more is better. It's none if he'd have no
// way home from there.
pub fn appeals(plan: Plan, frames: [Order]) -> List<F64?> {
  claim result.size == door_count

  match plan.pursuit(frames) {
    :story(mouth) => minding_his_room(plan, frames, in_the_story(plan.plot, mouth, frames))
    :errand(way) => on_an_errand(way, frames)
    :last_act =>
      minding_his_room(plan, frames, toward_home(frames, wants_a_gasp: not was_cornered(frames)))
    :homeward => toward_home(frames)
  }
}

fn doors_after(frames: [Order]) -> List<Order> { frames[frames.size - 1].neighbors() }

// A request can leave the lane leading nowhere, so once he has had one, he looks at the room behind
// each door.
fn minding_his_room(plan: Plan, frames: [Order], take appeals: List<F64?>) -> List<F64?> {
  require appeals.size == door_count
  claim result.size == door_count

  if plan.duty is :free { return appeals }
  length = max(plan.plot.planned_length - last_act_length, 0)
  safe = plan.plot.stretch_after(frames, length).safe_doors()
  for door, next in doors_after(frames) {
    if safe.has(next) or blocked_homeward(frames).has(next) { continue }
    appeals[door] = appeals[door].map(appeal => appeal + Drawback.loses_his_room.penalty())
  }

  appeals
}

// He only strays from his way for an old frame that looks like a short cut.
fn on_an_errand(way: [Order], frames: [Order]) -> List<F64?> {
  claim result.size == door_count

  to_request = Distances([way[way.size - 1]], frames)
  doors_after(frames).map(door => {
    if door == way[0] { return nearness(way.size - 1) }
    if blocked_homeward(frames).has(door) { nearness(try to_request.from(door)) } else { none }
  })
}

fn toward_home(frames: [Order], wants_a_gasp: Bool = false) -> List<F64?> {
  claim result.size == door_count

  to_home = Distances([home], blocked_homeward(frames))
  doors_after(frames).map(door => {
    nearness(try to_home.from(door)) + if wants_a_gasp { thrill(frames, door) } else { 0.0 }
  })
}

fn in_the_story(plot: Plot, mouth: Order, frames: [Order]) -> List<F64?> {
  claim result.size == door_count

  doors = doors_after(frames)
  blocked = frames + plot.passage
  to_mouth = Distances([mouth], blocked)
  saved = plot.lane + [mouth]
  onward = doors.filter(door => to_mouth.from(door) is not none)
  to_open_country = atlas.widest_reach(onward, blocked + saved)
  lured_to = lure(plot, frames, blocked + saved)
  doors.map(door => {
    if plot.passage.has(door) { return none }
    distance = try to_mouth.from(door)
    goals = lured_to else return nearness(distance)

    // Blocking the lane, or going where it's the only way on, would end the piece too soon.
    if saved.has(door) or to_open_country.from(door) is none {
      return Drawback.spoils_the_lane.penalty()
    }

    fondness = if plot.temptations.has(door) { 0.3 } else { 0.0 }
    nearness(goals.from(door) else atlas.order_count) + fondness + urgency(plot, door, blocked)
  })
}

// The distances to wherever this part of the story leads, or none when it's time to go home.
fn lure(plot: Plot, frames: [Order], blocked: [Order]) -> Distances? {
  if frames.size < garden_size { return Distances(plot.garden, blocked) }
  if frames.size < garden_size + dash_length { return Distances([atlas.farthest], blocked) }

  // It takes about three changes to use up two side doors.
  open_doors = plot.side_doors.filter(door => not frames.has(door))
  if frames.size + open_doors.size * 3 / 2 + last_act_length < plot.planned_length {
    return Distances(plot.haunts, blocked)
  }

  can_reach_one = Distances(open_doors, blocked).from(frames[frames.size - 1]) is not none
  if can_reach_one and frames.size < plot.planned_length + overtime {
    Distances(plot.side_doors, blocked)
  } else {
    none
  }
}

// A side door that's nearly walled in has to be used now, or it never will be.
fn urgency(plot: Plot, door: Order, blocked: [Order]) -> F64 {
  if plot.side_doors.has(door) and exits(door, blocked) <= 3 { 1.0 } else { 0.0 }
}

fn was_cornered(frames: [Order]) -> Bool {
  for last in 0..frames.size {
    if peril.is_cornered(frames[..last + 1]) { return true }
  }

  false
}

// The sooner a door leads to a narrow escape, the better. If none is in sight, he keeps away from
// home, and saves the doors to it.
fn thrill(frames: [Order], door: Order) -> F64 {
  if door == home { return Drawback.ends_without_a_gasp.penalty() }
  if frames.has(door) { return 0.0 }
  if changes_to_a_corner(frames, door) is some(changes) { return nearness(changes) }
  drawback: Drawback = if door.leads_to(home) { :uses_a_door_to_home } else { :no_corner_in_sight }
  drawback.penalty()
}

// Goes through `door`, and then always into the order with the fewest exits, until the bells are
// cornered. It's none if that doesn't happen soon, or leaves them no way home.
fn changes_to_a_corner(frames: [Order], door: Order) -> Int? {
  var dive: List<Order> = copy frames, here = door
  for changes in 0..longest_dive {
    dive.push(here)
    if peril.is_cornered(dive) { return atlas.way_home(dive).map(_ => changes) }
    here = try here.neighbors().filter(next => not dive.has(next)).min_by(next => exits(next, dive))
  }

  none
}

fn exits(order: Order, blocked: [Order]) -> Int {
  order.neighbors().count(next => not blocked.has(next))
}
