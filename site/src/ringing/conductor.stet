// The conductor composes the piece a scene at a time, by shooting takes until one can be kept.
import random { Rng }
import ./appeal { appeals }
import ./atlas
import ./detour
import ./errand
import ./order { Door, Order, home, is_change }
import ./plan { Plan }
import ./plot { Plot }
import ./takes { Take, frames_per_take }
import ./touch { Touch }

// There's time for this many takes to go wrong in a scene. For the next, the conductor looks
// through all the old frames before each step.
pub const hasty_takes = 3

// The newest frames are still on his bench, so even in haste he doesn't repeat those. That also
// means that a villain is always a frame that has been heard.
const frames_on_the_bench = frames_per_take + 1

// A take whose last order had already been rung, at the position `villain`.
pub data DeadEnd { orders: List<Order>, villain: Int }

// The takes of one scene. If none could be kept, the bells go on by the way home that's in reserve.
pub data Scene { dead_ends: List<DeadEnd>, kept: List<Order>? }

pub type Conductor { pub readonly touch: Touch, plan: Plan, rng: Rng }

pub fn Conductor.new(seed: Int, planned_length: Int) -> Conductor {
  claim result.touch.settled_count == 1
  claim terminates

  var rng = random.new(seed)
  plot = Plot(planned_length, edit rng)
  Conductor { touch: Touch(), plan: Plan { plot }, rng }
}

// A real dead end goes on from the settled orders by fair changes, and ends in a repeat.
// That's of a settled frame which has left the bench, so it's never one of the take's own.
pub spec fn is_real(dead_end: DeadEnd, settled: [Order]) -> Bool {
  reel = settled + dead_end.orders
  1 <= dead_end.orders.size <= frames_per_take
    and 0 <= dead_end.villain < settled.size - frames_on_the_bench
    and (every at in settled.size..reel.size { is_change(reel[at - 1], reel[at]) })
    and reel[dead_end.villain] == reel[reel.size - 1]
    and reel[dead_end.villain] != home
    // It's cut at its first repeat, so it hasn't passed through home either.
    and every later in settled.size..reel.size - 1 {
      every earlier in 0..later { reel[earlier] != reel[later] }
    }
}

// Settles the next four orders, or those up to home, and returns the takes that were shot for them.
pub fn Conductor.compose_scene(edit self) -> Scene {
  spec first = old @touch.settled_count
  claim old @touch.is_home() or @touch.settled_count > first
  claim @touch.settled_count <= first + frames_per_take
  claim @touch.settled_count == first + frames_per_take or @touch.is_home()
  claim every at in 0..first { @touch.settled()[at] == old @touch.settled()[at] }
  claim every dead_end in result.dead_ends { is_real(dead_end, old @touch.settled()) }
  claim result.dead_ends.size <= hasty_takes

  claim terminates
  claim never panics

  // The reserve is never passed off as a take.
  claim if result.kept is some(kept) { @touch.settled()[first..] == kept }

  if @touch.is_home() { return Scene { dead_ends: [], kept: none } }
  var scene = search(@touch.settled(), @plan, edit @rng)

  // If the search had gone wrong, the touch would refuse this, and go on by its own way home.
  future = match scene.kept {
    some(kept) => kept + way_on(@plan, @touch.settled() + kept)
    none => []
  }

  if not @touch.advance(future, frames_per_take) { scene.kept = none }
  scene
}

// Promises to ring `order`, and plots a way to it. Returns false if it's walled off.
pub fn Conductor.take_request(edit self, order: Order) -> Bool {
  proved require not @touch.is_home() and not @touch.settled().has(order)
  claim if result {
    @touch.promised == old @touch.promised + [order]
  } else {
    identical(self, old self) and detour.is_out_of_reach(@touch.settled(), order)
  }

  claim @touch.settled() == old @touch.settled() and not @touch.is_home()

  if detour.is_walled_off(@touch.settled(), order) { return false }
  plan = errand.plan_request(@plan.plot, @touch.settled(), order) else no_way_and_no_wall()
  if not @touch.promise(order, way_on(plan, @touch.settled())) { no_way_and_no_wall() }
  @plan = plan
  true
}

// Whether he has chosen to keep this request for the ending.
pub fn Conductor.is_keeping(self, order: Order) -> Bool { @plan.is_keeping(order) }

// From now on he gets home in as few changes as he can, without breaking a promise.
pub fn Conductor.head_home(edit self) {
  claim identical(@touch, old @touch)

  // He takes one request at a time, so he owes no more than one.
  way = match @touch.promised.first_where(order => not @touch.settled().has(order)) {
    some(owed) => detour.quickest_out(@touch.settled(), owed) else no_way_and_no_wall()
    none => []
  }

  @plan.duty = :called(way)
}

pub fn no_way_and_no_wall() -> never {
  panic("an order that isn't walled off has a way through it")
}

// The way to any request that he owes, and then the shortest way home.
fn way_on(plan: Plan, frames: [Order]) -> List<Order> {
  way = plan.way_to_request(frames)
  way + (atlas.way_home(frames + way) else [])
}

// Shoots takes until one doesn't fail.
fn search(settled: [Order], plan: Plan, edit rng: Rng) -> Scene {
  require settled.size >= 1
  claim every dead_end in result.dead_ends { is_real(dead_end, settled) }
  claim result.dead_ends.size <= hasty_takes
  claim if result.kept is some(kept) {
    1 <= kept.size <= frames_per_take and (kept.size == frames_per_take or kept.last() == home)
  }

  // Every take but the last is reported as a dead end.
  claim result.dead_ends.size == shoot_from_memory.calls.size - 1

  var dead_ends = List<DeadEnd>()
  var remembered: List<Order> = copy settled[max(settled.size - frames_on_the_bench, 0)..]
  for attempt in 0..=hasty_takes {
    invariant every at in max(settled.size - frames_on_the_bench, 0)..settled.size {
      remembered.has(settled[at])
    }

    if attempt == hasty_takes { remembered = settled }
    shot = shoot_from_memory(settled, remembered, plan, edit rng) else break
    villain = shot.villain else return Scene { dead_ends, kept: shot.orders }
    remembered.push(shot.orders[shot.orders.size - 1])
    dead_ends.push(DeadEnd { orders: shot.orders, villain })
  }

  Scene { dead_ends, kept: none }
}

// He can only run into a frame that he has forgotten.
fn shoot_from_memory(settled: [Order], remembered: [Order], plan: Plan, edit rng: Rng) -> Take? {
  require settled.size >= 1
  claim if result is some(shot) { takes.is_fairly_judged(shot, settled) }
  claim if result is some(shot) and shot.villain is some(at) {
    0 <= at < settled.size and not remembered.has(settled[at])
  }

  takes.shoot(
    settled,
    frames => best_door(plan, frames, remembered + frames[settled.size..], edit rng),
  )
}

// The door that the conductor likes best, of those that he doesn't remember having used.
fn best_door(plan: Plan, frames: [Order], remembered: [Order], edit rng: Rng) -> Door? {
  require frames.size >= 1
  claim if result is some(door) {
    next = frames[frames.size - 1].through(door)
    next == home or not remembered.has(next)
  }

  var best: Door? = none, best_score = F64.min_value()
  for door, appeal in appeals(plan, frames) {
    next = frames[frames.size - 1].through(door)
    if next != home and remembered.has(next) { continue }
    score = (appeal else continue) + rng.float()
    if score > best_score {
      best = door
      best_score = score
    }
  }

  best
}
