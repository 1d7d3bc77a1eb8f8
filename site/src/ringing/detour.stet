// Going home by way of some order, and knowing when that can't be done.
import ./atlas { route }
import ./order { Order, doors_are_the_changes, home, is_change }
import ./touch { is_true_touch }

// Two ways that don't cross: one out to the order `turn`, and the other on from there.
pub data Detour { out: List<Order>, turn: Order, back: List<Order> }

// Goes from `start` to `end`, by way of `goal` if that's possible, and otherwise turns as near to
// it as he can. `blocked` has `start`, and not `end`. It's none if either order is out of reach.
pub fn toward(goal: Order, start: Order, end: Order, blocked: [Order]) -> Detour? {
  // He begins with the direct way, and bends it through each order that leads to the goal in turn.
  var way = [start] + try route(start, [end], blocked), turn = start
  for next in try route(start, [goal], blocked + [end]) {
    if not way.has(next) { way = bend(way, turn, next, blocked) else break }
    turn = next
  }

  // The bends leave slack, which this takes up.
  (_, onward) = try split(way, turn)
  out = try route(start, [turn], blocked + onward)
  Detour { out, turn, back: try route(turn, [end], blocked + out) }
}

// Has `way` go through `next`, which is beside its order `turn`. That takes a second link to
// `next`.
fn bend(way: [Order], turn: Order, next: Order, blocked: [Order]) -> List<Order>? {
  // The link may join the way anywhere but at the turn, even at its start, which is blocked.
  rest = way.filter(order => order != turn)
  link = [next] + try route(next, rest, blocked.filter(order => not rest.has(order)) + [turn])
  joint = try link.last()
  (before, after) = try split(way, turn)
  if split(after, joint) is some((_, ending)) { return before + [turn] + link + ending }
  (opening, _) = try split(before, joint)
  opening + link.reversed() + [turn] + after
}

// What comes before `order`, and after it.
fn split(way: [Order], order: Order) -> ([Order], [Order])? {
  at = try way.find(order)
  (way[..at], way[at + 1..])
}

// The way out to `goal` that makes the whole way home through it as short as can be. That may not
// be the shortest way out, which could use up the best way back. It's none if `goal` is walled off.
//
// He lays a shortest way from the end of `frames` to the goal, and then grows a second one from
// home, which may take over parts of the first. This is Bhandari's search for two paths that don't
// cross.
pub fn quickest_out(frames: [Order], goal: Order) -> List<Order>? {
  here = try frames.last()
  blocked = Set.of(frames)
  var best_by_tip = Map<Order, Ways>()
  var improved: List<Ways> = [Ways { joined: [here] + try route(here, [goal], frames), tip: home }]
  for _ in 0..atlas.order_count {
    for ways in replace(edit improved, []).flat_map(ways => ways.next_steps(blocked, goal)) {
      if best_by_tip.get(ways.tip) is some(best) and best.size() <= ways.size() { continue }
      best_by_tip[ways.tip] = ways
      if ways.tip != goal { improved.push(ways) }
    }
  }

  Ways { joined, trail, .. } = try best_by_tip.get(goal)
  (if joined.first() == here { copy joined } else { trail + [goal] }).filter(order => order != here)
}

// Two ways that don't cross, one from each end of a detour. `joined` has reached the goal, and the
// other has come along `trail` to `tip`.
data Ways { joined: List<Order>, trail: List<Order> = [], tip: Order }

fn Ways.size(self) -> Int { @joined.size + @trail.size }

// The tip can go back a step, or on through a door. If it runs into the joined way, it takes over
// the rest of that, and the part that's cut off has to find the goal again.
fn Ways.next_steps(self, blocked: Set<Order>, goal: Order) -> List<Ways> {
  var steps = List<Ways>()
  if @trail.last() is some(tip) {
    steps.push(Ways { joined: @joined, trail: @trail[..@trail.size - 1], tip })
  }

  trail = @trail + [@tip]
  for next in @tip.neighbors() {
    if blocked.has(next) or trail.has(next) { continue }
    if next != goal
        and split(@joined, next) is some((before, after))
        and before.last() is some(tip) {
      steps.push(Ways { joined: trail + [next] + after, trail: before[..before.size - 1], tip })
    } else {
      steps.push(Ways { joined: @joined, trail, tip: next })
    }
  }

  steps
}

// No piece that begins with `frames` and keeps the rules has `order` in it.
pub spec fn is_out_of_reach(frames: [Order], order: Order) -> Bool {
  every future: [Order] {
    not (is_true_touch(frames + future) and (frames + future).has(order))
  }
}

// An order is walled off if it lies in a pen that has at most one gate, since the bells would need
// one to come in by and another to leave. Any such gate is on the shortest way there, or is home.
pub fn is_walled_off(frames: [Order], order: Order) -> Bool {
  claim if result { is_out_of_reach(frames, order) }

  here = frames.last() else return false
  for gate in [home, here] + (route(here, [order], frames) else []) {
    pen = Set.of(atlas.within_reach(order, frames + [gate]))
    if pen.has(order) and check_pen(pen, gate, frames) {
      prove every future: [Order] {
        not (is_true_touch(frames + future) and (frames + future).has(order))
      } by {
        nothing_is_rung_in_a_pen(pen, gate, frames, frames + future)
      }

      return true
    }
  }

  false
}

// Nothing in a pen has been rung, and each change out of it leads to its gate, or to an order that
// the bells have left behind.
spec fn is_pen(pen: Set<Order>, gate: Order, frames: [Order]) -> Bool {
  frames.size >= 2 and (every order in frames { not pen.has(order) }) and every order in pen {
    every next: Order {
      if is_change(order, next) {
        pen.has(next) or next == gate or frames[1..frames.size - 1].has(next)
      }
    }
  }
}

fn check_pen(pen: Set<Order>, gate: Order, frames: [Order]) -> Bool {
  claim if result { is_pen(pen, gate, frames) }

  if frames.size < 2 or frames.any(order => pen.has(order)) { return false }
  var allowed = Set.of(frames[1..frames.size - 1]).union(pen)
  allowed.add(gate)
  pen.all(order => only_leads_to(order, allowed))
}

fn only_leads_to(order: Order, allowed: Set<Order>) -> Bool {
  claim result == every next: Order { allowed.has(next) or not is_change(order, next) }

  prove every next: Order { order.neighbors().has(next) == is_change(order, next) } by {
    doors_are_the_changes(order, next, 0, 0)
  }

  order.neighbors().all(next => allowed.has(next))
}

// The gate would have to be rung twice, once on the way in and once on the way out.
proof fn nothing_is_rung_in_a_pen(pen: Set<Order>, gate: Order, frames: [Order], piece: [Order]) {
  require is_pen(pen, gate, frames), frames.size <= piece.size and piece[..frames.size] == frames
  claim if is_true_touch(piece) {
    every at in 0..piece.size { not pen.has(piece[at]) }
  }

  if is_true_touch(piece) {
    prove every at in 0..piece.size { not pen.has(piece[at]) } by {
      gate_comes_before(pen, gate, frames, piece, at)
      gate_comes_after(pen, gate, frames, piece, at)
    }
  }
}

proof fn gate_comes_before(pen: Set<Order>, gate: Order, frames: [Order], piece: [Order], at: Int) {
  require is_pen(pen, gate, frames), frames.size <= piece.size and piece[..frames.size] == frames
  require is_true_touch(piece), 0 <= at < piece.size
  decreases at
  claim if pen.has(piece[at]) {
    any earlier in 1..at { piece[earlier] == gate }
  }

  if at >= frames.size {
    prove is_change(piece[at], piece[at - 1])
    gate_comes_before(pen, gate, frames, piece, at - 1)
  }
}

proof fn gate_comes_after(pen: Set<Order>, gate: Order, frames: [Order], piece: [Order], at: Int) {
  require is_pen(pen, gate, frames), frames.size <= piece.size and piece[..frames.size] == frames
  require is_true_touch(piece), 0 <= at < piece.size
  decreases piece.size - at
  claim if pen.has(piece[at]) {
    any later in at + 1..piece.size { piece[later] == gate }
  }

  if at < piece.size - 1 { gate_comes_after(pen, gate, frames, piece, at + 1) }
}
