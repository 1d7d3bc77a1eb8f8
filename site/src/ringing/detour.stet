// Going home by way of some order, and knowing when that can't be done.
import ./atlas { route }
import ./order { Order, doors_are_the_changes, home, is_change }
import ./touch { is_true_touch }

// Two ways that don't cross: one out to the order `turn`, and the other on from there.
pub data Detour { out: List<Order>, turn: Order, back: List<Order> }

// Goes from `start` to `end`, by way of `goal` if that's possible, and otherwise turns as near to
// it as he can. `closed` has `start`, and not `end`. It's none if either order is out of reach.
pub fn toward(goal: Order, start: Order, end: Order, closed: [Order]) -> Detour? {
  // He begins with the direct way, and bends it through each order that leads to the goal in turn.
  var way = [start] + try route(start, [end], closed), turn = start
  for next in try route(start, [goal], closed + [end]) {
    if not way.has(next) { way = bend(way, turn, next, closed) else break }
    turn = next
  }

  // The bends leave slack, which this takes up.
  (_, onward) = try split(way, turn)
  out = try route(start, [turn], closed + onward)
  Detour { out, turn, back: try route(turn, [end], closed + out) }
}

// Has `way` go through `next`, which is beside its order `turn`. That takes a second link to
// `next`.
fn bend(way: [Order], turn: Order, next: Order, closed: [Order]) -> List<Order>? {
  rest = way.filter(order => order != turn)
  link = [next] + try route(next, rest, closed.filter(order => not rest.has(order)) + [turn])
  joint = try link.last()
  (before, after) = try split(way, turn)
  if split(after, joint) is some((_, ending)) { return before + [turn] + link + ending }
  (opening, _) = try split(before, joint)
  opening + link.reversed() + [turn] + after
}

// What comes before `order`, and after it.
fn split(way: [Order], order: Order) -> ([Order], [Order])? {
  at = try way.find(order)
  (way[..at], way[at + 1..])
}

// No piece that begins with `film` and keeps the rules has `order` in it.
pub spec fn is_out_of_reach(film: [Order], order: Order) -> Bool {
  every future: [Order] {
    not (is_true_touch(film + future) and (film + future).has(order))
  }
}

// An order is walled off if it lies in a pen that has at most one gate, since the bells would need
// one to come in by and another to leave. Any such gate is on the shortest way there, or is home.
pub fn is_walled_off(film: [Order], order: Order) -> Bool {
  claim if result { is_out_of_reach(film, order) }

  here = film.last() else return false
  gates = [home, here] + (route(here, [order], film) else [])
  gates.any(gate => {
    pen = Set.of(atlas.within_reach(order, film + [gate]))
    pen.has(order) and is_sealed(pen, gate, film)
  })
}

// Each door out of the pen leads to its gate, or to an order that the bells have left behind.
fn is_sealed(pen: Set<Order>, gate: Order, film: [Order]) -> Bool {
  if film.size < 2 { return false }
  behind = Set.of(film[1..film.size - 1])
  not film.any(order => pen.has(order))
    and pen.all(
      order => order.neighbors().all(next => pen.has(next) or next == gate or behind.has(next))
    )
}
