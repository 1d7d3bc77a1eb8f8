import random

// The orders that can be reached from `start`, without touching one that's shut.
fn reach(start: Order, shut: Set<Order>) -> List<Order> {
  var found = List<Order>(), waiting: List<Order> = [start], seen = copy shut
  while waiting.pop() is some(order) {
    if seen.has(order) { continue }
    seen.add(order)
    found.push(order)
    waiting.append(order.neighbors())
  }

  found
}

test "with time to fill, he goes where most orders are in reach, whatever has been rung" {
  set_time_limit(120s)
  var rng = random.new(each(1..=20))
  plot = Plot(atlas.order_count, edit rng)
  saved = plot.passage + plot.lane + [plot.mouth else panic("a new plot has a mouth")]

  // With this many orders gone, the rest have broken up into regions of all sizes.
  var frames = [home] + rng.sample(reach(home, Set()).filter(order => not saved.has(order)), 500)
  shut = Set.of(frames + saved)
  for _ in 0..30 {
    rng.shuffle(edit frames[1..])
    var choices = List<(F64, Int)>()
    for door, appeal in appeals(Plan { plot }, frames) {
      next = frames[frames.size - 1].through(door)
      if not frames.has(next) { choices.push((appeal else continue, reach(next, shut).size)) }
    }

    (_, reach_chosen) = choices.max_by(choice => choice.0) else continue
    expect reach_chosen == choices.map(choice => choice.1).max()
  }
}
