import ./helpers {
  all_but, all_orders, compose, expect_true_piece, fewest_changes_home, named, on_a_way_home,
  small_map, written,
}

fn way_through(frames: [Order], order: Order) -> List<Order>? {
  detour = try toward(order, frames[frames.size - 1], home, frames[1..])
  if detour.turn == order { detour.out + detour.back } else { none }
}

test "an order with one unused neighbor can be reached, but it's walled off" {
  frames = compose(1, 160)[..53]
  order = named("512643")
  expect written(order.neighbors().filter(next => not frames.has(next))) == "152634"
  expect route(frames[52], [order], frames) is not none
  expect is_walled_off(frames, order) and way_through(frames, order) is none
}

test "a detour goes round the last door to home, and saves it for the way back" {
  frames = compose(77, 60)[..49]
  order = named("214536")
  expect written(route(frames[48], [order], frames) else []) == "214356 214536"
  expect not is_walled_off(frames, order)
  expect written(way_through(frames, order) else []).ends_with("214536 214356 123456")
}

test "nothing is walled off from the opening scale" {
  expect not is_walled_off([home], named(each("213456", "654321")))
}

// How many changes it takes to get home by the quickest way out to `order`.
fn quickest_changes(frames: [Order], order: Order) -> Int? {
  out = try quickest_out(frames, order)
  expect out.last() == order
  out.size + (atlas.way_home(frames + out) else panic("it left no way home")).size
}

test "with few orders left, one is walled off just when no path at all goes through it" {
  set_time_limit(120s)
  var walled_count = 0, detour_count = 0
  for seed in 1..=80 {
    var unused = small_map(seed, 15)
    here = unused.remove(0)
    frames = [home] + all_but(unused + [here]) + [here]
    found = on_a_way_home(here, unused)
    if found.is_empty() { continue }
    for order in unused {
      expect is_walled_off(frames, order) == not found.has(order)
      expect (way_through(frames, order) is not none) == found.has(order)
      fewest = if found.has(order) { some(fewest_changes_home(frames, order)) } else { none }
      expect quickest_changes(frames, order) == fewest
      if found.has(order) { detour_count += 1 } else { walled_count += 1 }
    }
  }

  expect walled_count > 100 and detour_count > 100
}

test "late in a long piece, each unused order is either walled off or on a true way home" {
  set_time_limit(120s)
  (planned_length, size) = each((160, 150), (1000, 500))
  frames = compose(1, planned_length)[..size]
  var walled_count = 0
  for order in all_orders().filter(order => not frames.has(order)) {
    way = way_through(frames, order)
    expect is_walled_off(frames, order) == (way is none)
    match way {
      some(future) => expect_true_piece((frames + future).map(row => row.digits()))
      none => walled_count += 1
    }
  }

  expect walled_count > 0
}
