import random
import ./helpers { all_orders, compose, expect_true_piece, fewest_changes_home, named, written }

fn way_through(film: [Order], order: Order) -> List<Order>? {
  detour = try toward(order, film[film.size - 1], home, film[1..])
  if detour.turn == order { detour.out + detour.back } else { none }
}

test "an order with one unused neighbor can be reached, but it's walled off" {
  film = compose(1, 160)[..53]
  order = named("512643")
  expect written(order.neighbors().filter(next => not film.has(next))) == "152634"
  expect route(film[52], [order], film) is not none
  expect is_walled_off(film, order) and way_through(film, order) is none
}

test "a detour goes round the last door to home, and saves it for the way back" {
  film = compose(77, 60)[..49]
  order = named("214536")
  expect written(route(film[48], [order], film) else []) == "214356 214536"
  expect not is_walled_off(film, order)
  expect written(way_through(film, order) else []).ends_with("214536 214356 123456")
}

test "nothing is walled off from the opening scale" {
  expect not is_walled_off([home], named(each("213456", "654321")))
}

// Tries every path from the end of `film`, and notes each order on those that get home.
fn explore(edit film: List<Order>, edit found: Set<Order>) {
  for next in film[film.size - 1].neighbors() {
    if next == home { found.extend(film) }
    if film.has(next) { continue }
    film.push(next)
    explore(edit film, edit found)
    _ = film.pop()
  }
}

// How many changes it takes to get home by the quickest way out to `order`.
fn quickest_changes(film: [Order], order: Order) -> Int? {
  out = try quickest_out(film, order)
  expect out.last() == order
  out.size + (atlas.way_home(film + out) else panic("it left no way home")).size
}

test "with few orders left, one is walled off just when no path at all goes through it" {
  set_time_limit(120s)
  var walled_count = 0, detour_count = 0
  for seed in 1..=80 {
    var rng = random.new(seed)
    var unused = rng.sample(atlas.huddle([home], [], 48, edit rng)[1..], 15)
    here = unused.remove(0)
    rung = all_orders().filter(order => order != home and order != here and not unused.has(order))
    var film = [home] + rung + [here], found = Set<Order>()
    explore(edit film, edit found)
    if found.is_empty() { continue }
    for order in unused {
      expect is_walled_off(film, order) == not found.has(order)
      expect (way_through(film, order) is not none) == found.has(order)
      fewest = if found.has(order) { some(fewest_changes_home(film, order)) } else { none }
      expect quickest_changes(film, order) == fewest
      if found.has(order) { detour_count += 1 } else { walled_count += 1 }
    }
  }

  expect walled_count > 100 and detour_count > 100
}

test "late in a long piece, each unused order is either walled off or on a true way home" {
  set_time_limit(120s)
  (planned_length, size) = each((160, 150), (1000, 500))
  film = compose(1, planned_length)[..size]
  var walled_count = 0
  for order in all_orders().filter(order => not film.has(order)) {
    way = way_through(film, order)
    expect is_walled_off(film, order) == (way is none)
    match way {
      some(future) => expect_true_piece((film + future).map(row => row.digits()))
      none => walled_count += 1
    }
  }

  expect walled_count > 0
}
