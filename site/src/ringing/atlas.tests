import ./helpers { all_but, on_a_way_home, small_map, walk, written }

test "the atlas has each of the 720 orders under its own number" {
  expect orders.size == 720
  for number, order in orders { expect number_of(order) == number }
  expect farthest.digits() == "654321"
}

test "a route goes round a blocked order, but can start from one" {
  [gate, beyond] = walk([0, 1]) else panic("two doors lead to two orders")
  expect Distances([home], []).from(beyond) == 2

  walled_in = Distances([home], home.neighbors())
  expect walled_in.from(gate) == 1
  expect walled_in.from(beyond) is none
}

test "the way home avoids what has been rung" {
  frames = [home] + walk([0, 1])
  expect written(frames) == "123456 213456 231456"
  expect written(way_home(frames) else []) == "213546 123456"
}

test "there's no way home once every door to it has been used" {
  expect way_home([home] + home.neighbors() + walk([0, 1])[1..]) is none
}

test "a huddle has its core, and nothing twice or that it was to avoid" (seed: Int) {
  var rng = random.new(seed)
  avoided = home.neighbors()[..5]
  members = huddle([home], avoided, 20, edit rng)
  expect members[0] == home and Set.of(members).size == 20
  expect not members.any(order => avoided.has(order))
}

test "the room behind an order is just the orders that some path from it to home goes through" {
  set_time_limit(120s)
  unused = small_map(each(1..=60), 14)
  rooms = Rooms(home, all_but(unused))
  expect rooms.from(home) == 0 and rooms.from(farthest) is none
  for order in unused {
    found = on_a_way_home(order, unused)
    expect rooms.from(order) == if found.is_empty() { none } else { some(found.size) }
  }
}

test "the whole map is no room at all to an order that's the last door to home" {
  doors = home.neighbors()
  expect Rooms(home, doors[2..]).from(doors[0]) == 720 - 11
  expect Rooms(home, doors[1..]).from(doors[0]) == 1
}
