// How the conductor takes requests.
import random
import ./conductor { Conductor }
import ./helpers { compose, composed_to, finish, heckle, named, written }
import ./peril

test "he makes straight for a request, and carries on to the planned length and a gasp" {
  (last, digits, frame) = each((16, "654321", 22), (16, "135246", 20), (8, "142536", 11))
  var conductor = composed_to(last, 77, 60)
  expect conductor.take_request(named(digits))

  piece = finish(conductor)
  expect piece[..=last] == compose(77, 60)[..=last] and piece[frame].digits() == digits
  expect 54 <= piece.size <= 80 and peril.is_cornered(piece[..piece.size - 1])
}

test "he goes round if the shortest way would use up the way home" {
  (last, digits, too_soon) = each((56, "531246", 62), (48, "214536", 50))
  var conductor = composed_to(last, 77, 60)
  expect conductor.take_request(named(digits))
  expect (finish(conductor).find(named(digits)) else 0) > too_soon
}

test "he goes round by no more than it takes to leave room" {
  var conductor = composed_to(48, 213, 160)
  order = named("132456")
  expect shortest_ways(conductor.touch.settled(), order)[0].size == 3
  expect conductor.take_request(order) and finish(conductor).find(order) == 48 + 4
}

test "an order on the last way home is kept for the ending, which still has its gasp" {
  set_time_limit(120s)
  (seed, planned_length, last, digits) = each((936, 360, 108, "214365"), (228, 160, 104, "142536"))
  var conductor = composed_to(last, seed, planned_length)
  expect conductor.take_request(named(digits))

  piece = finish(conductor)
  expect piece.size > planned_length * 9 / 10 and piece[piece.size - 3..].has(named(digits))
  expect List.filled_by(piece.size, at => peril.is_cornered(piece[..=at])).has(true)
}

test "if no way could leave room for the planned length, he still rings the order by a shortest one" {
  set_time_limit(120s)
  var conductor = composed_to(16, 77, 1000)
  order = named("531246")
  soonest = 16 + shortest_ways(conductor.touch.settled(), order)[0].size
  expect conductor.take_request(order)
  while conductor.touch.settled_count <= soonest { _ = conductor.compose_scene() }
  expect conductor.touch.settled()[soonest] == order
}

test "an order that can only be rung at once, and only leads home, is accepted all the same" {
  var conductor = Conductor(783756, 60)
  for (last, digits) in [(12, "213645"), (20, "213465"), (36, "124653"), (40, "214365")] {
    while conductor.touch.settled_count <= last { _ = conductor.compose_scene() }
    expect conductor.take_request(named(digits))
  }

  piece = finish(conductor)
  expect written(piece[41..]) == "214365 123456"
  expect piece[41].neighbors().all(next => piece[..=40].has(next))
}

test "a request that's walled off leaves the piece as it was" {
  var conductor = composed_to(52, 1, 160)
  expect not conductor.take_request(named("512643"))
  expect finish(conductor) == compose(1, 160)
}

test "a request that spoils his passage or his lane doesn't cut the piece short" {
  set_time_limit(120s)
  seed = each(1..=3)
  var conductor = composed_to(each(4, 40), seed, 160)

  // Left alone, he'd end with these.
  order = compose(seed, 160).reversed()[each(1..=4)]
  expect conductor.take_request(order)

  piece = finish(conductor)
  expect 144 <= piece.size <= 180 and piece.has(order)
  expect List.filled_by(piece.size, at => peril.is_cornered(piece[..=at])).has(true)
}

// The length is sought and not promised, so these prints are fixed.
test "whatever is asked, and however often, the piece keeps about its planned length" {
  set_time_limit(120s)
  (planned_length, seed) = (each(60, 160, 360), each(1..=12))
  var rng = random.new(seed), conductor = Conductor(seed, planned_length)

  // Ways get used up near home, and at the far end of his lane.
  choices = atlas.huddle([home, atlas.farthest], [], each(20, 80), edit rng)
  _ = heckle(edit conductor, choices + home.neighbors(), 0.3, edit rng)
  expect finish(conductor).size - 1 >= planned_length * 9 / 10
}

test "on his way to a request among old frames, he still runs into villains" {
  var count = 0
  for seed in 1..=10 {
    var conductor = composed_to(40, seed, 60)
    order = compose(seed, 60)[50]
    expect conductor.take_request(order)
    count += conductor.compose_scene().dead_ends.count(dead_end => not dead_end.orders.has(order))
  }

  expect count > 0
}

// Every shortest way from the end of `frames` to `goal`, through unused orders.
fn shortest_ways(frames: [Order], goal: Order) -> List<List<Order>> {
  var ways: List<List<Order>> = [[frames[frames.size - 1]]], seen = Set.of(frames)
  while not ways.is_empty() and not seen.has(goal) {
    ways = ways.flat_map(way => {
      way[way.size - 1].neighbors().filter(next => not seen.has(next)).map(next => way + [next])
    })

    for way in ways { seen.add(way[way.size - 1]) }
  }

  ways.filter(way => way.last() == goal).map(way => way[1..].map(order => order))
}

// Whether a piece can go on from `frames` to about 60 changes. It can if even the shortest way home
// is nearly long enough, or if it gets there by always going as far from home as it can.
fn has_room_for_60(take frames: List<Order>) -> Bool {
  way = atlas.way_home(frames) else return false
  if frames.size - 1 + way.size >= 54 { return true }
  while frames.size < 60 {
    to_home = atlas.Distances([home], frames[1..])
    doors = frames[frames.size - 1].neighbors().filter(next => not frames.has(next))
    onward = doors.filter_map(next => (next, try to_home.from(next)))
    (farthest, _) = onward.max_by(((_, distance)) => distance) else return false
    frames.push(farthest)
  }

  true
}

test "whatever is asked, he takes a shortest way if any leaves room for the piece" (seed: Int) {
  set_time_limit(120s)
  var rng = random.new(seed), conductor = Conductor(seed, 60)

  // It's near home that ways get used up.
  choices = atlas.huddle([home], [], each(70, 720), edit rng)
  turns = heckle(edit conductor, choices, 0.5, edit rng, until: 90)
  piece = finish(conductor)
  for turn in turns {
    order = turn.accepted else continue
    frames = turn.conductor.touch.settled()
    ways = shortest_ways(frames, order)
    expect piece.has(order)
    if piece.find(order) != frames.size - 1 + ways[0].size {
      expect not ways.any(way => has_room_for_60(frames + way))
    }
  }
}
