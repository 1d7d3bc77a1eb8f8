import ./helpers { compose, expect_true_piece, named, written }
import ./peril

test "a piece keeps the rules, and is about as long as was planned" {
  planned_length = each(60, 160)
  piece = compose(each(1..=10), planned_length)
  expect_true_piece(piece.map(order => order.digits()))

  // He goes home a little early if the only way on is into the passage.
  expect planned_length * 9 / 10 <= piece.size <= planned_length + 20
}

test "a long piece isn't cut short when the far side of the map has been used up" {
  set_time_limit(120s)
  expect compose(each(16957, 150), 360).size >= 360 * 9 / 10
}

test "a piece gets home even if more orders were planned than there are" {
  set_time_limit(120s)
  expect_true_piece(compose(1, each(0, 1000)).map(order => order.digits()))
}

test "a seed always gives the same piece, and another seed gives another" {
  expect written(compose(7, 60)) == written(compose(7, 60))
  expect written(compose(7, 60)) != written(compose(8, 60))
}

test "each dead end goes on from the newest frame, to one that has left the bench" {
  var conductor = Conductor(each(1..=10), 60), count = 0
  while not conductor.touch.is_home() {
    before = copy conductor.touch.settled()
    dead_ends = conductor.compose_scene().dead_ends
    count += dead_ends.size

    // He never meets the same villain twice in a scene.
    expect Set.of(dead_ends.map(dead_end => dead_end.villain)).size == dead_ends.size
    expect dead_ends.size <= 3
    for dead_end in dead_ends {
      expect before[before.size - 1].leads_to(dead_end.orders[0])
      expect dead_end.orders.last() == before[dead_end.villain]
      expect 0 < dead_end.villain < before.size - 5
    }
  }

  expect count >= 10
}

test "most pieces meet a villain in their first four scenes" {
  var early_count = 0
  for seed in 1..=20 {
    var conductor = Conductor(seed, 60), dead_ends = 0
    for _ in 0..4 { dead_ends += conductor.compose_scene().dead_ends.size }
    if dead_ends > 0 { early_count += 1 }
  }

  expect early_count >= 15
}

test "whatever the seed and length, what's settled is the take that the search kept" (seed: Int) {
  set_time_limit(120s)
  var conductor = Conductor(seed, each(60, 160, 360))
  while not conductor.touch.is_home() {
    first = conductor.touch.settled_count
    var rng = copy conductor.rng
    scene = search(conductor.touch.settled(), conductor.plan, edit rng)
    expect conductor.compose_scene() == scene
    expect conductor.touch.settled()[first..] == (scene.kept else [])
  }
}

test "a take that the touch refuses isn't reported as kept, and the bells still get home" {
  // His passage home is rung behind his back, so his plot now leads him to shut the last door.
  var conductor = Conductor(1, 60), refused_count = 0
  passage = compose(1, 60).reversed()[1..3]
  expect conductor.touch.advance(passage + (atlas.way_home([home] + passage) else []), passage.size)

  while not conductor.touch.is_home() {
    first = conductor.touch.settled_count
    match conductor.compose_scene().kept {
      some(kept) => expect conductor.touch.settled()[first..] == kept
      none => refused_count += 1
    }
  }

  expect refused_count > 0
  expect_true_piece(conductor.touch.settled().map(order => order.digits()))
}

test "with every door used, the search gives up, and makes no villain of a recent frame" {
  var rng = random.new(1)
  here = atlas.farthest
  scene = search([home] + here.neighbors() + [here], Conductor(1, 60).plan, edit rng)

  // The hasty takes run into frames that he has forgotten, and the careful one finds no door.
  expect scene.dead_ends.size == 3 and scene.dead_ends.all(dead_end => dead_end.villain < 9)
  expect scene.kept is none
}

fn composed_to(frame: Int, seed: Int, planned_length: Int) -> Conductor {
  var conductor = Conductor(seed, planned_length)
  while conductor.touch.settled_count <= frame { _ = conductor.compose_scene() }
  conductor
}

// Composes the rest of the piece, which mustn't need the reserve.
fn finish(take conductor: Conductor) -> List<Order> {
  while not conductor.touch.is_home() { expect conductor.compose_scene().kept is not none }
  expect_true_piece(conductor.touch.settled().map(order => order.digits()))
  conductor.touch.settled()
}

test "he makes straight for a request, and carries on to the planned length and a gasp" {
  (last, digits, frame) = each((16, "654321", 22), (16, "135246", 20), (8, "142536", 11))
  var conductor = composed_to(last, 77, 60)
  expect conductor.take_request(named(digits))

  piece = finish(conductor)
  expect piece[..=last] == compose(77, 60)[..=last] and piece[frame].digits() == digits
  expect 54 <= piece.size <= 80 and peril.is_cornered(piece[..piece.size - 1])
}

test "he goes round if the shortest way would use up the way home" {
  (last, digits, too_soon) = each((56, "531246", 62), (48, "214536", 50))
  var conductor = composed_to(last, 77, 60)
  expect conductor.take_request(named(digits))
  expect (finish(conductor).find(named(digits)) else 0) > too_soon
}

test "he goes round by no more than it takes to leave room" {
  var conductor = composed_to(48, 213, 160)
  order = named("132456")
  expect shortest_ways(conductor.touch.settled(), order)[0].size == 3
  expect conductor.take_request(order) and finish(conductor).find(order) == 48 + 4
}

test "an order on the last way home is kept for the ending, which still has its gasp" {
  set_time_limit(120s)
  (seed, planned_length, last, digits) = each((936, 360, 108, "214365"), (228, 160, 104, "142536"))
  var conductor = composed_to(last, seed, planned_length)
  expect conductor.take_request(named(digits))

  piece = finish(conductor)
  expect piece.size > planned_length * 9 / 10 and piece[piece.size - 3..].has(named(digits))
  expect List.filled_by(piece.size, at => peril.is_cornered(piece[..=at])).has(true)
}

test "whenever he's called, an order that he has kept for the ending is on the shortest way home" {
  set_time_limit(120s)
  var conductor = composed_to(104, 228, 160)
  expect conductor.take_request(named("142536"))
  while not conductor.touch.is_home() {
    expect_the_fewest_changes(conductor)
    _ = conductor.compose_scene()
  }
}

test "if no way could leave room for the planned length, he still rings the order by a shortest one" {
  set_time_limit(120s)
  var conductor = composed_to(16, 77, 1000)
  order = named("531246")
  soonest = 16 + shortest_ways(conductor.touch.settled(), order)[0].size
  expect conductor.take_request(order)
  while conductor.touch.settled_count <= soonest { _ = conductor.compose_scene() }
  expect conductor.touch.settled()[soonest] == order
}

test "an order that can only be rung at once, and only leads home, is accepted all the same" {
  var conductor = Conductor(783756, 60)
  for (last, digits) in [(12, "213645"), (20, "213465"), (36, "124653"), (40, "214365")] {
    while conductor.touch.settled_count <= last { _ = conductor.compose_scene() }
    expect conductor.take_request(named(digits))
  }

  piece = finish(conductor)
  expect written(piece[41..]) == "214365 123456"
  expect piece[41].neighbors().all(next => piece[..=40].has(next))
}

test "a request that's walled off leaves the piece as it was" {
  var conductor = composed_to(52, 1, 160)
  expect not conductor.take_request(named("512643"))
  expect finish(conductor) == compose(1, 160)
}

test "a request that spoils his passage or his lane doesn't cut the piece short" {
  set_time_limit(120s)
  seed = each(1..=3)
  var conductor = composed_to(each(4, 40), seed, 160)

  // Left alone, he'd end with these.
  order = compose(seed, 160).reversed()[each(1..=4)]
  expect conductor.take_request(order)

  piece = finish(conductor)
  expect 144 <= piece.size <= 180 and piece.has(order)
  expect List.filled_by(piece.size, at => peril.is_cornered(piece[..=at])).has(true)
}

// The length is sought and not promised, so these prints are fixed.
test "whatever is asked, and however often, the piece keeps about its planned length" {
  set_time_limit(120s)
  (planned_length, seed) = (each(60, 160, 360), each(1..=12))
  var rng = random.new(seed), conductor = Conductor(seed, planned_length)

  // Ways get used up near home, and at the far end of his lane.
  choices = atlas.huddle([home, atlas.farthest], [], each(20, 80), edit rng)
  while not conductor.touch.is_home() {
    frames = copy conductor.touch.settled()
    if rng.chance(0.3)
        and conductor.touch.promised.all(order => frames.has(order))
        and rng.choice((choices + home.neighbors()).filter(order => not frames.has(order)))
          is some(order) {
      _ = conductor.take_request(order)
    }

    expect conductor.compose_scene().kept is not none
  }

  expect finish(conductor).size - 1 >= planned_length * 9 / 10
}

test "on his way to a request among old frames, he still runs into villains" {
  var count = 0
  for seed in 1..=10 {
    var conductor = composed_to(40, seed, 60)
    order = compose(seed, 60)[50]
    expect conductor.take_request(order)
    count += conductor.compose_scene().dead_ends.count(dead_end => not dead_end.orders.has(order))
  }

  expect count > 0
}

// Every shortest way from the end of `frames` to `goal`, through unused orders.
fn shortest_ways(frames: [Order], goal: Order) -> List<List<Order>> {
  var ways: List<List<Order>> = [[frames[frames.size - 1]]], seen = Set.of(frames)
  while not ways.is_empty() and not seen.has(goal) {
    ways = ways.flat_map(way => {
      way[way.size - 1].neighbors().filter(next => not seen.has(next)).map(next => way + [next])
    })

    for way in ways { seen.add(way[way.size - 1]) }
  }

  ways.filter(way => way.last() == goal).map(way => way[1..].map(order => order))
}

// Whether a piece can go on from `frames` to about 60 changes. It can if even the shortest way home
// is nearly long enough, or if it gets there by always going as far from home as it can.
fn has_room_for_60(take frames: List<Order>) -> Bool {
  way = atlas.way_home(frames) else return false
  if frames.size - 1 + way.size >= 54 { return true }
  while frames.size < 60 {
    to_home = atlas.Distances([home], frames[1..])
    doors = frames[frames.size - 1].neighbors().filter(next => not frames.has(next))
    onward = doors.filter_map(next => (next, try to_home.from(next)))
    (farthest, _) = onward.max_by(((_, distance)) => distance) else return false
    frames.push(farthest)
  }

  true
}

test "whatever is asked, he takes a shortest way if any leaves room for the piece" (seed: Int) {
  set_time_limit(120s)
  var rng = random.new(seed), conductor = Conductor(seed, 60)

  // It's near home that ways get used up.
  choices = atlas.huddle([home], [], each(70, 720), edit rng)
  while conductor.touch.settled_count < 90 and not conductor.touch.is_home() {
    frames = copy conductor.touch.settled()
    order = rng.choice(choices.filter(order => not frames.has(order))) else break
    if rng.chance(0.5) or not conductor.take_request(order) {
      expect conductor.compose_scene().kept is not none
      continue
    }

    while not conductor.touch.settled().has(order) {
      expect conductor.compose_scene().kept is not none
    }

    ways = shortest_ways(frames, order)
    if conductor.touch.settled().find(order) != frames.size - 1 + ways[0].size {
      expect not ways.any(way => has_room_for_60(frames + way))
    }
  }

  _ = finish(conductor)
}

test "called home, he keeps what's composed, and takes the shortest way through unused orders" {
  set_time_limit(120s)
  (seed, planned_length, last, digits, closing) = each(
    (77, 60, 0, "123456", 2),
    (77, 60, 16, "125463", 19),
    (77, 60, 36, "213465", 37),
    (1, 160, 108, "231645", 117),
    (1, 360, 108, "125634", 111),
  )

  var conductor = composed_to(last, seed, planned_length)
  before = copy conductor.touch.settled()
  conductor.head_home()
  piece = finish(conductor)
  expect piece[..=last] == before and piece[last].digits() == digits and piece.size - 1 == closing
}

test "called home, he still rings a request, but gives up a way to it that spared his plot" {
  var conductor = composed_to(36, 77, 60)
  order = named("231564")
  expect conductor.take_request(order)
  expect way_on(conductor.plan, conductor.touch.settled()).size == 10

  conductor.head_home()
  piece = finish(conductor)
  expect piece.has(order) and piece.size - 1 == 36 + 5
}

// Trying every path can take any time at all, so these prints are fixed.
test "whenever he's called, no way home that keeps his promise is shorter than his" {
  set_time_limit(120s)
  seed = each(1..=40)
  var rng = random.new(seed), conductor = Conductor(seed, 60)
  choices = atlas.huddle([home], [], each(70, 720), edit rng)
  while conductor.touch.settled_count < 90 and not conductor.touch.is_home() {
    frames = copy conductor.touch.settled()
    if rng.chance(0.3) and conductor.touch.promised.all(order => frames.has(order)) {
      _ = conductor.take_request(
        rng.choice(choices.filter(order => not frames.has(order))) else break
      )
    }

    if rng.chance(0.3) { expect_the_fewest_changes(conductor) }
    _ = conductor.compose_scene()
  }
}

fn expect_the_fewest_changes(take conductor: Conductor) {
  frames = copy conductor.touch.settled()
  owed = conductor.touch.promised.first_where(order => not frames.has(order))
  conductor.head_home()
  expect finish(conductor).size - frames.size == helpers.fewest_changes_home(frames, owed)
}

test "on his way home from a call, he still runs into villains" {
  var count = 0
  for seed in 1..=10 {
    var conductor = composed_to(48, seed, 60)
    conductor.head_home()
    count += conductor.compose_scene().dead_ends.size
  }

  expect count > 0
}
