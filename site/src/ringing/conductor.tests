import ./helpers { compose, expect_true_piece, written }

test "a piece keeps the rules, and is about as long as was planned" {
  planned_length = each(60, 160)
  piece = compose(each(1..=10), planned_length)
  expect_true_piece(piece.map(order => order.digits()))

  // He goes home a little early if the only way on is into the passage.
  expect planned_length * 9 / 10 <= piece.size <= planned_length + 20
}

test "a long piece isn't cut short when the far side of the map has been used up" {
  set_time_limit(120s)
  expect compose(each(16957, 150), 360).size >= 360 * 9 / 10
}

test "a piece gets home even if more orders were planned than there are" {
  set_time_limit(120s)
  expect_true_piece(compose(1, each(0, 1000)).map(order => order.digits()))
}

test "a seed always gives the same piece, and another seed gives another" {
  expect written(compose(7, 60)) == written(compose(7, 60))
  expect written(compose(7, 60)) != written(compose(8, 60))
}

test "each dead end goes on from the newest frame, to one that has left the bench" {
  var conductor = Conductor(each(1..=10), 60), count = 0
  while not conductor.touch.is_home() {
    before = copy conductor.touch.settled()
    dead_ends = conductor.compose_scene().dead_ends
    count += dead_ends.size

    // He never meets the same villain twice in a scene.
    expect Set.of(dead_ends.map(dead_end => dead_end.villain)).size == dead_ends.size
    expect dead_ends.size <= 3
    for dead_end in dead_ends {
      expect before[before.size - 1].leads_to(dead_end.orders[0])
      expect dead_end.orders.last() == before[dead_end.villain]
      expect 0 < dead_end.villain < before.size - 5
    }
  }

  expect count >= 10
}

test "most pieces meet a villain in their first four scenes" {
  var early_count = 0
  for seed in 1..=20 {
    var conductor = Conductor(seed, 60), dead_ends = 0
    for _ in 0..4 { dead_ends += conductor.compose_scene().dead_ends.size }
    if dead_ends > 0 { early_count += 1 }
  }

  expect early_count >= 15
}

test "whatever the seed and length, what's settled is the take that the search kept" (seed: Int) {
  set_time_limit(120s)
  var conductor = Conductor(seed, each(60, 160, 360))
  while not conductor.touch.is_home() {
    first = conductor.touch.settled_count
    var rng = copy conductor.rng
    scene = search(conductor.touch.settled(), conductor.plan, edit rng)
    expect conductor.compose_scene() == scene
    expect conductor.touch.settled()[first..] == (scene.kept else [])
  }
}

test "a take that the touch refuses isn't reported as kept, and the bells still get home" {
  // His passage home is rung behind his back, so his plot now leads him to shut the last door.
  var conductor = Conductor(1, 60), refused_count = 0
  passage = compose(1, 60).reversed()[1..3]
  expect conductor.touch.advance(passage + (atlas.way_home([home] + passage) else []), passage.size)

  while not conductor.touch.is_home() {
    first = conductor.touch.settled_count
    match conductor.compose_scene().kept {
      some(kept) => expect conductor.touch.settled()[first..] == kept
      none => refused_count += 1
    }
  }

  expect refused_count > 0
  expect_true_piece(conductor.touch.settled().map(order => order.digits()))
}

test "with every door used, the search gives up, and makes no villain of a recent frame" {
  var rng = random.new(1)
  here = atlas.farthest
  scene = search([home] + here.neighbors() + [here], Conductor(1, 60).plan, edit rng)

  // The hasty takes run into frames that he has forgotten, and the careful one finds no door.
  expect scene.dead_ends.size == 3 and scene.dead_ends.all(dead_end => dead_end.villain < 9)
  expect scene.kept is none
}

// How soon he could get home, going by the way that he has planned to any request.
pub fn changes_by_his_plan(conductor: Conductor) -> Int {
  way_on(conductor.plan, conductor.touch.settled()).size
}
