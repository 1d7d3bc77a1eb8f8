import ./helpers { compose, expect_true_piece, written }

test "a piece keeps the rules, and is about as long as was planned" {
  planned_length = each(60, 160)
  piece = compose(each(1..=10), planned_length)
  expect_true_piece(piece.map(order => order.digits()))

  // He goes home a little early if the only way on is into the passage.
  expect planned_length * 9 / 10 <= piece.size <= planned_length + 20
}

test "a piece gets home even if more orders were planned than there are" {
  set_time_limit(120s)
  expect_true_piece(compose(1, each(0, 1000)).map(order => order.digits()))
}

test "a seed always gives the same piece, and another seed gives another" {
  expect written(compose(7, 60)) == written(compose(7, 60))
  expect written(compose(7, 60)) != written(compose(8, 60))
}

test "each dead end goes on from the film, to a frame that has left the bench" {
  var conductor = Conductor(each(1..=10), 60), count = 0
  while not conductor.touch.is_home() {
    before = copy conductor.touch.settled()
    dead_ends = conductor.compose_scene()
    count += dead_ends.size

    // He never meets the same villain twice in a scene.
    expect Set.of(dead_ends.map(dead_end => dead_end.villain)).size == dead_ends.size
    expect dead_ends.size <= 3
    for dead_end in dead_ends {
      expect before[before.size - 1].leads_to(dead_end.orders[0])
      expect dead_end.orders.last() == before[dead_end.villain]
      expect 0 < dead_end.villain < before.size - 5
    }
  }

  expect count >= 10
}

test "most pieces meet a villain in their first four scenes" {
  var early_count = 0
  for seed in 1..=20 {
    var conductor = Conductor(seed, 60), dead_ends = 0
    for _ in 0..4 { dead_ends += conductor.compose_scene().size }
    if dead_ends > 0 { early_count += 1 }
  }

  expect early_count >= 15
}

test "whatever the seed, what's settled is the take that the search kept" (seed: Int) {
  set_time_limit(120s)
  var conductor = Conductor(seed, 60)
  while not conductor.touch.is_home() {
    first = conductor.touch.settled_count
    var rng = copy conductor.rng
    (_, kept) = search(conductor.touch.settled(), conductor.plot, edit rng)
    _ = conductor.compose_scene()
    expect conductor.touch.settled()[first..] == kept
  }
}
