// How the conductor gets home after "That's all!".
import random
import ./atlas
import ./conductor { Conductor, changes_by_his_plan }
import ./helpers { composed_to, fewest_changes_home, finish, heckle, named }
import ./order { home }

test "called home, he keeps what's composed, and takes the shortest way through unused orders" {
  set_time_limit(120s)
  (seed, planned_length, last, digits, closing) = each(
    (77, 60, 0, "123456", 2),
    (77, 60, 16, "125463", 19),
    (77, 60, 36, "213465", 37),
    (1, 160, 108, "231645", 117),
    (1, 360, 108, "125634", 111),
  )

  var conductor = composed_to(last, seed, planned_length)
  before = copy conductor.touch.settled()
  conductor.head_home()
  piece = finish(conductor)
  expect piece[..=last] == before and piece[last].digits() == digits and piece.size - 1 == closing
}

test "called home, he still rings a request, but gives up a way to it that spared his plot" {
  var conductor = composed_to(36, 77, 60)
  order = named("231564")
  expect conductor.take_request(order)
  expect changes_by_his_plan(conductor) == 10

  conductor.head_home()
  piece = finish(conductor)
  expect piece.has(order) and piece.size - 1 == 36 + 5
}

// Trying every path can take any time at all, so these prints are fixed.
test "whenever he's called, no way home that keeps his promise is shorter than his" {
  set_time_limit(120s)
  seed = each(1..=40)
  var rng = random.new(seed), conductor = Conductor(seed, 60)
  choices = atlas.huddle([home], [], each(70, 720), edit rng)
  for turn in heckle(edit conductor, choices, 0.3, edit rng, until: 90) {
    expect_the_fewest_changes(turn.conductor)
  }
}

test "whenever he's called, an order that he has kept for the ending is on the shortest way home" {
  set_time_limit(120s)
  var conductor = composed_to(104, 228, 160)
  expect conductor.take_request(named("142536"))
  while not conductor.touch.is_home() {
    expect_the_fewest_changes(conductor)
    _ = conductor.compose_scene()
  }
}

fn expect_the_fewest_changes(take conductor: Conductor) {
  frames = copy conductor.touch.settled()
  owed = conductor.touch.promised.first_where(order => not frames.has(order))
  conductor.head_home()
  expect finish(conductor).size - frames.size == fewest_changes_home(frames, owed)
}

test "on his way home from a call, he still runs into villains" {
  var count = 0
  for seed in 1..=10 {
    var conductor = composed_to(48, seed, 60)
    conductor.head_home()
    count += conductor.compose_scene().dead_ends.size
  }

  expect count > 0
}
