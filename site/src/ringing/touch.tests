import ./helpers { expect_true_piece, walk, written }
import ./order { Door }

test "a true future is accepted, and is settled a few orders at a time" {
  var touch = Touch()
  expect touch.advance(walk([0, 4, 0, 4]), 2)
  expect written(touch.settled()) == "123456 213456 213465"
  expect not touch.is_home()

  expect not touch.advance([], 9)
  expect written(touch.settled()) == "123456 213456 213465 123465 123456"
  expect touch.is_home()
}

test "a future that repeats, leaps or never gets home is refused, and the bells ring on" {
  repeats = walk([4, 2, 2, 4])
  comes_home_twice = walk([4, 4, 2, 2])
  leaps = walk([1, 2]) + [home]
  stays_away = walk([4, 2])

  var touch = Touch()
  expect not touch.advance(each(repeats, comes_home_twice, leaps, stays_away), 1)
  expect written(touch.settled()) == "123456 213456"
}

test "the bells get home whatever is proposed" (proposals: List<List<Door>>) {
  var touch = Touch()
  for doors in proposals { _ = touch.advance(walk(doors) + [home], 1) }
  while not touch.is_home() { _ = touch.advance([], 1) }
  expect_true_piece(touch.settled().map(order => order.digits()))
}

test "a promise needs a true way through its order" {
  way = walk([0, 4, 0, 4])
  var touch = Touch()
  expect not touch.promise(way[1], each(walk([4, 4]), way[..2]))
  expect touch == Touch()
}

test "a promised order is rung before home, whatever is proposed" (proposals: List<List<Door>>) {
  way = walk([0, 4, 0, 4])
  var touch = Touch()
  expect touch.promise(way[1], way)
  for doors in proposals { _ = touch.advance(walk(doors) + [home], 1) }
  while not touch.is_home() { _ = touch.advance([home], 1) }
  expect touch.settled().has(way[1])
}
