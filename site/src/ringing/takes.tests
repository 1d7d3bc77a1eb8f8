import ./helpers { walk, written }

// Shoots a take from 123456 213456 213465.
fn shoot_through(doors: [Door]) -> Take {
  settled = [home] + walk([0, 4])
  shoot(settled, frames => doors[frames.size - settled.size]) else panic("there was always a door")
}

test "a take of four new orders has no villain" {
  shot = shoot_through([1, 2, 3, 4])
  expect written(shot.orders) == "231465 234165 234615 234651"
  expect shot.villain is none
}

test "a take stops at an old order, and names the frame that had it" {
  shot = shoot_through([2, 10])
  expect written(shot.orders) == "214365 213456"
  expect shot.villain == 1
}

test "a take stops at home, which is no villain" {
  shot = shoot_through([0, 4])
  expect written(shot.orders) == "123465 123456"
  expect shot.villain is none
}

test "a take is given up when there's no door to go through" {
  expect shoot([home], frames => if frames.size < 3 { Door.of(frames.size) } else { none }) is none
}
