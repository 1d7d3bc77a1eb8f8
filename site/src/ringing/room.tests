import ./helpers { all_but, every_way_home, named, small_map, written }
import ./order { home }

fn stretch_through(unused: [Order], start: Order, changes: Size) -> Stretch {
  Stretch { start, end: home, blocked: all_but(unused), changes }
}

test "with few orders left, a stretch only fits if some way is that long" {
  set_time_limit(120s)
  var found_count = 0, possible_count = 0
  for seed in 1..=80 {
    var unused = small_map(seed, 15)
    start = unused.remove(0)
    longest = every_way_home(start, unused).map(way => way.size).max() else 0
    expect not stretch_through(unused, start, longest + 1).fits()
    if longest > 0 { possible_count += 1 }
    if stretch_through(unused, start, longest * 3 / 4).fits() { found_count += 1 }
  }

  // He may miss the very longest way, but seldom by much.
  expect possible_count > 50 and found_count >= possible_count * 9 / 10
}

test "home is only a safe door once the stretch is long enough" {
  (start, changes) = (named("213456"), each(0, 1, 2, 300))
  safe = Stretch { start, end: home, blocked: [start], changes }.safe_doors()
  expect safe.size == (if changes <= 1 { 12 } else { 11 }) and safe.has(home) == (changes <= 1)
}

test "no way to the last door to home leaves room after it" {
  last_door = named("213456")
  frames = [home] + home.neighbors().filter(door => door != last_door) + [atlas.farthest]
  rest = Stretch { start: last_door, end: home, blocked: frames[1..] + [last_door], changes: 100 }
  expect shortest_way(atlas.farthest, last_door, frames, rest) is none

  way = shortest_way(atlas.farthest, last_door, frames, Stretch { ..rest, changes: 0 }) else []
  expect written(way).ends_with("213456")
}
