import crc
import ../ringing/helpers { written }
import ../ringing/order { home }
import ./films { whole_film }

test "the piece is composed as it plays, and each frame is on the strip before it's due" {
  var film = Film(each(1..=5), 60), time = 0.0
  while not film.is_over(time) {
    film.compose_until(time)
    ringing = tempo.frame_at(time)
    expect film.frames().size <= ringing + 9
    if ringing < film.frames().size { expect ringing < film.spliced_count(time) }
    if ringing >= film.frames().size { expect film.closing_frame() is not none }
    time += 0.1
  }

  expect 100.0 < time < 160.0
}

test "the shots are all of the conductor's takes, in the order that he tried them" {
  seed = each(1..=5)
  film = whole_film(seed)
  var conductor = Conductor(seed, 60), tried = List<(List<Order>, Int?)>()
  while not conductor.touch.is_home() {
    scene = conductor.compose_scene()
    for dead_end in scene.dead_ends { tried.push((dead_end.orders, dead_end.villain)) }
    if scene.kept is some(kept) { tried.push((kept, none)) }
  }

  expect film.shots.map(shot => (shot.orders, shot.villain)) == tried
  expect film.burned_count(tempo.hour) == tried.count(((_, villain)) => villain is not none)
}

test "shots come one at a time, ahead of the sound, and a villain has already been heard" {
  set_time_limit(120s)
  film = whole_film(each(1..=5), each(60, 160, 360))
  for at, shot in film.shots {
    expect shot.number == at + 1
    expect shot.start() >= if at == 0 { 0.0 } else { film.shots[at - 1].end() }
    expect shot.end() <= frame_start(shot.first)
    if shot.villain is some(villain) {
      expect frame_start(villain + 1) <= shot.start()
      expect shot.end() - shot.verdict() > 0.8
    }
  }
}

test "a scene that kept no take ends with the reserve, which is marked as that" {
  orders: List<Order> = [home]
  kept = each(some(orders), none)
  shots = lay_out(1, 5, Scene { dead_ends: [], kept }, orders)
  expect shots.map(shot => shot.is_reserve) == [kept is none]
}

// The length is sought and not promised, so it's only asked of these prints.
test "a print lasts about as long as the playbill says, and isn't cut short" {
  set_time_limit(120s)
  (changes, minutes) = each((60, 2.0), (160, 5.0), (360, 12.0))
  film = whole_film(each(1..=10), changes)
  last_strike = film.last_strike() else panic("it never got home")
  expect (last_strike / 60.0).is_near(minutes, 0.25 * minutes)
}

test "any print gets home, and is over soon after its last bell" (seed: Int) {
  set_time_limit(120s)
  film = whole_film(seed, each(60, 160, 360))
  last_strike = film.last_strike() else panic("it never got home")
  expect not film.is_over(last_strike + 5.0) and film.is_over(last_strike + 6.0)
}

fn fingerprint(film: Film) -> u32 {
  takes = film.shots.map(shot => "{written(shot.orders)} at {shot.start_tick}")
  crc.crc32(0, takes.join(", "))
}

// People have kept these films' addresses, from before there were requests.
test "a print that nobody asks anything of is the film that it always was" {
  set_time_limit(120s)
  (print, changes, expected) = each(
    (1, 60, 893869115),
    (77, 60, 213897391),
    (896, 60, 4172511745),
    (1, 160, 3124962660),
    (5203, 160, 2033698389),
    (16957, 360, 660633293),
  )

  film = whole_film(print, changes)
  expect Int(fingerprint(film)) == expected
}
