import ../ringing/helpers { named }
import ./films { film_at, finished, rows_of, whole_film }
import ./tempo

test "an order goes by its name, if it has one" {
  expect ["135246", "531246", "142536", "654321", "214536"].map(digits => name_of(named(digits)))
    == ["Queens", "Kings", "Tittums", "Back Rounds", "214536"]
}

test "a request is open until its frame is in the gate, and no other is taken meanwhile" {
  var film = film_at(10)
  (back_rounds, queens) = (named("654321"), named("135246"))
  expect film.ask(back_rounds, 10) == :accepted(:on_his_way)
  expect film.requests
    == [Request { order: back_rounds, timing: Timing { asked_at: 10, last: 16 } }]

  film.compose_until(tempo.frame_start(22))
  expect film.ask(named("123456"), 18) == :plain_scale
  expect film.ask(back_rounds, each(18, 21)) == :accepted_again(:on_his_way)
    and film.requests.size == 1
  for order in [queens, film.frames()[3]] {
    expect film.ask(order, each(18, 21)) == :another_is_open(back_rounds)
  }

  expect film.ask(back_rounds, 22) == :already_rung(22)
  expect film.ask(queens, 22) == :accepted(:on_his_way)
  expect rows_of(finished(film)).has("135246")
}

// A device whose sound lags may replay a request before the one ahead of it has reached the gate.
test "if two requests are open, either can be asked for again, and the earlier comes first" {
  var film = film_at(10)
  (tittums, queens) = (named("142536"), named("135246"))
  expect film.ask(tittums, 10).is_accepted() and film.ask(queens, 13).is_accepted()

  expect film.ask(tittums, 11) == :accepted_again(:already_composed(13))
  expect film.ask(queens, 11) == :accepted_again(:on_his_way)
  expect film.ask(named("531246"), 11) == :another_is_open(tittums) and film.requests.size == 2
}

test "a request that's already composed leaves the frames and takes as they were" {
  var film = film_at(10)
  tittums = named("142536")
  expect film.ask(tittums, 10) == :accepted(:already_composed(13))
  expect film.ask(tittums, 12) == :accepted_again(:already_composed(13))
  film = finished(film)
  expect film.ask(tittums, each(13, 38)) == :already_rung(13)
  expect film.shots == whole_film(77).shots and film.burned_count(tempo.hour) == 18
}

test "once home is composed it's too late, unless the order is on the way there" {
  var film = film_at(54)
  expect film.ask(named("135246"), 54) == :too_late and film.requests.is_empty()
  expect film.ask(named("214356"), 54) == :accepted(:already_composed(59))
}

test "a request that's walled off leaves the film as if nobody had asked" {
  var film = film_at(46, print: 1, changes: 160)
  expect film.ask(named("512643"), 46) == :walled_off and film.requests.is_empty()
  expect finished(film).shots == whole_film(1, 160).shots
}

test "a request whose shortest way would use up the way home is rung all the same" {
  (ringing, last, digits, answer, soonest) = each(
    (50, 56, "531246", Acceptance.on_his_way, 63),
    (42, 48, "214536", Acceptance.for_the_ending, 51),
  )

  var film = film_at(ringing)
  expect film.frames().size == last + 1 and film.ask(named(digits), ringing) == :accepted(answer)
  expect (rows_of(finished(film)).find(digits) else 0) >= soonest
}

test "a request whose shortest way leaves room is rung by it, and the film keeps its length" {
  set_time_limit(120s)
  (print, ringing, frame) = each((462, 230, 240), (125, 30, 43), (829852, 110, 117), (8, 74, 81))
  var film = film_at(ringing, print, changes: 360)
  expect film.ask(named("654321"), ringing) == :accepted(:on_his_way)
  rows = rows_of(finished(film))
  expect rows.find("654321") == frame and rows.size - 1 >= 324
}

test "a request that would end the film if he went straight for it is rung later" {
  set_time_limit(120s)
  (print, changes, ringing, digits, least) = each(
    (213, 160, 42, "132456", 144),
    (891, 160, 94, "213465", 144),
    (228, 160, 98, "142536", 144),
    (936, 360, 102, "214365", 324),
  )

  var film = film_at(ringing, print, changes)
  expect film.ask(named(digits), ringing).is_accepted()
  rows = rows_of(finished(film))
  expect rows.has(digits) and rows.size - 1 >= least
}

test "he says that he's keeping a request for the ending just when he doesn't set out for it" {
  set_time_limit(120s)
  (print, ringing, digits, answer, is_late) = each(
    (213, 42, "132456", Acceptance.on_his_way, false),
    (228, 98, "142536", Acceptance.for_the_ending, true),
  )

  var film = film_at(ringing, print, changes: 160)
  expect film.ask(named(digits), ringing) == :accepted(answer)
  expect film.ask(named(digits), ringing) == :accepted_again(answer)
  rows = rows_of(finished(film))
  expect rows[rows.size - 4..].has(digits) == is_late
}

test "a call brings forward a request that he was keeping for the ending" {
  set_time_limit(120s)
  var film = film_at(102, print: 936, changes: 360)
  expect film.ask(named("214365"), 102) == :accepted(:for_the_ending)
    and film.call_home(102) == :homeward(named("214365"))
  rows = rows_of(finished(film))
  expect rows.find("214365") == 115 and rows.size - 1 == 116
}

test "a call keeps the frames and takes that are composed, and the rest are shot as ever" {
  var film = film_at(10), untouched = film_at(10)
  expect film.call_home(10) == :homeward(none) and film.call == Timing { asked_at: 10, last: 16 }
  film = finished(film)
  expect film.frames()[..=16] == untouched.frames() and film.closing_frame() == 19
  expect film.shots[..untouched.shots.size] == untouched.shots
  expect film.shots.last()?.orders == film.frames()[17..]
    and not film.shots.any(shot => shot.is_reserve)
}

test "a second call changes nothing, even once home is composed" {
  var film = film_at(10)
  _ = film.call_home(10)
  ringing = each(10, 14, 19)
  film.compose_until(tempo.frame_start(ringing))
  expect film.call_home(ringing) is none and film.call?.asked_at == 10
  expect rows_of(finished(film)).size - 1 == 19
}

test "once home is composed, a call only names its frame" {
  var film = film_at(54)
  expect film.call_home(54) == :home_is_composed(60) and film.call is none
  expect film.ask(named("214356"), 54) == :accepted(:already_composed(59))
}

test "after a call, that's his reason for refusing any order at all" {
  var film = film_at(10)
  if each(false, true) {
    expect film.ask(named("654321"), 10) == :accepted(:on_his_way)
  }

  _ = film.call_home(10)

  // These are unused, composed, rung and home.
  for digits in ["135246", "142536", "124356", "123456"] {
    expect film.ask(named(digits), 11) == :called_home
  }
}

test "a request that's open at the call is still rung" {
  (digits, frame, closing) = each(("654321", 22, 28), ("142536", 13, 19))
  var film = film_at(10)
  expect film.ask(named(digits), 10).is_accepted()
    and film.call_home(10) == :homeward(named(digits))
  rows = rows_of(finished(film))
  expect rows.find(digits) == frame and rows.size - 1 == closing
}
