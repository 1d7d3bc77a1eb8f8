import random
import ../address { read_record, read_timing, record, record_timing }
import ../ringing/atlas
import ../ringing/helpers { all_orders, expect_true_piece, named }
import ../ringing/order { Order, home }
import ./film { Shot }
import ./films { rows_of }
import ./request { Answer }
import ./tempo

// A film as the projector runs it, on a device that composes `lead` seconds ahead.
data Showing { film: Film, replay: Replay, lead: F64, time: F64 = 0.0 }

fn showing(recorded: Str, lead: F64 = 1.5, print: Int = 77, call: Str = "") -> Showing {
  Showing { film: Film(print, 60), replay: Replay(read_record(recorded), read_timing(call)), lead }
}

fn Showing.frame(self) -> Int { @film.frame_at(@time) }

fn Showing.tick(edit self) {
  @replay.run(edit @film, @frame(), @time + @lead)
  @time += 0.2
}

fn Showing.run_to(edit self, frame: Int) {
  while @time < tempo.frame_start(frame) + 0.2 and not @film.is_over(@time) { @tick() }
}

fn Showing.ask(edit self, order: Order) -> Answer {
  answer = @film.ask(order, @frame())
  if answer is :accepted(_) { @replay = Replay([]) }
  answer
}

// The takes, and each frame that was a request by the time that it came into the gate.
fn Showing.finish(edit self) -> (List<Shot>, List<Int>) {
  var cards = List<Int>()
  while not @film.is_over(@time) {
    before = @frame()
    @tick()
    if @frame() > before and @film.is_requested(@frame()) { cards.push(@frame()) }
  }

  expect_true_piece(rows_of(@film))
  (@film.shots, cards)
}

fn seen(
  recorded: Str,
  lead: F64 = 1.5,
  print: Int = 77,
  call: Str = "",
) -> (List<Shot>, List<Int>) {
  var friend = showing(recorded, lead, print, call)
  friend.finish()
}

test "a recorded request is made in the frame where it first was, and no sooner" {
  (recorded, frame) = each(("654321.10.16", 10), ("142536.11.16", 11), ("214356.58.60", 58))
  var friend = showing(recorded)
  friend.run_to(frame - 1)
  expect friend.film.requests.is_empty()
  friend.run_to(frame)
  expect record(friend.film.requests) == recorded
}

test "a request has its card even if it was made on a device that had composed further" {
  expect seen("412536.11.20") == (seen("").0, [12])
}

test "a request that's garbled, or that he'd refuse, is ignored and holds up no other" {
  set_time_limit(120s)
  bad = each(
    "654321",
    "65432.2.8",
    "135246.2.8.8",
    "135246.x.8",
    "135246.9.8",
    "135246.2.7",
    "135246.2.9999",
    "135246.2.99999999999999999999",
    "123456.2.8",
    "124356.2.8",
    "135246.18.24",
    "135246.99.99",
  )

  expect seen("{bad}-654321.10.16", each(1.5, 3.5)) == seen("654321.10.16")
}

test "a request that's too late is ignored" { expect seen("135246.54.60") == seen("") }

test "a request that a slow device has had to make early is open, and stays in the film" {
  var friend = showing("654321.12.16", lead: 3.5)
  friend.run_to(11)
  friend.tick()
  friend.tick()
  expect friend.ask(named("135246")) == :another_is_open(named("654321"))
  expect friend.finish() == seen("654321.12.16")
}

// Asks for something every so often until the film is over, or has run well past its length.
fn heckle(edit mine: Showing, edit rng: random.Rng) {
  near_home = atlas.huddle([home], [], 150, edit rng)
  while not mine.film.is_over(mine.time) and mine.frame() < 80 {
    for _ in 0..=rng.below(40) { mine.tick() }
    choices = if rng.chance(0.5) { near_home } else { copy mine.film.frames()[mine.frame()..] }
    _ = mine.ask(rng.choice(choices) else home)

    // He may change his headphones, too.
    if rng.chance(0.2) { mine.lead = 1.5 + 4.0 * rng.float() }
  }
}

test "whatever I ask, in a new film or a replay, my record shows a friend the same" (seed: Int) {
  set_time_limit(120s)
  var rng = random.new(seed), recorded = ""
  for _ in 0..2 {
    var mine = showing(recorded, 1.5 + 4.0 * rng.float(), print: seed)
    mine.run_to(rng.below(30))
    heckle(edit mine, edit rng)
    (shots, _) = mine.finish()

    recorded = record(mine.film.requests)
    frames = mine.film.requests.filter_map(request => mine.film.frames().find(request.order))
    expect frames.size == mine.film.requests.size
    expect seen(recorded, 1.5 + 4.0 * rng.float(), print: seed) == (shots, frames)
  }
}

test "a recorded call is made in the frame where it first was, and no sooner" {
  var friend = showing("", call: "10.16")
  friend.run_to(9)
  expect friend.film.call is none
  friend.run_to(10)
  expect friend.film.call.map(record_timing) == "10.16"
}

test "a call that's garbled, or too late, is ignored and holds up no request" {
  set_time_limit(120s)
  bad = each("10", "10.16.16", "x.16", "17.16", "2.7", "2.9999", "-1.16", "54.60")
  expect seen("135246.10.16", each(1.5, 3.5), call: bad) == seen("135246.10.16")
}

test "a recorded call lets the requests before it be rung, and refuses those after it" {
  (_, cards) = seen("654321.12.16-135246.24.28", each(1.5, 3.5), call: "10.16")
  expect cards == [22]
}

test "whenever I call, and whatever I've asked, my record shows a friend the same" (seed: Int) {
  set_time_limit(120s)
  var rng = random.new(seed), mine = showing("", 1.5 + 4.0 * rng.float(), print: seed)
  mine.run_to(rng.below(45))
  for _ in 0..rng.below(3) {
    choices = if rng.chance(0.5) { all_orders() } else { copy mine.film.frames()[mine.frame()..] }
    _ = mine.ask(rng.choice(choices) else home)
    for _ in 0..rng.below(30) { mine.tick() }
  }

  _ = mine.film.call_home(mine.frame())
  (shots, _) = mine.finish()
  frames = mine.film.requests.filter_map(request => mine.film.frames().find(request.order))
  expect frames.size == mine.film.requests.size

  call = mine.film.call.map(record_timing) else ""
  var friend = showing(record(mine.film.requests), 1.5 + 4.0 * rng.float(), print: seed, call)
  expect friend.finish() == (shots, frames) and friend.film.call == mine.film.call
}
