// The projector holds the page's state: which film is on, and how far it has run.
import ./address
import ./catalog { Length, Print, any_print }
import ./ringing/order { Bell, Order }
import ./ringing/peril
import ./show/film { Film, Shot }
import ./show/replay { Replay }
import ./show/request { Reply }
import ./sound/score
import ./sound/speaker { Speaker }

// The film is composed and its notes are cued this long before they have to be sent. A hidden tab's
// timers may only fire once a second.
const lookahead = 1.5

pub type Phase = waiting | rolling | paused | over

pub var phase = Phase.waiting
pub var print: Print = address.read_print() else any_print()
pub var length = address.read_length() else :short
pub var next_length = address.read_length() else :short
pub var film = Film(@print, @length.changes)
pub var time = 0.0
pub var followed: Bell? = none
pub var volume_percent = 90

// The last thing that the conductor said to the viewer.
var reply: Reply? = none

// Whether the last thing that the viewer said to him was "That's all!".
pub var is_answering_call = false

var replay = address.read_replay()
var last_tick = Clock.monotonic()
var ready_until = 0.0

pub live is_showing = @phase is :rolling | :paused
pub live frame = @film.frame_at(@time)
pub live rung: List<Order> = @film.frames()[..@frame + 1]
pub live tension = peril.tension(@rung)
pub live is_cornered = peril.is_cornered(@rung)
pub live is_rescued = peril.is_rescued(@rung)

pub live answer: Text? = @reply?.words(@rung)

live spliced_count = @film.spliced_count(@time)
pub live spliced: List<Order> = @film.frames()[..@spliced_count]

// The request that's still to be rung, and the frames on the strip that were asked for.
pub live open_request: Order? = @film.open_request(@frame)

pub live requested: List<Int> =
  List.filled_by(@spliced_count, frame => frame).filter(frame => @film.is_requested(frame))

// The take that's on the conductor's bench, and the last one whose fate is known.
pub live shooting: Shot? = @film.shot_at(@time)
pub live judged: Shot? = @film.shots.last_where(shot => shot.verdict() <= @time)
pub live burned_count = @film.burned_count(@time)

// The old frame that's looming, if one is.
pub live villain: Int? = if @judged is some(shot) and @time < @film.villain_exit(shot) {
  shot.villain
} else {
  none
}

pub fn choose(choice: Length) { @next_length = choice }

// Stops the film that's on, and threads a different one.
pub fn change_film() {
  pause()
  @print = any_print()
  thread(Replay([]))
}

// What it would take to see this film again, as far as it has gone.
fn so_far() -> Replay { Replay(@film.requests, @film.call) }

fn thread(recorded: Replay) {
  @length = @next_length
  @film = Film(@print, @length.changes)
  @replay = recorded
  @time = 0.0
  @ready_until = 0.0
  @phase = :waiting
  @reply = none
  @is_answering_call = false
  address.write(@print, @length, recorded)
}

// Starts the film that's waiting. At another length it's another film, so what the address records
// isn't for it.
pub fn roll() {
  thread(if @next_length == @length { copy @replay } else { Replay([]) })
  start_motor()
}

// Starts the film that has just ended, with its requests and its call.
pub fn watch_again() {
  @next_length = @length
  thread(so_far())
  start_motor()
}

// If slower headphones were put on during the pause, the next note needs longer to reach them.
pub fn resume() {
  @time = (@ready_until - Speaker.latency()).clamp(0.0, @time)
  start_motor()
}

fn start_motor() {
  Speaker.wake()
  update_mix()
  @last_tick = Clock.monotonic()
  @phase = :rolling
}

pub fn pause() {
  if @phase != :rolling { return }
  catch_up()
  @ready_until = Speaker.cancel(@time) else @ready_until
  @phase = :paused
}

// Passes the viewer's request to the conductor, and returns whether he accepted it.
pub fn ask(typed: Str) -> Bool {
  @is_answering_call = false
  order = Order.parse(typed) else {
    @reply = :not_an_order
    return false
  }

  verdict = @film.ask(order, @frame)
  @reply = :to_request(order, verdict)
  if verdict is :accepted(_) { take_over() }
  verdict.is_accepted()
}

// Passes the viewer's "That's all!" to the conductor.
pub fn call_home() {
  @is_answering_call = true
  verdict = @film.call_home(@frame) else return
  @reply = :to_call(verdict)
  if verdict is :homeward(_) { take_over() }
}

// A call that's replayed has its answer too, or the button would seem to do nothing.
fn compose_until(horizon: F64) {
  was_called = @film.call is not none
  @replay.run(edit @film, @frame, horizon)
  if not was_called and @film.answer_to_call() is some(verdict) { @reply = :to_call(verdict) }
}

// The viewer has made the film their own, so whatever was recorded and is still to come is dropped.
fn take_over() {
  @replay = Replay([])
  address.write(@print, @length, so_far())
}

pub fn set_volume(percent: Int) {
  @volume_percent = percent
  update_mix()
}

pub fn toggle_following(bell: Bell) {
  @followed = if @followed == bell { none } else { bell }
  update_mix()
}

fn update_mix() { Speaker.set_mix(F64(@volume_percent) / 100.0, @followed) }

// If the device has been asleep, the film goes on from where it was ready to. So it only skips the
// notes that had been cued.
fn catch_up() {
  now = Clock.monotonic()
  @time = min(@time + (now - @last_tick).float_seconds(), @ready_until)
  @last_tick = now
}

// This runs on a timer, since a hidden tab gets no animation frames and the bells have to go on.
task work_ahead {
  run while @phase == :rolling

  while not @film.is_over(@time) {
    catch_up()
    horizon = max(@time + Speaker.latency() + lookahead, @ready_until)
    if @replay.is_due(@film, @frame, horizon) { compose_until(horizon) }
    Speaker.cue(score.notes_between(@film, @ready_until, horizon), @time)
    @ready_until = horizon
    await sleep(100ms)
  }

  @phase = :over
}

task animate {
  run while @phase == :rolling

  loop {
    _ = await Window.next_frame()
    catch_up()
  }
}
