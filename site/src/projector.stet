// The projector holds the page's state: which film is on, and how far it has run.
import router
import ./ringing/order { Bell, Order }
import ./ringing/peril
import ./show/film { Film, Shot }
import ./sound/score
import ./sound/speaker { Speaker }

// The film is composed and its notes are cued this far ahead. A hidden tab's timers may only fire
// once a second.
const lookahead = 1.5

// Each print number is the seed of a different piece.
type Print = Int where 1 <= it <= 999_999

pub type Phase = waiting | rolling | paused | over

pub var phase = Phase.waiting
pub var print: Print = print_in_address() else any_print()
pub var planned_length = 60
pub var film = Film(@print, @planned_length)
pub var time = 0.0
pub var followed: Bell? = none
pub var volume_percent = 90

var last_tick = Clock.monotonic()
var ready_until = 0.0

pub live frame = @film.frame_at(@time)
pub live rung: List<Order> = @film.frames()[..@frame + 1]
pub live tension = peril.tension(@rung)
pub live is_cornered = peril.is_cornered(@rung)
pub live is_rescued = peril.is_rescued(@rung)

live spliced_count = @film.spliced_count(@time)
pub live spliced: List<Order> = @film.frames()[..@spliced_count]

// The take that's on the conductor's bench, and the last one whose fate is known.
pub live shooting: Shot? = @film.shots.last_where(shot => shot.start <= @time < shot.end)
pub live judged: Shot? = @film.shots.last_where(shot => shot.verdict() <= @time)
pub live burned_count = @film.burned_count(@time)

// The old frame that's looming, if one is.
pub live villain: Int? = if @judged is some(shot) and @time < @film.villain_exit(shot) {
  shot.villain
} else {
  none
}

fn print_in_address() -> Print? { Print.of(try router.query("print")?.to_int()) }

fn any_print() -> Print { 1 + Random.below(999_999) }

// Starts the film, or goes on with it.
pub fn roll() {
  Speaker.wake()
  update_mix()
  @last_tick = Clock.monotonic()
  @phase = :rolling
}

pub fn pause() {
  if @phase != :rolling { return }
  catch_up()
  Speaker.cancel(@time)
  @ready_until = @time
  @phase = :paused
}

pub fn set_volume(percent: Int) {
  @volume_percent = percent
  update_mix()
}

pub fn toggle_following(bell: Bell) {
  @followed = if @followed == bell { none } else { bell }
  update_mix()
}

fn update_mix() { Speaker.set_mix(F64(@volume_percent) / 100.0, @followed) }

// If the device has been asleep, the film goes on from where it was ready to, and skips nothing.
fn catch_up() {
  now = Clock.monotonic()
  @time = min(@time + (now - @last_tick).float_seconds(), @ready_until)
  @last_tick = now
}

// This runs on a timer, since a hidden tab gets no animation frames and the bells have to go on.
task work_ahead {
  run while @phase == :rolling

  while not @film.is_over(@time) {
    catch_up()
    horizon = @time + lookahead
    if @film.is_scene_due(horizon) { @film.compose_until(horizon) }
    Speaker.cue(score.notes_between(@film, @ready_until, horizon), @time)
    @ready_until = horizon
    await sleep(100ms)
  }

  @phase = :over
}

task animate {
  run while @phase == :rolling

  loop {
    _ = await Window.next_frame()
    catch_up()
  }
}
