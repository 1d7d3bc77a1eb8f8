import test_tabs { wait }
import ./audience { Silence, start_film, whole_film }
import ./ringing/helpers { expect_true_piece }
import ./sound/score { Note }

with test_tabs, Speaker = Silence {}

// The tower bells that were cued, starting from one of the speaker's calls.
fn strikes_cued(first_call: Int = 0) -> List<Note> {
  Speaker.cue.calls[first_call..].flat_map(
    call => call.args.notes.filter(note => note.instrument == :tower_bell)
  )
}

test "the bells that are heard ring the whole piece without a stall, even in a hidden tab" {
  set_time_limit(120s)
  tab = start_film()
  if each(false, true) { tab.hide() }
  wait(3m)

  strikes = strikes_cued()
  scale = [72, 70, 68, 67, 65, 63]
  bells = strikes.map(note => "{1 + (scale.find(note.pitch) else panic("it's out of the scale"))}")
  heard = bells.chunks(6).map(digits => digits.join(""))
  expect_true_piece(heard)
  expect heard == whole_film().frames().map(order => order.digits())

  // No gap is shorter than a beat, or much longer than the two at the end of every second order.
  for at in 1..strikes.size { expect 0.289 < strikes[at].at - strikes[at - 1].at < 0.6 }
  for call in Speaker.cue.calls { expect call.args.notes.all(note => note.at >= call.args.now) }
}

test "a pause calls off the notes to come, and just those are cued again" {
  tab = start_film()
  wait(6s)
  tab.click("Pause")
  paused_at = Speaker.cancel.calls[0].args.from
  called_off = strikes_cued().filter(note => note.at >= paused_at)
  expect paused_at.is_near(6.0, 0.05) and called_off.size >= 3

  calls_so_far = Speaker.cue.calls.size
  wait(20s)
  expect Speaker.cue.calls.size == calls_so_far

  tab.click("Play")
  wait(3s)
  expect strikes_cued(first_call: calls_so_far)[..called_off.size] == called_off
}

test "the slider sets the volume" {
  tab = start_film()
  tab.type("Volume", "25")
  expect Speaker.set_mix.calls.last()?.args.volume == 0.25
}
