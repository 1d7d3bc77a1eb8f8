import test_tabs { css, open_tab, wait }
import ./audience { Silence, orders_on, sit_through, start_film, text_of, wait_for_frame }
import ./ringing/helpers { expect_true_piece, named }
import ./show/films { film_at, finished, rows_of, whole_film }
import ./show/tempo
import ./sound/score { Note }

with test_tabs, Speaker = Silence {}

// The tower bells that were cued, starting from one of the speaker's calls.
fn strikes_cued(first_call: Int = 0) -> List<Note> {
  Speaker.cue.calls[first_call..].flat_map(
    call => call.args.notes.filter(note => note.instrument == :tower_bell)
  )
}

fn expect_rung_without_a_stall(reel: Film) {
  strikes = strikes_cued()
  scale = [72, 70, 68, 67, 65, 63]
  bells = strikes.map(note => "{1 + (scale.find(note.pitch) else panic("it's out of the scale"))}")
  heard = bells.chunks(6).map(digits => digits.join(""))
  expect_true_piece(heard)
  expect heard == rows_of(reel)

  // No gap is shorter than a beat, or much longer than the two at the end of every second order.
  for at in 1..strikes.size { expect 0.289 < strikes[at].at - strikes[at - 1].at < 0.6 }
  for call in Speaker.cue.calls { expect call.args.notes.all(note => note.at >= call.args.now) }
}

test "the bells that are heard ring the whole piece without a stall, even in a hidden tab" {
  set_time_limit(120s)
  tab = start_film()
  if each(false, true) { tab.hide() }
  wait(3m)
  expect_rung_without_a_stall(whole_film())
}

test "a 12-minute film rings to its end without a stall" {
  set_time_limit(5m)
  reel = whole_film(2, 360)
  tab = open_tab("/?print=2&length=epic")
  tab.click("Roll the film")
  tab.hide()
  wait(13m)
  tab.show()

  expect_rung_without_a_stall(reel)
  expect tab.is_visible("The End") and text_of(tab, "#changes") == "{reel.frames().size - 1}"
  expect text_of(tab, "#burned") == "{reel.shots.count(shot => shot.villain is not none)}"
}

test "a pause calls off the notes to come, and just those are cued again" {
  tab = start_film()
  wait(6s)
  tab.click("Pause")
  paused_at = Speaker.cancel.calls[0].args.from
  called_off = strikes_cued().filter(note => note.at >= paused_at)
  expect paused_at.is_near(6.0, 0.05) and called_off.size >= 3

  calls_so_far = Speaker.cue.calls.size
  wait(20s)
  expect Speaker.cue.calls.size == calls_so_far

  tab.click("Play")
  wait(3s)
  expect strikes_cued(first_call: calls_so_far)[..called_off.size] == called_off
}

test "the slider sets the volume" {
  tab = start_film()
  tab.type("Volume", "25")
  expect Speaker.set_mix.calls.last()?.args.volume == 0.25
}

test "however quickly the film is stopped and started, each note is played once" {
  set_time_limit(120s)
  tab = start_film()
  var played = List<Note>(), calls_so_far = 0

  // The projector works every 100 ms, so these fall before, on and after its turns.
  stretches = [0ms, 1ms, 99ms, 100ms, 101ms, 290ms, 1500ms, 2s]
  for paused in [0ms, 50ms, 3s] {
    for stretch in stretches {
      wait(stretch)
      tab.click("Pause")
      for call in Speaker.cue.calls[calls_so_far..] { played.extend(call.args.notes) }
      calls_so_far = Speaker.cue.calls.size
      paused_at = Speaker.cancel.calls.last()?.args.from else panic("nothing was called off")
      played.retain(note => note.at < paused_at)
      wait(paused)
      tab.click("Play")
    }
  }

  // The stretches add up to 4.091 seconds.
  expect played == score.notes_between(whole_film(), 0.0, 3.0 * 4.091)
}

const back_rounds_at_10 = "/?print=77&length=short&requests=654321.10.16"

// Every note from one of the speaker's calls onward, which has all the frames and all the takes.
fn notes_cued(first_call: Int) -> List<Note> {
  Speaker.cue.calls[first_call..].flat_map(call => copy call.args.notes)
}

type Press = back_rounds | thats_all

// The whole of print 77, with a button pressed at frame 10.
fn film_after(press: Press) -> Film {
  var reel = film_at(10)
  match press {
    :back_rounds => expect reel.ask(named("654321"), 10) == :accepted(:on_his_way)
    :thats_all => expect reel.call_home(10) == :homeward(none)
  }

  finished(reel)
}

test "a request goes in the address, and watching again gives the same frames and takes" {
  set_time_limit(120s)
  tab = start_film("/?print=77")
  wait_for_frame(tab, 10)
  tab.click("Back Rounds")
  expect tab.address() == back_rounds_at_10
  sit_through(tab)
  expect_rung_without_a_stall(film_after(:back_rounds))
  first_time = notes_cued(0)

  // The length that's chosen is for the next new film.
  tab.click("5 min")
  calls_so_far = Speaker.cue.calls.size
  tab.click("Watch again")
  wait_for_frame(tab, 9)
  expect tab.count(css(".poster")) == 0
  wait_for_frame(tab, 11)
  expect text_of(tab, ".poster .name") == "Back Rounds"

  sit_through(tab)
  expect notes_cued(calls_so_far) == first_time and tab.address() == back_rounds_at_10
  expect tab.texts(css(".playbill li")) == ["Back Rounds at frame 22"]
  tab.click("Roll another")
  expect not tab.address().contains("requests")
}

test "at The End, Play and P show the same film again" {
  set_time_limit(120s)
  tab = start_film("/?print=77")
  wait_for_frame(tab, 10)
  tab.click("Back Rounds")
  sit_through(tab)
  first_time = notes_cued(0)

  tab.click("5 min")
  calls_so_far = Speaker.cue.calls.size
  if each(false, true) { tab.press("p") } else { tab.click("Play") }
  expect tab.address() == back_rounds_at_10
  expect text_of(tab, "#changes") == "0" and tab.is_focused("Pause")
  sit_through(tab)
  expect notes_cued(calls_so_far) == first_time
  expect tab.texts(css(".playbill li")) == ["Back Rounds at frame 22"]
}

test "the address gives the same film through headphones that lag"
    with Speaker = Silence { lag: 2.0 } {
  set_time_limit(120s)
  tab = start_film(back_rounds_at_10)
  sit_through(tab)
  expect notes_cued(0) == score.notes_between(film_after(:back_rounds), 0.0, tempo.hour)
  expect tab.texts(css(".playbill li")) == ["Back Rounds at frame 22"]
}

test "the viewer's own request drops the recorded ones to come, but a refusal doesn't" {
  set_time_limit(120s)
  tab = start_film(back_rounds_at_10)
  wait_for_frame(tab, 2)
  tab.type("Request an order", "124356")
  tab.click("Ask")
  expect tab.address() == back_rounds_at_10

  tab.click("Tittums")
  expect tab.address() == "/?print=77&length=short&requests=142536.2.8"
  for (frame, digits) in [(8, "412635"), (11, "142536")] {
    wait_for_frame(tab, frame)
    expect orders_on(tab, ".in_gate") == [digits]
  }

  for frame in 11..=23 {
    wait_for_frame(tab, frame)
    expect tab.count(css(".poster")) == 0
  }

  tab.click("New film")
  expect not tab.address().contains("requests")
  tab.click("Roll the film")
  expect not tab.address().contains("requests")
}

test "asking again for a replayed request drops nothing that's recorded" {
  set_time_limit(120s)
  address = "/?print=77&length=short&requests=142536.2.8&call=6.12"
  tab = start_film(address)
  wait_for_frame(tab, 3)
  tab.click("Tittums")
  expect text_of(tab, "#answer") == "Accepted: he'll find a way to Tittums."
  wait_for_frame(tab, 7)
  expect tab.address() == address and text_of(tab, ".sign") == "Homeward!"
}

test "recorded requests are only for their own print and length, and garbled ones are left out" {
  (address, button) = each(
    (back_rounds_at_10, "5 min"),
    ("/?print=none&requests=654321.10.16", "2 min"),
    ("/?print=77&requests=%E9.-..-654321", "2 min"),
  )

  tab = open_tab(address)
  tab.click(button)
  tab.click("Roll the film")
  expect not tab.address().contains("requests")
}

const called_at_10 = "/?print=77&length=short&call=10.16"

test "the bells keep their pace through a call, which goes in the address and is watched again" {
  set_time_limit(120s)
  tab = start_film("/?print=77")
  wait_for_frame(tab, 10)
  tab.click("That's all!")
  expect tab.address() == called_at_10
  sit_through(tab)
  expect_rung_without_a_stall(film_after(:thats_all))
  first_time = notes_cued(0)
  expect first_time == score.notes_between(film_after(:thats_all), 0.0, tempo.hour)

  calls_so_far = Speaker.cue.calls.size
  tab.click("Watch again")
  wait_for_frame(tab, 9)
  expect tab.count(css(".sign")) == 0
  wait_for_frame(tab, 11)
  expect text_of(tab, ".sign") == "Homeward!"
  expect text_of(tab, "#answer") == "“That's all!” He is taking the shortest way home."

  sit_through(tab)
  expect notes_cued(calls_so_far) == first_time and tab.address() == called_at_10
  tab.click("Roll another")
  expect not tab.address().contains("call")
}

test "the address gives the same call through headphones that lag"
    with Speaker = Silence { lag: 2.0 } {
  set_time_limit(120s)
  tab = start_film(called_at_10)
  sit_through(tab)
  expect notes_cued(0) == score.notes_between(film_after(:thats_all), 0.0, tempo.hour)
  expect tab.is_visible("Called home at frame 10")
}

test "the viewer's own call or request drops all that's recorded and still to come" {
  set_time_limit(120s)
  (button, kept) = each(("That's all!", "call=2.8"), ("Tittums", "requests=142536.2.8"))
  tab = start_film("{back_rounds_at_10}&call=14.20")
  expect tab.address() == "{back_rounds_at_10}&call=14.20"
  wait_for_frame(tab, 2)
  tab.click(button)
  expect tab.address() == "/?print=77&length=short&{kept}"
  sit_through(tab)
  expect tab.is_visible("The End") and not tab.has_text(css(".playbill"), "Back Rounds")
  expect tab.texts(css(".called"))
    == if button == "Tittums" { [] } else { ["Called home at frame 2"] }
}

test "a recorded call is only for its own print and length" {
  (address, button) = each((called_at_10, "5 min"), ("/?call=10.16", "2 min"))
  tab = open_tab(address)
  tab.click(button)
  tab.click("Roll the film")
  expect not tab.address().contains("call")
}
