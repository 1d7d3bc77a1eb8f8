// What the players are doing, and what the title cards say, at each moment.
import ../ringing/order { Bell }
import ../ringing/peril
import ./film { Film }
import ./tempo

pub type Mood = calm | uneasy | aghast | joyful

pub table Card | words: Str {
  prologue     | "Six bells leave home, sworn never to ring the same order twice…"
  gasp         | "“Only one way out!”"
  request      | "By request:"
  saved        | "“Saved!”"
}

pub fn card_at(film: Film, time: F64) -> Card? {
  // The card never cries wolf.
  claim if result == :gasp {
    peril.has_only_one_way_out(film.frames()[..film.frame_at(time) + 1])
  }

  // Nor does it miss the moment when the ways out fall to one.
  spec rung = film.frames()[..film.frame_at(time) + 1]
  claim if 0.0 <= time <= tempo.hour and rung.size > 1 and peril.has_only_one_way_out(rung) {
    result == :gasp or peril.has_only_one_way_out(film.frames()[..rung.size - 1])
  }

  // A request has the card for its own frame, unless the gasp does, and for no other.
  spec is_requested = any request in film.requests { rung.last() == request.order }
  claim if result == :request { is_requested }
  claim if 0.0 <= time <= tempo.hour and is_requested { result == :request or result == :gasp }

  frame = film.frame_at(time)
  if 0.0 < time < tempo.lead_in - 0.5 {
    prove frame == 0
    return :prologue
  }

  if film.last_strike() is some(last) and 2.6 < time - last < 4.4 {
    prove last <= time
    prove if 0.0 <= time <= tempo.hour { rung.size == film.frames().size } by {
      tempo.bells_strike_in_their_frame(film.frames().size - 1, 5, true, time)
    }

    return :saved
  }

  // If the bells stay cornered, the card gives way to their faces after one frame.
  is_newly_cornered = frame > 0
    and peril.is_cornered(film.frames()[..frame + 1])
    and not peril.is_cornered(film.frames()[..frame])
  if is_newly_cornered { :gasp } else if film.is_requested(frame) { :request } else { none }
}

// One pull of a rope. `since` is the time since its bell struck, and is negative until it has.
pub data Stroke { frame: Int, since: F64 }

// The stroke that a ringer is in the middle of.
pub fn stroke_at(film: Film, bell: Bell, time: F64) -> Stroke {
  ringing = film.frame_at(time)
  [ringing - 1, ringing, ringing + 1]
      .filter(frame => 0 <= frame < film.frames().size)
      .map(frame => Stroke { frame, since: time - film.strike_time(frame, bell) })
      .min_by(stroke => stroke.since.abs())
    else panic("the frame that's being rung is in the film")
}

test "a ringer's stroke is centered on their own bell's strike" {
  var film = Film(1, 60)
  film.compose_until(30.0)
  for frame, order in film.frames() {
    for bell in order.bells {
      stroke = stroke_at(film, bell, film.strike_time(frame, bell) - 0.5)
      expect stroke.frame == frame and stroke.since.is_near(-0.5, 1e-9)
    }
  }
}
