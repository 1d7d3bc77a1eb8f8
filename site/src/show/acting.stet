// What the players are doing at each moment.
import ../ringing/order { Bell }
import ./film { Film }

pub type Mood = calm | uneasy | aghast | joyful

// One pull of a rope. `since` is the time since its bell struck, and is negative until it has.
pub data Stroke { frame: Int, since: F64 }

// The stroke that a ringer is in the middle of.
pub fn stroke_at(film: Film, bell: Bell, time: F64) -> Stroke {
  ringing = film.frame_at(time)
  [ringing - 1, ringing, ringing + 1]
      .filter(frame => 0 <= frame < film.frames().size)
      .map(frame => Stroke { frame, since: time - film.strike_time(frame, bell) })
      .min_by(stroke => stroke.since.abs())
    else panic("the frame that's being rung is in the film")
}

test "a ringer's stroke is centered on their own bell's strike" {
  var film = Film(1, 60)
  film.compose_until(30.0)
  for frame, order in film.frames() {
    for bell in order.bells {
      stroke = stroke_at(film, bell, film.strike_time(frame, bell) - 0.5)
      expect stroke.frame == frame and stroke.since.is_near(-0.5, 1e-9)
    }
  }
}
