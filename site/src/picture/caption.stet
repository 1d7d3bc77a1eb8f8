// The line under the strip, which says that a take is being tried, or what became of the last one.
import ../projector
import ../ringing/order { home }
import ../show/film { Shot }
import ./layout { strip_height, strip_top }

fn verdict_on(shot: Shot) -> Text {
  last = shot.orders[shot.orders.size - 1]
  match shot.villain {
    some(frame) => "{last.digits()} was already rung, in frame {frame}. Cut!"
    none if shot.is_reserve => "no luck, so he falls back on his old way home."
    none if last == home => "home is in sight. Print it!"
    none => "four orders that have never been rung. Print it!"
  }
}

pub view Caption() {
  <text id="caption" x={layout.current.width / 2.0} y={strip_top + strip_height + 25.0}>
    if projector.is_rescued {
      "Home at last, and no other order was rung twice."
    } else if projector.shooting is some(shot) and projector.time < shot.verdict() {
      "Take {shot.number}: the conductor is trying a way on…"
    } else if projector.judged is some(shot) {
      "Take {shot.number}: {verdict_on(shot)}"
    } else {
      "Each frame is one order of the bells, read from top to bottom."
    }
  </text>
}
