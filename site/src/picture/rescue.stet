// With the closing scale, day breaks and the doves go up.
import ../projector
import ../show/tempo
import ./layout
import ./motion { ease, mix, noise, progress }

const dove_count = 14

pub view Dawn() {
  if projector.is_rescued {
    <div
      class="dawn"
      style.opacity={ease(projector.time, tempo.frame_start(projector.frame), 2.6)}
    ></div>
  }
}

pub view Doves() {
  if projector.is_rescued and projector.film.last_strike() is some(last_strike) {
    for number in 0..dove_count {
      flown = progress(projector.time, last_strike - 0.5 + noise(number), 2.6)
      if 0.0 < flown < 1.0 { <Dove number={number} flown={flown}/> }
    }
  }
}

view Dove(number: Int, flown: F64) {
  live side = if number % 2 == 0 { 1.0 } else { -1.0 }
  live x = layout.current.width * (0.5 + @side * (0.3 * noise(number + 30) + 0.3 * flown))
  live wing = 26.0 * (flown * 34.0 + F64(number)).sin() - 8.0

  <path
    class="dove white"
    opacity={min(8.0 * flown, 1.0)}
    transform="translate({@x} {mix(330.0, -50.0, flown)}) scale({@side} 1) rotate(-25)"
    d="M 24 -3 L 18 0 Q 12 13 -10 6 L -28 10 L -26 -2 L -8 -1 Q -22 {@wing / 2.0} -18 {@wing} Q 4 {@wing * 0.8} 7 -3 Q 14 -12 19 -5 Z"
  />
}
