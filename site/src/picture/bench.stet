// The conductor's bench, at the end of the strip, where each take is tried in negative.
import ../projector
import ../ringing/takes { frames_per_take }
import ../show/film { Shot, splice_time }
import ../show/tempo { beat }
import ./frames { Frame, frame_x }
import ./layout { strip_top }
import ./motion { ease }
import ./strip

// A take is held this far from the film until it's spliced on.
const gap = 9.0

pub view Bench() {
  live width = layout.current.frame_width
  live is_wanted = projector.film.closing_frame() != projector.spliced.size - 1

  <g class="bench" transform="translate({strip.shift + gap} {strip_top})">
    for slot in 0..frames_per_take if @is_wanted {
      left = frame_x(projector.spliced.size + slot) - @width / 2.0
      <rect class="blank" x={left + 4.0} y="23" width={@width - 8.0} height="132" rx="5"/>
    }
    if projector.shooting is some(shot) {
      <KeptTake shot={shot}/>
    }
  </g>
}

// The frames appear one to a beat, and each bell is marked as its handbell sounds.
view Negatives(shot: Shot) {
  live strikes = ((projector.time - shot.start) / beat * 6.0).floor().to_int_clamped(low: 0)

  for at, order in shot.orders key at {
    if at > @strikes / 6 { continue }
    sounding = if at == @strikes / 6 { some(@strikes % 6) } else { none }
    <Frame number={shot.first + at} order={order} exposure={:negative} sounding={sounding}/>
  }
}

view KeptTake(shot: Shot) {
  live printed = ease(projector.time, shot.verdict(), splice_time)

  <g transform="translate({-gap * @printed} 0)">
    <Negatives shot={shot}/>
    if shot.villain is none and @printed > 0.0 {
      <g opacity={@printed}>
        for at, order in shot.orders key at {
          <Frame number={shot.first + at} order={order} exposure={:coming}/>
        }
      </g>
    }
  </g>
}
