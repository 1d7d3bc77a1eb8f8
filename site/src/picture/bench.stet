// The conductor's bench, at the end of the strip, where each take is tried in negative.
import ../projector
import ../ringing/takes { frames_per_take }
import ../show/film { Shot }
import ../show/tempo { beat }
import ./fire { Burning }
import ./frames { Frame, frame_x }
import ./layout { strip_height, strip_top }
import ./motion { ease, progress }
import ./strip

// A take is held this far from the film until it's spliced on.
const gap = 9.0

pub view Bench() {
  live width = layout.current.frame_width
  live is_wanted = projector.film.closing_frame() != projector.spliced.size - 1

  <g class="bench" transform="translate({strip.shift + gap} {strip_top})">
    for slot in 0..frames_per_take if @is_wanted {
      left = frame_x(projector.spliced.size + slot) - @width / 2.0
      <rect class="blank" x={left + 4.0} y="23" width={@width - 8.0} height="132" rx="5"/>
    }
    if projector.shooting is some(shot) {
      if shot.villain is none { <KeptTake shot={shot}/> } else { <DoomedTake shot={shot}/> }
    }
  </g>
}

// The frames appear one to a beat, and each bell is marked as its handbell sounds.
view Negatives(shot: Shot) {
  live strikes = ((projector.time - shot.start()) / beat * 6.0).floor().to_int_clamped(low: 0)

  for at, order in shot.orders key at {
    if at > @strikes / 6 { continue }
    sounding = if at == @strikes / 6 { some(@strikes % 6) } else { none }
    is_caught = shot.villain is not none and at == shot.orders.size - 1 and sounding is none
    <Frame
      number={shot.first + at}
      order={order}
      exposure={if is_caught { :guilty } else { :negative }}
      sounding={sounding}
    />
  }
}

view KeptTake(shot: Shot) {
  live printed = ease(projector.time, shot.verdict(), shot.end() - shot.verdict())

  <g transform="translate({-gap * @printed} 0)">
    <Negatives shot={shot}/>
    if @printed > 0.0 {
      <g opacity={@printed}>
        for at, order in shot.orders key at {
          <Frame number={shot.first + at} order={order} exposure={:coming}/>
        }
      </g>
    }
  </g>
}

// It's cut off, sags, and burns from its guilty end.
view DoomedTake(shot: Shot) {
  live left = frame_x(shot.first) - layout.current.frame_width / 2.0
  live snipped = progress(projector.time, shot.verdict(), shot.ignition() - shot.verdict())
  live burned = progress(projector.time, shot.ignition(), shot.end() - shot.ignition())

  <g transform="translate({22.0 * @burned} 0) rotate({7.0 * @burned} {@left} {strip_height})">
    <Burning left={@left} right={@left + frame_x(shot.orders.size)} burned={@burned}>
      <Negatives shot={shot}/>
    </Burning>
  </g>
  if 0.0 < @snipped < 1.0 { <Scissors x={@left - gap / 2.0} snipped={@snipped}/> }
}

view Scissors(x: F64, snipped: F64) {
  live opening = 14.0 + 11.0 * (snipped * 16.0).cos()

  for side in [-1, 1] {
    <g
      class="scissors"
      transform="translate({x} {strip_height * (1.0 - snipped)}) scale({side} 1) rotate({@opening})"
    >
      <path class="white" d="M -3 20 V -56 Q 10 -24 3 20 Z"/>
      <ellipse cx="-3" cy="31" rx="7" ry="11"/>
    </g>
  }
}
