// The strip of film, which is pulled through the gate a frame at a time.
import ../projector
import ../ringing/order { all_bells }
import ../show/tempo
import ./frames { Exposure, Frame, frame_x }
import ./layout { strip_height, strip_top }
import ./motion { ease }
import ./poster { Star }
import ./zigzag { Zigzag }

const pull_time = 0.2

// No layout has room for more frames than this behind the gate.
const frames_behind = 7

// How many frames have gone through. Each pull ends just as the next frame's first bell strikes.
live position = F64(projector.frame) + next_pull()

// How far the whole strip is moved to the right.
pub live shift = layout.current.gate_x - @position * layout.current.frame_width

live first_shown = max(projector.frame - frames_behind, 0)

live struck_count =
  all_bells.count(bell => projector.film.strike_time(projector.frame, bell) <= projector.time)

fn next_pull() -> F64 {
  if projector.film.closing_frame() == projector.frame { return 0.0 }
  ease(projector.time, tempo.frame_start(projector.frame + 1) - pull_time, pull_time)
}

fn exposure_of(frame: Int) -> Exposure {
  if projector.villain == frame { return :guilty }
  if frame < projector.frame {
    :past
  } else if frame == projector.frame {
    :in_gate
  } else {
    :coming
  }
}

pub view Strip() {
  <g class="strip" transform="translate({@shift} {strip_top})">
    if @first_shown == 0 { <Leader/> }
    for frame in @first_shown..projector.spliced.size {
      order = projector.spliced.get(frame) else continue
      sounding = if frame == projector.frame and @struck_count > 0 {
        some(@struck_count - 1)
      } else {
        none
      }
      <Frame number={frame} order={order} exposure={exposure_of(frame)} sounding={sounding}/>
      if projector.requested.has(frame) { <Star x={frame_x(frame)} y={12.0} radius={13.0}/> }
    }
    if projector.followed is some(bell) { <Zigzag bell={bell} first={@first_shown}/> }
  </g>
  <rect
    class="gate"
    x={layout.current.gate_x - layout.current.frame_width / 2.0 - 1.0}
    y={strip_top - 3.0}
    width={layout.current.frame_width + 2.0}
    height={strip_height + 6.0}
    rx="7"
  />
}

// The countdown that's spliced on before the first frame.
view Leader() {
  live width = layout.current.frame_width

  for count in 1..=frames_behind {
    <g class="leader" transform="translate({frame_x(-count)} 0)">
      <rect x={-@width / 2.0 + 1.0} width={@width - 2.0} height={strip_height}/>
      <path d="M 0 22 V 156 M {-@width / 2.0 + 4.0} 89 h {@width - 8.0}"/>
      <circle cy="89" r="24"/>
      <text y="99">"{count}"</text>
    </g>
  }
}
