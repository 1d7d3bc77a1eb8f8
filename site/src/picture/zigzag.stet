// The paths that the bells take: one traced along the strip, and all six on a chart of the reel.
import ../projector
import ../ringing/order { Bell, all_bells }
import ./frames { frame_x, place_y }
import ./layout
import ./poster { Star }

const reel_left = 28.0
pub const reel_top = 621.0
const reel_height = 30.0

live reel_width = layout.current.width - 2.0 * reel_left

// This is drawn over the strip, from frame `first` to its end.
pub view Zigzag(bell: Bell, first: Int) {
  live corners = List.filled_by(max(projector.spliced.size - first, 0), at => {
    (frame_x(first + at), place_y(projector.spliced[first + at].place_of(bell)))
  })

  <g class="zigzag">
    <polyline points={points(@corners)}/>
    for at, (x, y) in @corners key at {
      <circle cx={x} cy={y} r="11"/>
      <text x={x} y={y + 6.5}>"{bell}"</text>
    }
  </g>
}

fn points(corners: [(F64, F64)]) -> Text {
  corners.map(((x, y)) => "{x.round_to(1)},{y}").join(" ")
}

// The chart has room for the planned length, and is squeezed if the piece runs over.
live frames_across = max(projector.length.changes + 4, projector.spliced.size - 1)

pub fn reel_x(frame: Int) -> F64 { reel_left + @reel_width * F64(frame) / F64(@frames_across) }

// Everything that has been rung so far.
pub view Reel() {
  <g class="reel" transform="translate(0 {reel_top})">
    <rect x={reel_left - 8.0} y="-5" width={@reel_width + 16.0} height={reel_height + 10.0} rx="4"/>
    for bell in all_bells { <Thread bell={bell}/> }
    if projector.followed is some(bell) { <g class="followed"><Thread bell={bell}/></g> }
    <path class="needle" d="M {reel_x(projector.frame)} -5 v {reel_height + 10.0}"/>
    for frame in projector.requested {
      <Star x={reel_x(frame)} y={reel_height / 2.0} radius={10.0}/>
    }
  </g>
}

view Thread(bell: Bell) {
  live corners = List.filled_by(projector.rung.size, frame => {
    (reel_x(frame), reel_height / 5.0 * F64(projector.rung[frame].place_of(bell)))
  })

  <polyline points={points(@corners)}/>
}
