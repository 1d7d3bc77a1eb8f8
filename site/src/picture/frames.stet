// One frame of film. Its order reads from top to bottom, so a bell's path zigzags along the strip.
import ../ringing/order { Order, home }
import ./layout { strip_height }

pub fn place_y(place: Int) -> F64 { 36.0 + 21.0 * F64(place) }

// Where a frame's middle is, along the whole strip.
pub fn frame_x(frame: Int) -> F64 { F64(frame) * layout.current.frame_width }

// A frame that has been rung is `past`, and one that's only being tried is a `negative`. Two that
// have the same order are both `guilty`.
pub type Exposure = past | in_gate | coming | negative | guilty

// `sounding` is the place whose bell has just struck.
pub view Frame(number: Int, order: Order, exposure: Exposure, sounding: Int? = none) {
  live width = layout.current.frame_width

  <g class="frame {exposure.name}" transform="translate({frame_x(number)} 0)">
    <rect class="stock" x={-@width / 2.0} width={@width + 0.5} height={strip_height}/>
    <path
      class="sprockets"
      d="M {-@width / 2.0 + 5.0} 11 h {@width - 10.0}"
      stroke-dasharray="{@width / 4.0 - 10.0} 10"
    />
    <rect class="image" x={-@width / 2.0 + 3.0} y="22" width={@width - 6.0} height="134" rx="5"/>
    <text class="number" y="172">
      if order == home { "HOME" } else { "{number}" }
    </text>
    if sounding is some(place) { <circle class="sounding" cy={place_y(place)} r="12"/> }
    for place, bell in order.bells key place {
      <text class="bell" class.struck={sounding == place} y={place_y(place) + 6.5}>"{bell}"</text>
    }
  </g>
}
