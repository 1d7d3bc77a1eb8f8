// The marks of an old print: a flicker, scratches and dust. They stop when the film does.
import ../projector
import ./layout
import ./motion { noise }

// A hand-cranked projector shows about this many pictures a second.
const crank_rate = 14.0

live picture = (projector.time * crank_rate).floor().to_int_clamped(low: 0)

fn chance(number: Int) -> F64 { noise(@picture * 40 + number) }

pub view Wear() {
  live width = layout.current.width
  live height = layout.current.height

  <g class="wear">
    // The flicker is kept faint, since a strong one can harm people.
    <rect width={@width} height={@height} opacity={0.045 * chance(0)}/>
    for scratch in 1..=2 if chance(scratch) < 0.7 {
      x = @width * noise(@picture / 17 * 3 + scratch) + 7.0 * chance(scratch + 2)
      <path class="scratch" d="M {x} 0 V {@height}"/>
    }
    for speck in 5..12 {
      x = @width * chance(speck)
      y = @height * chance(speck + 10)
      curl = 9.0 * chance(speck + 20).powi(4)
      <path class="dust" class.pale={speck % 2 == 0} d="M {x} {y} q {curl} {-curl} {curl} {curl}"/>
    }
  </g>
}
