// Fire that eats a piece of film, from right to left.
import ../projector
import ./layout { strip_height }
import ./motion { mix, noise }

const edge_steps = 12
const ember_count = 16

// Draws what's left of its children, which lie between `left` and `right`. `burned` is from 0 to 1.
pub view Burning(left: F64, right: F64, burned: F64, children: view()) {
  live front = mix(right + 14.0, left - 14.0, burned)
  live edge = List.filled_by(edge_steps + 1, step => {
    ragged = 14.0 * (F64(step) * 1.1 + 4.0 * noise(step) + burned * 5.0).sin()
    ((@front + ragged).clamp(left, right), strip_height * F64(step) / F64(edge_steps))
  })

  live edge_points = @edge.map(((x, y)) => "{x},{y}").join(" ")

  // The flames catch quickly, and die as the film runs out.
  live blaze = min(8.0 * min(burned, 1.0 - burned), 1.0)

  <clipPath id="unburned">
    <polygon points="{left},0 {@edge_points} {left},{strip_height}"/>
  </clipPath>
  <radialGradient id="firelight">
    <stop offset="0" stop-color="#ff9d2e" stop-opacity="0.55"/>
    <stop offset="1" stop-color="#ff9d2e" stop-opacity="0"/>
  </radialGradient>
  <g clip-path="url(#unburned)">children()</g>
  if @blaze > 0.0 {
    <g class="fire" opacity={@blaze}>
      <circle cx={@front} cy={strip_height / 2.0} r="170" fill="url(#firelight)"/>
      <polyline class="scorch" points={@edge_points}/>
      for step, (x, y) in @edge key step { <Flame x={x} y={y} number={step}/> }
      <polyline class="melt" points={@edge_points}/>
      for number in 0..ember_count { <Ember front={@front} number={number}/> }
    </g>
  }
}

view Flame(x: F64, y: F64, number: Int) {
  live waver = (projector.time * mix(11.0, 19.0, noise(number)) + F64(number)).sin()

  <g transform="translate({x} {y}) rotate({24.0 + 12.0 * @waver}) scale({0.9 + 0.6 * noise(number + 50) + 0.2 * @waver})">
    <path class="flame" d="M 0 6 C -18 2 -8 -20 -3 -28 Q 2 -36 0 -48 C 16 -30 18 2 0 6"/>
    <path class="heart" d="M 0 4 C -9 0 -3 -12 2 -22 C 8 -12 9 2 0 4"/>
  </g>
}

view Ember(front: F64, number: Int) {
  live age = (projector.time * 1.4 + noise(number)).floor_mod(1.0)

  <circle
    class="heart"
    cx={front + @age * 170.0 * noise(number + 20)}
    cy={strip_height * noise(number + 40) - 130.0 * @age}
    r={3.0 * (1.0 - @age)}
  />
}
