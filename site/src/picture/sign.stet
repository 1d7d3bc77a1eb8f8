// From the call of "That's all!" until the bells are home, an arrow shows them the way.
import ../projector
import ./layout

pub view Sign() {
  if projector.film.call is none or projector.is_rescued { return }
  <g class="sign" transform={layout.current.sign}>
    <path class="board" d="M -98 -26 H 76 L 104 0 L 76 26 H -98 L -86 0 Z"/>
    <path class="border" d="M -89 -20 H 74 L 95 0 L 74 20 H -89 L -79 0 Z"/>
    <text y="9">"Homeward!"</text>
  </g>
}
