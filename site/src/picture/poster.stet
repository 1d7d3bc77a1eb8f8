// An open request is nailed up near the conductor, and a star marks the frame that answers it.
import ../projector
import ../show/request { name_of }
import ./layout

pub view Poster() {
  order = projector.open_request else return
  (name, digits) = (name_of(order), order.digits())

  <g class="poster" transform={layout.current.poster}>
    <path class="bill" d="M -82 -44 H 82 V 30 L 68 44 H -82 Z"/>
    <path class="border" d="M -76 -38 H 76 V 27 L 65 38 H -76 Z"/>
    <circle class="gray" cy="-41" r="4"/>
    <text class="wanted" y="-14">"WANTED"</text>
    <text class="name" y="12">{name}</text>
    <text class="digits" y="31">
      if name == digits { "by the house" } else { {digits} }
    </text>
  </g>
}

pub view Star(x: F64, y: F64, radius: F64) {
  <path
    class="star"
    transform="translate({x} {y}) scale({radius / 10.0})"
    d="M 0 -10 L 2.6 -3.6 L 9.5 -3.1 L 4.3 1.4 L 5.9 8.1 L 0 4.5 L -5.9 8.1 L -4.3 1.4 L -9.5 -3.1 L -2.6 -3.6 Z"
  />
}
