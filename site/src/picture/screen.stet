// The cinema's screen, and the order in which its layers are drawn.
import ./layout
import ./strip { Strip }

pub view Screen() {
  live view_box = "0 0 {layout.current.width} {layout.current.height}"

  <div class="screen">
    <svg
      class="action"
      viewBox={@view_box}
      role="img"
      aria-label="Six ringers in a belfry, above a strip of film"
    >
      <Strip/>
    </svg>
  </div>
}
