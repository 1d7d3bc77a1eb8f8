// When a take runs into an old order, the frame that had it rises from the film in a hat and cape.
import ../projector
import ./frames { Frame, frame_x }
import ./layout { belfry_height, strip_height, strip_top }
import ./motion { ease, mix }
import ./strip
import ./zigzag { reel_top, reel_x }

live risen = match projector.judged {
  some(shot) => ease(projector.time, shot.verdict(), 0.4)
    - ease(projector.time, projector.film.villain_exit(shot) - 0.28, 0.28)
  none => 0.0
}

live swagger = 2.5 * (projector.time * 3.5).sin()

// Where a frame is on the screen, and its scale there. One that has left the strip is on the reel.
fn lair(frame: Int) -> (F64, F64, F64) {
  x = strip.shift + frame_x(frame)
  if x > 0.0 { (x, strip_top, 1.0) } else { (reel_x(frame), reel_top, 0.18) }
}

pub view Villain() {
  frame = projector.villain else return
  order = projector.rung.get(frame) else return
  (from_x, from_y, from_scale) = lair(frame)
  (x, y, scale) = layout.current.villain_mark

  <g class="villain" opacity={min(3.0 * @risen, 1.0)}>
    <rect class="lair" x={reel_x(frame) - 4.0} y={reel_top - 6.0} width="8" height="42" rx="2"/>
    <g transform="translate({mix(from_x, x, @risen)} {mix(from_y, y, @risen)}) scale({mix(from_scale, scale, @risen)}) rotate({3.0 * @risen + @swagger} 0 {strip_height})">
      <g transform="scale({mix(0.4, 1.0, @risen)} 1)">
        <Wing side={-1.0}/>
        <Wing side={1.0}/>
      </g>
      // A frame is drawn at its place on the strip, so this brings it back to the origin.
      <g transform="translate({-frame_x(frame)} 0)">
        <Frame number={frame} order={order} exposure={:guilty}/>
      </g>
      <Leer/>
    </g>
  </g>
}

// This falls on the wall, behind the ringers.
pub view Shadow() {
  if projector.villain is none { return }
  <svg width={layout.current.width} height={belfry_height}>
    <path
      class="shadow"
      transform="translate({layout.current.width * 0.36} {mix(760.0, 312.0, @risen)}) scale(2.1) rotate({16.0 + @swagger})"
      d="M -135 90 L -115 -40 Q -80 10 -36 0 L -44 -34 L -20 -18 L -22 -52 L -42 -62 L -22 -62 L -27 -104 H 27 L 22 -62 L 42 -62 L 22 -52 L 20 -18 L 44 -34 L 36 0 Q 80 10 115 -40 L 135 90 Z"
    />
  </svg>
}

// Half of the cape, with the claw that holds it up.
view Wing(side: F64) {
  <g transform="scale({side} 1)">
    <path
      class="cape"
      d="M 0 -8 L 46 -38 L 36 0 Q 74 6 100 -28 Q 116 40 104 128 Q 88 116 80 156 Q 62 140 50 180 H 0 Z"
    />
    <path class="fold" d="M 96 -10 Q 90 70 80 140 M 88 -2 Q 62 80 52 160"/>
    <path
      class="claw"
      d="M 100 -28 q -16 -6 -16 -20 M 100 -28 q -10 -18 -4 -30 M 100 -28 q 0 -18 8 -27 M 100 -28 q 8 -12 17 -16"
    />
  </g>
}

view Leer() {
  <g class="leer" transform="translate(0 -25) rotate(7)">
    <path class="white" d="M -22 -30 H 22 Q 26 6 0 32 Q -26 6 -22 -30 Z"/>
    <path class="cape" d="M -42 -38 Q 0 -14 42 -38 L 22 -35 L 28 -80 Q 0 -88 -28 -80 L -22 -35 Z"/>
    <path class="gray" d="M -22 -36 Q 0 -30 22 -36 l 1 -9 Q 0 -39 -23 -45 Z"/>
    for side in [-1, 1] {
      <g transform="scale({side} 1)">
        <path class="black" d="M 2 -11 L 20 -23 L 19 -17 Z"/>
        <path class="line" d="M 4 -11 Q 13 -4 18 -16"/>
        <path class="cape" d="M 0 1 Q 14 -2 26 5 Q 42 10 39 -8 Q 52 14 26 12 Q 10 10 0 6 Z"/>
      </g>
    }
    <path class="pupils" d="M -9 -11 h 0 M 13 -12 h 0"/>
    <path class="white" d="M -11 12 Q 0 16 11 12 Q 0 28 -11 12 M -4 14 v 5 M 3 14 v 5"/>
  </g>
}
