// The cinema's screen, and the order in which its layers are drawn.
import ../ringing/order { all_bells }
import ./bench { Bench }
import ./caption { Caption }
import ./layout
import ./maestro { Maestro }
import ./name_plates { NamePlates }
import ./ringer { Ringer }
import ./scenery { Scenery }
import ./strip { Strip }
import ./villain { Villain }
import ./zigzag { Reel }

pub view Screen() {
  live view_box = "0 0 {layout.current.width} {layout.current.height}"

  <div class="screen">
    // The set has a layer to itself, so that it isn't painted again whenever something moves.
    <svg viewBox={@view_box} aria-hidden="true"><Scenery/></svg>
    <svg
      class="action"
      viewBox={@view_box}
      role="img"
      aria-label="Six ringers in a belfry, above a strip of film"
    >
      for bell in all_bells { <Ringer bell={bell}/> }
      <Maestro/>
      <Reel/>
      <Strip/>
      <Bench/>
      <Caption/>
      <Villain/>
    </svg>
    <NamePlates/>
  </div>
}
