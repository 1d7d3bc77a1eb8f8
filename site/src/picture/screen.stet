// The cinema's screen, and the order in which its layers are drawn.
import ../projector
import ../ringing/order { all_bells }
import ./bench { Bench }
import ./caption { Caption }
import ./cards { Cards }
import ./layout { belfry_height }
import ./maestro { Maestro }
import ./name_plates { NamePlates }
import ./playbill { Playbill }
import ./poster { Poster }
import ./rescue { Dawn, Doves }
import ./ringer { Ringer }
import ./scenery { Scenery }
import ./sign { Sign }
import ./strip { Strip }
import ./villain { Shadow, Villain }
import ./wear { Wear }
import ./zigzag { Reel }

pub view Screen() {
  live view_box = "0 0 {layout.current.width} {layout.current.height}"

  <div
    id="screen"
    class="screen"
    style.--belfry-height="{100.0 * belfry_height / layout.current.width}cqw"
  >
    // The set has a layer to itself, so that it isn't painted again whenever something moves.
    <svg viewBox={@view_box} aria-hidden="true"><Scenery/></svg>
    <div class="gloom" style.opacity={projector.tension}></div>
    <Dawn/>
    <svg
      class="action"
      viewBox={@view_box}
      role="img"
      aria-label="Six ringers in a belfry, above a strip of film"
    >
      <Shadow/>
      for bell in all_bells { <Ringer bell={bell}/> }
      <Maestro/>
      <Doves/>
      <Reel/>
      <Strip/>
      <Bench/>
      <Caption/>
      <Wear/>
    </svg>
    <NamePlates/>
    <Cards/>
    // A villain, a request or a call may come during a gasp, so they're in front of the cards.
    <svg class="foreground" viewBox={@view_box} aria-hidden="true"><Poster/><Sign/><Villain/></svg>
    if projector.phase is :waiting | :over { <Playbill/> }
  </div>
}
