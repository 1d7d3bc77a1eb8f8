// One ringer, with their rope and their bell.
import math { pi }
import ../projector
import ../ringing/order { Bell }
import ../show/acting { Mood, Stroke }
import ./cast { Body, Head, Player }
import ./layout
import ./motion { ease, mix, progress }

const floor_y = 358.0
const axle_y = 50.0
const wheel_radius = 34.0

fn ringer_x(bell: Bell) -> F64 {
  layout.current.width / 2.0 + (F64(bell) - 3.5) * layout.current.ringer_gap
}

live band_mood: Mood = if projector.is_cornered or projector.villain is not none {
  :aghast
} else if projector.tension > 0.35 or projector.is_rescued {
  :uneasy
} else {
  :calm
}

pub view Ringer(bell: Bell) {
  live player = cast.player_of(bell)
  live is_followed = projector.followed == bell
  live stroke = acting.stroke_at(projector.film, bell, projector.time)
  live is_saved = projector.film.closing_frame() == @stroke.frame and @stroke.since >= 0.0

  // After their last stroke, the rope carries them off their feet.
  live leap = if @is_saved {
    46.0 * (pi * 4.0 * progress(@stroke.since, 0.3, 4.8)).sin().abs()
  } else {
    0.0
  }

  // The rope is all the way down as the bell strikes.
  live pull = ease(@stroke.since, -0.45, 0.45) - ease(@stroke.since, 0.05, 0.65)

  <g
    class="ringer"
    id="ringer-{bell}"
    class.forward={@is_followed}
    class.behind={projector.followed is not none and not @is_followed}
    transform="translate({ringer_x(bell)} 0)"
  >
    <path class="spotlight" d="M -24 108 H 24 L 70 364 A 70 14 0 0 1 -70 364 Z"/>
    <TowerBell bell={bell} stroke={@stroke}/>
    <g class="player">
      <g transform="translate(0 {floor_y}) scale({@player.stature}) translate(0 {-@leap})">
        <Figure
          player={@player}
          mood={if @is_saved { :joyful } else { @band_mood }}
          pull={@pull}
          leap={@leap}
        />
      </g>
    </g>
  </g>
}

view Figure(player: Player, mood: Mood, pull: F64, leap: F64) {
  live crouch = 14.0 * pull
  live rope_x = wheel_radius / player.stature
  live hands_y = mix(-168.0, -68.0, pull)
  live tremble = if mood == :aghast { 4.0 * (projector.time * 40.0).sin() } else { 0.0 }
  live knee = 11.0 + 17.0 * pull + @tremble

  <ellipse class="shadow" cy={leap + 1.0} rx="38" ry="6"/>
  <path
    class="legs"
    d="M -9 {@crouch - 62.0} Q {-@knee} -28 -11 -6 M 9 {@crouch - 62.0} Q {@knee} -28 11 -6"
  />
  <path class="black" d="M -5 1 V -10 Q -30 -11 -29 1 Z M 5 1 V -10 Q 30 -11 29 1 Z"/>
  <g transform="translate(0 {@crouch})"><Body player={player}/></g>
  <Arm player={player} side={-1.0} shoulder_y={@crouch - 113.0} x={@rope_x} y={@hands_y + 13.0}/>
  <Arm player={player} side={1.0} shoulder_y={@crouch - 113.0} x={@rope_x} y={@hands_y}/>
  <g transform="translate({4.0 * pull - 3.0} {1.3 * @crouch - 142.0}) rotate({14.0 * pull - 6.0})">
    <Head player={player} mood={mood}/>
  </g>
  <path
    class="rope"
    d="M {@rope_x} {(axle_y - floor_y) / player.stature + leap} V {@hands_y + 36.0} q {8.0 * pull} 22 {4.0 + 8.0 * pull} 28"
  />
  <g class="grip" transform="translate({@rope_x} {@hands_y})">
    <rect class="sally" x="-4.5" y="-32" width="9" height="66" rx="4.5"/>
    <path class="stripes" d="M 0 -26 V 30"/>
    <circle class="hand" r="6.5"/>
    <circle class="hand" cy="13" r="6.5"/>
  </g>
}

// An arm is one curve from the shoulder to the hand at `x` and `y`, with the elbow bowed outward.
view Arm(player: Player, side: F64, shoulder_y: F64, x: F64, y: F64) {
  live shoulder_x = side * player.girth
  live path = "M {@shoulder_x} {shoulder_y} Q {@shoulder_x + 14.0 + side * 16.0} {(shoulder_y + y) / 2.0 + 20.0 - side * 12.0} {x} {y}"

  <path class="arm-outline" d={@path}/>
  <path class="arm" d={@path} stroke={player.cloth}/>
}

// A bell swings through a full circle from mouth up to mouth up, one way and then the other.
fn swing_degrees(stroke: Stroke) -> F64 {
  direction = if stroke.frame % 2 == 0 { 1.0 } else { -1.0 }
  if projector.film.closing_frame() == stroke.frame and stroke.since > 0.0 {
    return direction * 150.0 * (5.0 * stroke.since).sin() * (-0.9 * stroke.since).exp()
  }

  raised = ease(projector.time, 0.0, 2.2)
  direction * 160.0 * raised * (2.0 * ease(stroke.since, -0.7, 1.4) - 1.0)
}

view TowerBell(bell: Bell, stroke: Stroke) {
  live spread = progress(stroke.since, 0.0, 0.5)
  live is_sounding = 0.0 < @spread < 1.0

  <g transform="translate(0 {axle_y})">
    if @is_sounding {
      <circle class="peal" r={mix(38.0, 66.0, @spread)} opacity={1.0 - @spread}/>
    }
    <g transform="rotate({swing_degrees(stroke)})">
      <circle class="wheel" r={wheel_radius}/>
      <path class="wheel" d="M -24 -24 L 24 24 M 24 -24 L -24 24"/>
      <g class="bronze" class.lit={@is_sounding} transform="scale({0.82 + 0.06 * F64(bell)})">
        <circle cy="29" r="4.5"/>
        <path d="M -25 27 Q -15 18 -14 0 Q -14 -13 0 -13 Q 14 -13 14 0 Q 15 18 25 27 Z M -19 20 H 19"/>
        <rect class="gray" x="-15" y="-20" width="30" height="9" rx="2"/>
      </g>
    </g>
  </g>
}
