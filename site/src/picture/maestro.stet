// The conductor in person, who tries each take on his handbells.
import ../projector
import ../show/acting { Mood }
import ./cast { Face }
import ./layout
import ./motion { ease }

// He reacts to each verdict for as long as its take is on the bench.
live mood: Mood = match projector.shooting {
  some(shot) if projector.time < shot.verdict() => :uneasy
  some(shot) => if shot.villain is none { :joyful } else { :aghast }
  none => if projector.is_rescued {
    :joyful
  } else if projector.is_cornered {
    :aghast
  } else {
    :calm
  }
}

live flurry = if @mood == :uneasy { (projector.time * 32.0).sin() } else { 0.0 }

// How far he has thrown up his hands.
live outburst = match projector.shooting {
  some(shot) =>
    ease(projector.time, shot.verdict(), 0.15) - ease(projector.time, shot.end() - 0.15, 0.15)
  none => if projector.film.last_strike() is some(last) {
    ease(projector.time, last - 0.3, 0.3)
  } else {
    0.0
  }
}

pub view Maestro() {
  <g class="maestro" transform={layout.current.podium}>
    <path class="gray" d="M -46 0 H 46 L 54 20 H -54 Z"/>
    <path
      class="black"
      d="M -15 -70 H 15 L 13 -9 Q 32 -9 32 0 H 4 L 0 -50 L -4 0 H -32 Q -32 -9 -13 -9 Z"
    />
    <g transform="rotate({2.0 * @flurry + 8.0 * @outburst} 0 -66)">
      <path
        class="coat"
        d="M -19 -128 Q 0 -136 19 -128 L 16 -80 L 34 -30 L 6 -64 H -6 L -34 -30 L -16 -80 Z"
      />
      <path class="white" d="M -10 -131 H 10 L 7 -76 L 0 -70 L -7 -76 Z"/>
      <path class="black" d="M -9 -128 L 9 -119 V -128 L -9 -119 Z"/>
      <g transform="translate(0 -153)">
        <path
          class="white"
          transform="scale({1.0 + 0.25 * @outburst})"
          d="M -18 8 L -36 6 L -28 -3 L -40 -13 L -26 -15 L -31 -31 L -15 -25 L -10 -40 L 0 -28 L 12 -39 L 15 -25 L 32 -30 L 26 -15 L 40 -12 L 28 -3 L 36 7 L 18 8 Z"
        />
        <ellipse class="white" rx="20" ry="22"/>
        <Face mood={@mood}/>
      </g>
      <Handbell side={-1.0} lift={45.0 * @outburst + 16.0 * @flurry}/>
      <Handbell side={1.0} lift={45.0 * @outburst - 16.0 * @flurry}/>
    </g>
    <text y="15">"CONDUCTOR"</text>
  </g>
}

// `lift` is how many degrees the arm is raised.
view Handbell(side: F64, lift: F64) {
  <g transform="scale({side} 1) translate(17 -122) rotate({-lift})">
    <path class="sleeve" d="M 0 0 Q 20 34 42 10"/>
    <g transform="translate(43 8) rotate({15.0 + lift * 0.6})">
      <path class="black" d="M -2 0 V -14 H 2 V 0 Z M -3 -36 a 3 4 0 1 1 6 0"/>
      <path
        class="white"
        d="M -14 -35 Q -8 -29 -8 -20 Q -8 -12 0 -12 Q 8 -12 8 -20 Q 8 -29 14 -35 Z"
      />
      <circle class="white" r="6.5"/>
    </g>
  </g>
}
