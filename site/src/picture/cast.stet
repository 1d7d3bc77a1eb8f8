// The six players and their costumes. A body is drawn with its feet at the origin, and a head
// around its own middle.
import ../ringing/order { Bell }
import ../show/acting { Mood }

// `girth` is half the width of the shoulders.
pub table Player | title: Str       | cloth: Literal | stature: F64 | girth: F64 {
  urchin         | "The Urchin"     | "#6f6b63"      | 0.86         | 14.0
  heroine        | "The Heroine"    | "#f7f4ea"      | 0.98         | 13.0
  vicar          | "The Vicar"      | "#2a2826"      | 1.08         | 14.0
  dowager        | "The Dowager"    | "#57534d"      | 0.98         | 18.0
  constable      | "The Constable"  | "#33312e"      | 1.05         | 19.0
  blacksmith     | "The Blacksmith" | "#d8d3c7"      | 1.12         | 24.0
}

pub fn player_of(bell: Bell) -> Player { Player.all[bell - 1] }

pub view Body(player: Player) {
  <g class="costume" fill={player.cloth}>
    match player {
      :urchin => {
        <path d="M -15 -119 Q 0 -126 15 -119 L 18 -56 H -18 Z"/>
        <path
          class="black"
          d="M -18 -76 H 18 L 21 -48 H -21 Z M -10 -121 h 3 v 45 h -3 Z M 7 -121 h 3 v 45 h -3 Z"
        />
        <path class="white" d="M -13 -123 H 13 L 0 -104 Z M -15 -66 l 11 -1 v 11 h -10 Z"/>
      }
      :heroine => {
        <path d="M -14 -119 Q 0 -125 14 -119 L 10 -88 Q 30 -66 34 -30 q -8 9 -17 2 q -8 9 -17 1 q -9 8 -17 -1 q -9 7 -17 -2 Q -30 -66 -10 -88 Z"/>
        <path class="line" d="M -7 -78 Q -16 -56 -17 -36 M 0 -76 V -36 M 7 -78 Q 16 -56 17 -36"/>
        <path class="black" d="M -11 -92 H 11 v 7 H -11 l -14 6 v -19 Z"/>
      }
      :vicar => {
        <path d="M -15 -119 Q 0 -126 15 -119 L 22 -28 H -22 Z"/>
        <path class="white" d="M -9 -124 H 9 v 7 H 4 l 3 14 H -7 l 3 -14 H -9 Z"/>
        <path class="beads" d="M 0 -95 V -32"/>
      }
      :dowager => {
        <path d="M -19 -118 Q 0 -126 19 -118 Q 27 -100 16 -84 Q 38 -70 35 -22 H -38 Q -46 -76 -16 -84 Q -27 -100 -19 -118 Z"/>
        <path class="beads" d="M -12 -119 Q 0 -76 12 -119 M -32 -31 H 32"/>
      }
      :constable => {
        <path d="M -19 -119 Q 0 -126 19 -119 Q 32 -84 25 -48 H -25 Q -32 -84 -19 -119 Z"/>
        <path class="beads" d="M -7 -110 V -84 M 7 -110 V -84"/>
        <path class="black" d="M -27 -77 H 27 v 8 H -27 Z"/>
        <rect class="white" x="-6" y="-79" width="12" height="12"/>
      }
      :blacksmith => {
        <path d="M -26 -118 Q 0 -130 26 -118 Q 32 -90 24 -58 H -24 Q -32 -90 -26 -118 Z"/>
        <path
          class="gray"
          d="M -14 -122 l 3 16 H 11 l 3 -16 l 2 34 l 11 6 l -2 44 H -25 l -2 -44 l 11 -6 Z"
        />
        <path class="line" d="M -10 -70 H 10 v 16 H -10 Z"/>
      }
    }
  </g>
}

pub view Head(player: Player, mood: Mood) {
  <g class="costume">
    if player == :heroine {
      <path class="ringlets" d="M -25 26 Q -30 -24 0 -22 Q 28 -24 23 26"/>
    }
    <ellipse class="white" rx="20" ry="22"/>
    <Trimmings player={player}/>
    <Face mood={mood}/>
  </g>
}

view Trimmings(player: Player) {
  match player {
    :urchin => <path
      class="gray"
      d="M -23 -12 Q -32 -34 -2 -33 Q 20 -33 20 -21 L 31 -15 Q 0 -20 -23 -12 Z"
    />
    :heroine => {
      <path
        class="black"
        d="M -21 -4 Q -20 -26 0 -24 Q 20 -26 21 -4 Q 14 -18 0 -19 Q -14 -18 -21 -4 Z"
      />
      <path class="white" d="M -8 -28 l -17 -9 l 1 20 Z l 11 -15 l 6 17 Z"/>
    }
    :vicar => {
      <path class="black" d="M -32 -17 Q 0 -28 32 -17 Q 0 -14 -32 -17 M -16 -21 Q 0 -46 16 -21"/>
      <circle class="line" cx="-8" cy="-2" r="7.5"/>
      <circle class="line" cx="8" cy="-2" r="7.5"/>
    }
    :dowager => {
      <path
        class="white"
        d="M 0 -32 Q -8 -66 -40 -46 Q -20 -48 -10 -28 Z M -18 -16 a 8 9 0 1 0 0 17 Z M 18 -16 a 8 9 0 1 1 0 17 Z"
      />
      <path class="black" d="M -33 -13 L -17 -22 Q -16 -38 2 -37 Q 18 -37 17 -25 L 31 -21 Z"/>
    }
    :constable => {
      <path
        class="black"
        d="M -25 -13 L -20 -20 Q -20 -48 -3 -50 a 4 4 0 1 1 6 0 Q 20 -48 20 -20 L 25 -13 Q 0 -19 -25 -13 M 0 5 Q -13 3 -17 14 Q -8 8 0 8 Q 8 8 17 14 Q 13 3 0 5"
      />
      <path class="white" d="M 0 -43 l 3 7 h 7 l -5 5 l 2 8 l -7 -4 l -7 4 l 2 -8 l -5 -5 h 7 Z"/>
    }
    :blacksmith => <path
      class="gray"
      d="M -20 -10 Q -32 26 0 39 Q 32 26 20 -10 Q 19 8 12 8 Q 13 22 0 22 Q -13 22 -12 8 Q -19 8 -20 -10 Z"
    />
  }
}

// Silent players act with their eyebrows.
table brows(mood: Mood) -> Str {
  :calm or :joyful => "M -12 -10 q 4 -3 8 -1 M 12 -10 q -4 -3 -8 -1"
  :uneasy          => "M -13 -8 q 6 -1 9 -5 M 13 -8 q -6 -1 -9 -5"
  :aghast          => "M -14 -10 q 7 -1 10 -6 M 14 -10 q -7 -1 -10 -6"
}

pub view Face(mood: Mood) {
  <g class="costume face {mood.name}">
    <path class="line" d={brows(mood)}/>
    match mood {
      :calm => {
        <path class="pupils" d="M -7 -3 v 2 M 8 -3 v 2"/>
        <path class="line" d="M -5 12 q 5 4 10 0"/>
      }
      :uneasy => {
        <path class="pupils" d="M -9 -3 v 2 M 6 -3 v 2"/>
        <path class="line" d="M -6 15 q 3 -4 6 -2 q 3 -2 6 2"/>
      }
      :aghast => {
        <ellipse class="white" cx="-8" cy="-2" rx="5.5" ry="6.5"/>
        <ellipse class="white" cx="8" cy="-2" rx="5.5" ry="6.5"/>
        <path class="pupils" d="M -10 -2 v 0 M 6 -2 v 0"/>
        <ellipse class="black" cy="14" rx="3.5" ry="5"/>
      }
      :joyful => {
        <path class="line" d="M -12 -1 q 4 -6 8 0 M 4 -1 q 4 -6 8 0"/>
        <path class="black" d="M -9 9 H 9 Q 7 18 0 18 Q -7 18 -9 9 Z"/>
      }
    }
  </g>
}
