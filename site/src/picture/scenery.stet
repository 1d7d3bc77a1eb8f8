// The painted set. It's drawn outward from the middle, so a narrow screen just shows less of it.
import ./layout { belfry_height }

pub view Scenery() {
  <defs>
    <pattern id="stones" width="128" height="64" patternUnits="userSpaceOnUse">
      <path
        class="mortar"
        d="M 0 1 H 128 M 0 33 H 128 M 20 1 V 33 M 92 1 V 33 M 54 33 V 64 M 114 33 V 64"
      />
      <path class="weathered" d="M 22 3 h 68 v 28 h -68 Z M 56 35 h 56 v 28 h -56 Z"/>
    </pattern>
    <radialGradient
      id="lamplight"
      gradientUnits="userSpaceOnUse"
      cx="0"
      cy="0"
      r="700"
      gradientTransform="translate(0 240) scale(1 0.55)"
    >
      <stop offset="0.1" stop-color="#c9c5ba"/>
      <stop offset="0.55" stop-color="#969288"/>
      <stop offset="1" stop-color="#34322e"/>
    </radialGradient>
    <filter id="grain">
      <feTurbulence type="fractalNoise" baseFrequency="0.7" numOctaves="2"/>
      <feColorMatrix values="0 0 0 0 0  0 0 0 0 0  0 0 0 0 0  0.4 0 0 0 -0.16"/>
    </filter>
  </defs>
  <g transform="translate({layout.current.width / 2.0} 0)">
    <rect x="-640" width="1280" height={belfry_height} fill="url(#lamplight)"/>
    <rect x="-640" y="100" width="1280" height="226" fill="url(#stones)"/>
    <Lancet x={-500.0} has_moon={true}/>
    <Lancet x={500.0} has_moon={false}/>
    <Floor/>
    <Loft/>
    // Only a narrow screen is tall enough to show this.
    <rect
      x="-640"
      y="130"
      width="1280"
      height="220"
      transform="translate(0 538) scale(0.5 1)"
      fill="url(#lamplight)"
    />
    <rect x="-640" y="668" width="1280" height="220" fill="url(#stones)"/>
    <rect class="floor" x="-640" y="846" width="1280" height="40"/>
    <rect x="-640" width="1280" height={layout.current.height} filter="url(#grain)"/>
  </g>
}

view Lancet(x: F64, has_moon: Bool) {
  <g transform="translate({x} 0)">
    <path class="surround" d="M -54 286 V 185 Q -52 136 0 112 Q 52 136 54 185 V 286 Z"/>
    <path class="night" d="M -42 276 V 186 Q -40 146 0 126 Q 40 146 42 186 V 276 Z"/>
    if has_moon {
      <path class="moon" d="M 22 160 a 22 22 0 1 0 8 36 a 19 19 0 0 1 -8 -36"/>
    }
    <path class="stars" d="M -26 190 h 0 M -14 240 h 0 M 24 228 h 0 M -10 152 h 0 M 14 260 h 0"/>
    <path class="tracery" d="M 0 126 V 276 M -42 214 H 42"/>
  </g>
}

view Floor() {
  <rect class="floor" x="-640" y="326" width="1280" height={belfry_height - 326.0}/>
  for board in -12..=12 {
    <path class="joint" d="M {board * 56} 326 L {board * 78} {belfry_height}"/>
  }
  <path class="skirting" d="M -640 326 H 640"/>
}

view Loft() {
  <rect class="loft" x="-640" width="1280" height="100"/>
  for post in -5..=5 {
    x = F64(post) * layout.current.ringer_gap
    <path class="timber" d="M {x} 0 V 100 M {x - 18.0} 100 l 18 -20 l 18 20"/>
  }
  <path class="timber" d="M -640 50 H 640"/>
  <rect class="joist" x="-640" y="96" width="1280" height="12"/>
}
