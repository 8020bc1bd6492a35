// The parts of the picture that never move: the valley, the hill and the vault inside it.
import ./geometry { ceiling_y, chute_x, point_of }
import ./layout { Layout, Spot, hatch }

pub view Scenery(shape: Layout) {
  live right = chute_x(shape)
  live top = ceiling_y(shape)

  <Valley right={@right}/>
  <Hill right={@right} top={@top}/>
  <Vault right={@right} top={@top}/>
  <Hatch/>
  <Chute shape={shape}/>
}

// These have ids, so they're drawn once, and serve every picture on the page.
pub view Paints() {
  <defs>
    <linearGradient id="sky" gradientUnits="userSpaceOnUse" x1="0" y1="-420" x2="0" y2="-40">
      <stop class="sky-high" offset="0"/>
      <stop class="sky-low" offset="1"/>
    </linearGradient>
    <radialGradient id="glow">
      <stop offset="0" stop-color="#ffc766" stop-opacity="0.42"/>
      <stop offset="1" stop-color="#ffc766" stop-opacity="0"/>
    </radialGradient>
    <pattern id="bricks" width="64" height="48" patternUnits="userSpaceOnUse">
      <path class="mortar" d="M0 1 H64 M0 25 H64 M14 1 V25 M46 25 V48"/>
    </pattern>
    <pattern id="pebbles" width="130" height="84" patternUnits="userSpaceOnUse">
      <path class="pebble" d="M14 16 h12 M74 30 h4 M44 62 h8 M104 70 h10 M110 10 h1"/>
    </pattern>
  </defs>
}

view Valley(right: Int) {
  <rect fill="url(#sky)" x="-600" y="-900" width={right + 1200} height="900"/>
  <circle class="sun" cx="-200" cy="-256" r="26"/>
  for x in [-190, right + 200] {
    <g transform="translate({x} 0)">
      <path class="peak" d="M-260 0 L-110 -170 L-66 -130 L0 -226 L170 0 Z"/>
      <path class="snow" d="M-33 -178 L0 -226 L39 -174 L16 -184 L3 -168 L-13 -186 Z"/>
      <ellipse class="meadow" cy="20" rx="330" ry="84"/>
    </g>
  }
}

view Hill(right: Int, top: Int) {
  live crest = "M-92 {top + 20} C-92 {top - 66} -30 {top - 68} {right / 2} {top - 70}"
    + " S{right + 92} {top - 66} {right + 92} {top + 20}"
  live outline = "{@crest} V0 H{right + 600} V200 H-600 V0 H-92 Z"

  for x in [20, 54, right * 3 / 4, right - 24] {
    <path
      class="fir"
      transform="translate({x} {top - 52 - x % 7})"
      d="M-18 0 L-8 -20 H-14 L-5 -36 H-9 L0 -56 L9 -36 H5 L14 -20 H8 L18 0 Z"
    />
  }
  <Cow x={right / 2} y={top - 74}/>
  <path class="rock" d={@outline}/>
  <path fill="url(#pebbles)" d={@outline}/>
  <path class="turf" d="{@crest} M-600 4 H-98 M{right + 98} 4 H{right + 600}"/>
}

view Cow(x: Int, y: Int) {
  <g class="cow" transform="translate({x} {y})">
    <path class="legs" d="M-13 -12 V0 M-7 -12 V0 M8 -12 V0 M13 -12 V0 M-17 -26 q-6 4 -5 14"/>
    <rect class="hide" x="-18" y="-30" width="36" height="20" rx="8"/>
    <path class="patch" d="M-10 -30 h13 q0 11 -7 11 t-6 -11 M6 -10 q0 -9 8 -8 l1 6 Z"/>
    <g class="head">
      <rect class="patch" x="14" y="-33" width="13" height="17" rx="5"/>
      <rect class="muzzle" x="15" y="-22" width="13" height="8" rx="4"/>
    </g>
  </g>
}

view Vault(right: Int, top: Int) {
  live wall = "M-62 0 V{top + 16} Q-62 {top - 30} 10 {top - 32} H{right - 10}"
    + " Q{right + 62} {top - 30} {right + 62} {top + 16} V0 Z"

  <path class="vault" d={@wall}/>
  <path fill="url(#bricks)" d={@wall}/>
  for x in 50..right by 200 {
    <g transform="translate({x} {top - 32})">
      <ellipse fill="url(#glow)" cy="64" rx="110" ry="84"/>
      <path class="cord" d="M0 0 V12"/>
      <circle class="bulb" cy="22" r="6"/>
      <path class="shade" d="M-13 21 Q0 2 13 21 Z"/>
    </g>
  }
  <path class="sleepers" d="M-56 4 H{right + 60}"/>
  <path class="rail" d="M-60 -1 H{right + 60}"/>
}

view Hatch() {
  <g transform={point_of(hatch).translation()}>
    <rect class="opening" x="-96" y="-56" width="38" height="60"/>
    <path class="posts" d="M-236 8 V84 M-136 8 V84 M-236 70 L-136 14 M-99 -57 H-55"/>
    <rect class="belt" x="-600" width="642" height="12" rx="6"/>
    <path class="rollers" d="M36 6 H-600"/>
    <Sign x={-186} y={36} words="HATCH"/>
  </g>
}

view Chute(shape: Layout) {
  live x = chute_x(shape) + 76

  <path class="pipe" d="M{@x} {ceiling_y(shape) + 76} V-86 q0 30 44 30"/>
  for tier in 0..shape.tiers() {
    <g transform={point_of(Spot { column: shape.chute_column(), tier }).translation()}>
      <path class="mouth" d="M64 -40 q-20 2 -20 30 t20 30 Z"/>
      <path class="slide" d="M-40 0 L64 14 V26 L-40 20 Z"/>
      <text class="stencil" x="2" y="17" transform="rotate(5)">"CHUTE"</text>
    </g>
  }
}

view Sign(x: Int, y: Int, words: Str) {
  <rect class="sign" x={x - 32} y={y - 14} width="64" height="20" rx="3"/>
  <text class="stencil" x={x} y={y}>{words}</text>
}
