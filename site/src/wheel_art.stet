// Drawings of cheese. Each kind has its own shape as well as its own colors.
import ./cheese { Kind }

data Look { radius: Int, height: Int, side: Literal, top: Literal }

table look_of(kind: Kind) -> Look {
  :chevre   => Look { radius: 27, height: 28, side: "#e4e0d6", top: "#8f9298" }
  :tomme    => Look { radius: 33, height: 27, side: "#a8917a", top: "#cdb9a0" }
  :taleggio => Look { radius: 34, height: 23, side: "#e58a4e", top: "#f6b783" }
  :brie     => Look { radius: 37, height: 18, side: "#f1e6c8", top: "#fffdf4" }
  :comte    => Look { radius: 37, height: 24, side: "#d49c38", top: "#efc768" }
  :edam     => Look { radius: 28, height: 30, side: "#cf3a30", top: "#ee6a58" }
  :bleu     => Look { radius: 30, height: 30, side: "#86a9b3", top: "#d5e4df" }
  :parmesan => Look { radius: 38, height: 33, side: "#b9812c", top: "#dcae55" }
}

// A wheel that rests on the origin.
pub view WheelArt(kind: Kind) {
  live look = look_of(kind)

  (radius, height) = (@look.radius, @look.height)

  <g class="rind">
    <path
      style.fill={@look.side}
      d="M{-radius} {-height - 4} q-4 {height / 2} 0 {height} a{radius} 6 0 0 0 {2 * radius} 0 q4 {-height / 2} 0 {-height} Z"
    />
    <ellipse style.fill={@look.top} cy={-height - 4} rx={radius} ry="6"/>
  </g>
  <path class="speckles" d="M{8 - radius} -8 h0 m6 -7 h0 M{radius - 8} -14 h0 m-6 8 h0"/>
}

// A wheel to put beside text.
pub view WheelIcon(kind: Kind) {
  <svg class="wheel-icon" viewBox="-43 -46 86 52" aria-hidden="true"><WheelArt kind={kind}/></svg>
}
