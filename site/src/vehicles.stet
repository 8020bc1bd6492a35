// The cart and the van.
import ./geometry { point_of }
import ./layout { Spot }

pub table Mood | face: Str {
  ready        | "M-9 -41 v6 M9 -41 v6"
  happy        | "M-14 -36 q5 -8 10 0 M4 -36 q5 -8 10 0"
  puzzled      | "M-13 -42 l7 4 l-7 4 M13 -42 l-7 4 l7 4"
  asleep       | "M-14 -38 q5 5 10 0 M4 -38 q5 5 10 0"
}

// The mast stands to the left of the cart's spot, and holds a gripper over it.
pub view Cart(spot: Spot, is_holding: Bool, mood: Mood) {
  live point = point_of(spot)

  <g class="cart glides" style.translate="{@point.x}px 0">
    <rect class="mast glides" x="-53" y="-1" width="7" height="1" style.scale="1 {74 - @point.y}"/>
    <g class="arm glides" class.closed={is_holding} style.translate="0 {@point.y}px">
      <path class="beam" d="M-10 -92 L-44 0 H44 L10 -92 Z"/>
      <path class="boom" d="M-50 -97 H0"/>
      <path class="finger left" d="M0 -94 Q-38 -94 -42 -64"/>
      <path class="finger right" d="M0 -94 Q38 -94 42 -64"/>
      <circle class="joint" cy="-96" r="7"/>
      <circle class="joint" cx="-50" cy="-97" r="6"/>
    </g>
    <rect class="body" x="-56" y="-28" width="96" height="17" rx="5"/>
    <rect class="body" x="-30" y="-57" width="60" height="44" rx="12"/>
    <rect class="screen" x="-22" y="-50" width="44" height="24" rx="8"/>
    <path class="eyes" d={mood.face}/>
    for x in [-38, 22] {
      <g transform="translate({x} -12)">
        <circle class="tire" r="9"/>
        <path class="spokes glides" d="M-6 0 H6 M0 -6 V6" style.rotate="{@point.x * 4}deg"/>
      </g>
    }
  </g>
}

pub view Van(x: Int, load: Int) {
  <g class="van" transform="translate({x} 0)">
    <path class="cab" d="M96 -70 h26 l20 28 v28 h-46 Z"/>
    <path class="window" d="M104 -63 h14 l14 20 h-28 Z"/>
    <rect class="box" y="-92" width="98" height="78" rx="7"/>
    <text class="load" x="49" y="-52">{load}</text>
    <text class="lettering" x="49" y="-34">"SHIPPED"</text>
    <circle class="tire" cx="26" cy="-12" r="11"/>
    <circle class="tire" cx="116" cy="-12" r="11"/>
  </g>
}
