// The cave, as it is in one frame of the season.
import ./cave { Cave }
import ./film { Frame }
import ./geometry { chute_x, point_of, wheel_point }
import ./morning { Event }
import ./narration { wheel_name }
import ./scenery { Scenery }
import ./vehicles { Cart, Mood, Van }
import ./wheel_art { WheelArt }

// Its children are the shelves.
pub view Picture(frame: Frame, followed: Size?, children: view()) {
  live scene = frame.cave
  live happening = frame.step?.event

  <svg
    class="picture"
    class.long={@scene.layout.rows.any(shelves => shelves > 6)}
    viewBox={geometry.view_box(@scene.layout)}
    role="group"
    aria-label="The cave"
  >
    <Scenery shape={@scene.layout}/>
    children()
    <Cart
      spot={@scene.cart}
      is_holding={@scene.carried() is not none}
      mood={mood_after(@happening)}
    />
    for number in 0..@scene.wheels.size {
      <PlacedWheel scene={@scene} number={number} is_followed={followed == number}/>
    }
    <LineLength count={@scene.wheels.count(wheel => wheel.place == :waiting)}/>
    <Van
      x={chute_x(@scene.layout) + 110}
      load={@scene.wheels.count(wheel => wheel.place == :shipped)}
    />
    if @happening is some(happening) {
      <g transform={point_of(@scene.cart).translation()}><Flourish happening={happening}/></g>
    }
  </svg>
}

table mood_after(happening: Event?) -> Mood {
  some(:acted(_, :refused(_)))   => :puzzled
  some(:acted(_, :shipped(_)))   => :happy
  some(:acted(_, :tended(_, _))) => :happy
  some(:parked(_, _))            => :asleep
  else                           => :ready
}

// The label with its age is for the player. The cart can't read it.
view PlacedWheel(scene: Cave, number: Size, is_followed: Bool) {
  wheel = scene.wheels.get(number) else return
  point = wheel_point(scene, number)
  record = wheel.record

  <g
    class="wheel"
    class.gone={wheel.place == :shipped}
    class.ripe={record.age == record.kind.ripe_at}
    class.overripe={record.age > record.kind.ripe_at}
    style.translate="{point.x}px {point.y}px"
  >
    <g class="tumbler" style.rotate="{record.turns.size * 360}deg">
      <WheelArt kind={record.kind}/>
    </g>
    <circle class="age-label" cy="-12" r="11"/>
    <text class="age" y="-7">{record.age}</text>
    if is_followed {
      <path
        class="tag"
        d="M-32 -66 h64 q5 0 5 5 v11 q0 5 -5 5 H6 L0 -38 L-6 -45 H-32 q-5 0 -5 -5 v-11 q0 -5 5 -5"
      />
      <text class="wheel-name" y="-50">{wheel_name(number)}</text>
    }
  </g>
}

// A long line runs out of the picture. Its length is written under the hatch, where no wheel can
// cover it and a phone doesn't crop it.
view LineLength(count: Int) {
  if count >= 2 {
    <text class="waiting" x="-122" y="42">"{count} waiting"</text>
  }
}

// What shows for a moment by the gripper: suds, or the answer to a question.
view Flourish(happening: Event) {
  match happening {
    :acted(_, :tended(_, :wash)) => for bubble in 0..9 {
      <circle class="suds" cx={bubble * 9 - 36} cy={-58 - bubble * 17 % 29} r={5 + bubble * 5 % 4}/>
    }
    :asked(answer) => <g class="answer" class.yes={answer}>
      <rect x="14" y="-122" width="44" height="24" rx="12"/>
      <text x="36" y="-105">
        if answer { "yes" } else { "no" }
      </text>
    </g>
    else => {}
  }
}
