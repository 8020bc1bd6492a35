// The buttons that only My cave has.
import icons { Icon }
import ./designer { Designer }
import ./playback

type Tool = design

pub view OwnerTools() {
  var tool: Tool? = none

  // The season waits, or its report could open on top of the tool.
  fn open(chosen: Tool) {
    playback.pause()
    @tool = chosen
  }

  <button class="small" on.click={open(:design)}><Icon name={icons.pencil_ruler}/>"Design"</button>
  match @tool {
    some(:design) => <Designer on.close={@tool = none}/>
    none => {}
  }
}
