// The buttons that only My cave has.
import icons { Icon }
import ./designer { Designer }
import ./game
import ./playback
import ./sharing { Sharing }

type Tool = design | share

pub view OwnerTools() {
  var tool: Tool? = none

  // The season waits, or its report could open on top of the tool.
  fn open(chosen: Tool) {
    playback.pause()
    @tool = chosen
  }

  <button class="small" on.click={open(:design)}><Icon name={icons.pencil_ruler}/>"Design"</button>
  <button class="small" disabled={game.my_puzzle.solution is none} on.click={open(:share)}>
    <Icon name={icons.share_2}/>"Share"
  </button>
  match @tool {
    some(:design) => <Designer on.close={@tool = none}/>
    some(:share) => <Sharing on.close={@tool = none}/>
    none => {}
  }
}
