// The link to My cave, for the player to copy.
import browser
import icons { Icon }
import router
import widgets/dialog
import ./game
import ./link

pub view Sharing(on.close) {
  var page_address = "{window.origin}{router.url.cut('#').0}"
  var outcome = ""
  live address =
    game.my_puzzle.solution.map(plan => "{@page_address}#{link.write(game.my_design, plan)}")

  // Another tab may redesign the cave meanwhile.
  task close_when_unsolved {
    run while @address is none

    on.close()
  }

  action copy_link() {
    skip if running

    is_copied = await Clipboard.write(@address else return)
    @outcome = if is_copied { "Copied." } else { "Select the link, and copy it by hand." }
  }

  <dialog.Dialog aria-label="Share my cave" on.close={on.close()}>
    <div class="stack">
      <h2>"Share my cave"</h2>
      <p>
        "This link holds your design and your solution as they are now. "
        "Whoever opens it starts with no cards, and has your par to match."
      </p>
      <label>"Link" <input readonly value={@address else ""}/></label>
      <div class="row">
        <p class="muted" role="status">{@outcome}</p>
        <button class="end" on.click={on.close()}>"Close"</button>
        <button class="primary" autofocus on.click={copy_link()}>
          <Icon name={icons.link}/>"Copy link"
        </button>
      </div>
    </div>
  </dialog.Dialog>
}
