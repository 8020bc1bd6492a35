import router
import widgets/shortcuts
import widgets/tabs
import widgets/toasts
import widgets/tooltips
import ./brief { Brief }
import ./commands
import ./editor { Editor }
import ./game
import ./help { Help, Reminder }
import ./masthead { Masthead }
import ./notices
import ./owner_tools { OwnerTools }
import ./playback
import ./report { Report }
import ./saving
import ./stage { Stage }
import ./stillness { Unshrinking }

// No edit and no tasting is saved while a practice copy is open, whichever control is used.
claim before game.save_plan(_) { not game.is_practice }
claim before game.award(_) { not game.is_practice }

claim never uses Storage.set except [
  game.save_plan,
  game.award,
  game.open_puzzle,
  saving.accept_loss,
  game.redesign,
  game.open_link,
]

task follow_link {
  restart on router.fragment()

  code = router.fragment()
  if code.is_empty() { return }
  notices.withdraw_bad_link()
  game.open_link(code) catch bad { notices.tell_of_bad_link(bad) }

  // The link leaves the address, or a reload would follow it again.
  router.replace(Href.on_this_site(router.url.cut('#').0) else "/")
}

view Page() {
  var listener = shortcuts.Listener()

  <main on.keydown={if @listener.press(event, commands.all) is some(it) { commands.obey(it) }}>
    <Masthead/>
    <tabs.Panel id="seasons" class="season">
      <div class="cave-side" key={game.puzzle.id}>
        <Brief>
          if game.maker == :player { <OwnerTools/> }
          <Help/>
        </Brief>
        <Unshrinking key={game.edition}><Stage/></Unshrinking>
        <Reminder/>
      </div>
      <Editor key={game.puzzle.id}/>
    </tabs.Panel>
    if playback.is_report_open { <Report/> }
    <toasts.ToastList/>
    <tooltips.Tooltips/>
  </main>
}
