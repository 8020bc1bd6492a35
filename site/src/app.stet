import router
import widgets/shortcuts
import widgets/tabs
import widgets/toasts
import widgets/tooltips
import ./brief { Brief }
import ./commands
import ./editor { Editor }
import ./game
import ./help { Help, Reminder }
import ./masthead { Masthead }
import ./owner_tools { OwnerTools }
import ./playback
import ./report { Report }
import ./saving
import ./stage { Stage }
import ./stillness { Unshrinking }

// No edit and no tasting is saved while a practice copy is open, whichever control is used.
claim before game.save_plan(_) { not game.is_practice }
claim before game.award(_) { not game.is_practice }

claim never uses Storage.set except [
  game.save_plan,
  game.award,
  game.open_season,
  saving.accept_loss,
  game.redesign,
  game.open_link,
]

view Page() {
  var listener = shortcuts.Listener()

  task tell_of_lost_work {
    run while saving.progress.has_lost_work

    // Only a toast that has a button can be waited for. Its × counts as an answer too.
    notice = "Some of your saved work couldn't be read, and has been left out."
    _ = await toasts.show_with_button(notice, "OK", kind: :warning, duration: 0s)
    saving.accept_loss()
  }

  task tell_of_dropped_work {
    run while saving.has_dropped_work

    notice = "Another tab changed the same cave first, so your change wasn't kept."
    _ = await toasts.show_with_button(notice, "OK", kind: :warning, duration: 0s)
    saving.accept_drop()
  }

  action tell_of_bad_link(notice: Text) {
    restart if running

    _ = await toasts.show_with_button(notice, "OK", kind: :error, duration: 0s)
  }

  task follow_link {
    restart on router.fragment()

    code = router.fragment()
    if code.is_empty() { return }
    tell_of_bad_link.stop()
    game.open_link(code) catch bad { tell_of_bad_link(bad.notice()) }

    // The link leaves the address, or a reload would follow it again.
    router.replace(Href.on_this_site(router.url.cut('#').0) else "/")
  }

  <main
    on.keydown={if @listener.press(event, commands.all) is some(order) { commands.obey(order) }}
  >
    <Masthead/>
    <tabs.Panel id="seasons" class="season">
      <div class="cave-side" key={game.puzzle.id}>
        <Brief>
          if game.maker == :player { <OwnerTools/> }
          <Help/>
        </Brief>
        <Unshrinking key={game.edition}><Stage/></Unshrinking>
        <Reminder/>
      </div>
      <Editor key={game.puzzle.id}/>
    </tabs.Panel>
    if playback.is_report_open { <Report/> }
    <toasts.ToastList/>
    <tooltips.Tooltips/>
  </main>
}
