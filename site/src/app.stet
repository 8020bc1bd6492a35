import widgets/shortcuts
import widgets/tabs
import widgets/tooltips
import ./brief { Brief }
import ./commands
import ./editor { Editor }
import ./game
import ./help { Help }
import ./masthead { Masthead }
import ./playback
import ./report { Report }
import ./stage { Stage }

view Page() {
  var listener = shortcuts.Listener()

  <main
    on.keydown={if @listener.press(event, commands.all) is some(order) { commands.obey(order) }}
  >
    <Masthead/>
    <tabs.Panel id="seasons" class="season">
      <div class="cave-side" key={game.season_index}>
        <Brief/>
        <Stage/>
        <Help/>
      </div>
      <Editor key={game.season_index}/>
    </tabs.Panel>
    if playback.is_report_open { <Report/> }
    <tooltips.Tooltips/>
  </main>
}
