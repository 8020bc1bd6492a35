import widgets/tabs
import widgets/tooltips
import ./brief { Brief }
import ./editor { Editor }
import ./game
import ./masthead { Masthead }
import ./playback
import ./report { Report }
import ./stage { Stage }

view Page() {
  <main>
    <Masthead/>
    <tabs.Panel id="seasons" class="season">
      <div class="cave-side" key={game.season_index}>
        <Brief/>
        <Stage/>
      </div>
      <Editor key={game.season_index}/>
    </tabs.Panel>
    if playback.is_report_open { <Report/> }
    <tooltips.Tooltips/>
  </main>
}
