// The Minotaur's Musical Maze: visitors follow the walls, and ring the chimes that they pass.
import widgets/toasts
import widgets/tooltips
import ./board { Board }
import ./controls { SongControls, Transport }
import ./editor
import ./figures { Minotaur }
import ./keys
import ./score { Score }
import ./scribe
import ./speaker { Speaker, WebAudio }
import ./speech
import ./toolbox { Toolbox }
import ./tunes { Tunes }

with Speaker = WebAudio {}

view Page() {
  <div class="page dark" on.keydown={keys.press_on_page(event)}>
    <header class.scoring={scribe.scored is not none}>
      <h1>"The Minotaur's Musical Maze"</h1>
      <div class="controls">
        <Transport/>
        <SongControls/>
      </div>
    </header>
    <main class.scoring={scribe.scored is not none}>
      <div class="stage">
        <div class="board"><Board/></div>
        <div class="host">
          <Minotaur/>
          <p
            class="speech"
            style.--letters={speech.text.size}
            aria-live={if editor.is_steering { "polite" } else { "off" }}
          >
            {speech.text}
          </p>
        </div>
      </div>
      if scribe.scored is some(circuit) { <Score key={scribe.scores_opened} circuit={circuit}/> }
      <aside>
        <Toolbox/>
        <Tunes/>
      </aside>
    </main>
    <toasts.ToastList/>
    <tooltips.Tooltips/>
  </div>
}
