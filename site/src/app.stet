// The Minotaur's Musical Maze: visitors follow the walls, and ring the chimes that they pass.
import widgets/toasts
import widgets/tooltips
import ./board { Board }
import ./controls { SongControls, Transport }
import ./editor
import ./figures { Minotaur }
import ./keys
import ./speaker { Speaker, WebAudio }
import ./toolbox { Toolbox }
import ./tunes { Tunes }

with Speaker = WebAudio {}

view Page() {
  <div class="page dark" on.keydown={keys.press_on_page(event)}>
    <header>
      <h1>"The Minotaur's Musical Maze"</h1>
      <Transport/>
      <SongControls/>
    </header>
    <main>
      <div class="stage">
        <Board/>
        <div class="host">
          <Minotaur/>
          <p class="speech" aria-live={if editor.is_steering { "polite" } else { "off" }}>
            {editor.speech}
          </p>
        </div>
      </div>
      <aside>
        <Toolbox/>
        <Tunes/>
      </aside>
    </main>
    <toasts.ToastList/>
    <tooltips.Tooltips/>
  </div>
}
