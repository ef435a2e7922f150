// The Minotaur's Musical Maze: visitors follow the walls, and ring the chimes that they pass.
import widgets/tooltips
import ./board { Board }
import ./controls { Transport }
import ./figures { Minotaur }
import ./speaker { Speaker, WebAudio }

with Speaker = WebAudio {}

view Page() {
  <div class="page dark">
    <header>
      <h1>"The Minotaur's Musical Maze"</h1>
      <Transport/>
    </header>
    <main>
      <div class="stage">
        <Board/>
        <Minotaur/>
      </div>
    </main>
    <tooltips.Tooltips/>
  </div>
}
