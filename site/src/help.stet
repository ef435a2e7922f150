// The minotaur explains his maze.
import widgets/dialog
import widgets/shortcuts
import ./figures { Minotaur }
import ./keys

pub view HelpDialog(on.close) {
  <dialog.Dialog class="help" aria-label="How my maze works" on.close={on.close()}>
    <div class="stack">
      <div class="row">
        <Minotaur/>
        <h2>"How my maze works"</h2>
        <button class="end" on.click={on.close()}>"Close"</button>
      </div>
      <div class="columns">
        <div class="stack wide">
          <p>
            "My visitors keep their right hand on the wall. They pass one panel on each beat, and ring whatever I've hung there. Every wall has two panels, one on each side."
          </p>
          <p>
            "Sooner or later they're back where they began, and that circuit is a tune. Short tunes are red and gold, and long ones blue and violet. A dotted one has no visitor, so it's silent."
          </p>
          <p>
            "Close off a passage, and one tune splits into two. Bridge two separate walls, and their tunes join. Put several visitors on one tune, and you have a round."
          </p>
          <p class="muted">
            "With the focus on the maze, the arrows move my hand, T turns it and F flips it to the wall's other side. Enter clicks. M picks up a wall or a chime, and Escape puts it back."
          </p>
        </div>
        <shortcuts.Sheet commands={keys.commands}/>
      </div>
    </div>
  </dialog.Dialog>
}
