// The minotaur explains his maze.
import widgets/dialog
import widgets/shortcuts
import ./figures { Minotaur }
import ./keys
import ./piece { max_visitors }

pub view HelpDialog(on.close) {
  <dialog.Dialog class="help" aria-label="How my maze works" on.close={on.close()}>
    <div class="stack">
      <div class="row">
        <Minotaur/>
        <h2>"How my maze works"</h2>
        <button class="end" on.click={on.close()}>"Close"</button>
      </div>
      <div class="columns">
        <div class="stack wide">
          <p>
            "My visitors keep their right hand on the wall. They pass one panel on each beat, and ring whatever I've hung there. Every wall has two panels, one on each side. A low chime is dark, with a small letter, and a high one is bright, with a capital."
          </p>
          <p>
            "Sooner or later they're back where they began, and that circuit is a tune. Short tunes are red and gold, and long ones blue and violet. A dotted one has no visitor, so it's silent."
          </p>
          <p>
            "Close off a passage, and one tune splits into two. Bridge two separate walls, and their tunes join. Put several visitors on one tune, and you have a round."
          </p>
          <p>
            "While Keep tunes playing is on, I look after the chimes that you were hearing. If a change of walls leaves one in a tune with no visitor, I invite a new one to its last beat, unless my maze has {max_visitors} already. Turn it off, and I invite nobody unasked."
          </p>
          <p class="muted">
            "With the focus on the maze, the arrows move my hand, T turns it and F flips it to the wall's other side. Enter clicks. M picks up a wall or a chime, and Escape puts it back."
          </p>
        </div>
        <shortcuts.Sheet commands={keys.bindings}/>
      </div>
      <ScoreHelp/>
    </div>
  </dialog.Dialog>
}

view ScoreHelp() {
  <h3>"Writing in a score"</h3>
  <p>
    "The pencil beside a tune opens its score, with a row for each note and a column for each beat. Point at a column, and I'll light its panel. Click a cell to hang that note in the chosen material, and again to take it down."
  </p>
  <p>
    "Or type the tune in its line: "
    <code>"cdefgab"</code>
    " for the low notes, "
    <code>"CDEFGAB"</code>
    " for the high, "
    <code>"C'"</code>
    " for top C, and a dot for a rest. The tuning supplies the flats, and spaces and | mean nothing. Write, or Enter, replaces the whole tune, and Escape drops what you've typed. A short line ends in rests, unless Repeat to fill is on. A note that you leave as it is keeps its material."
  </p>
  <p>
    "Earlier and Later move every chime one beat, and Backward reverses them. Higher and Lower move every note one row. Recast gives every chime the chosen material."
  </p>
  <p class="muted">
    "In the grid, the arrows, Home, End, Page Up and Page Down move from cell to cell, and Enter clicks."
  </p>
}
