# The Minotaur's Musical Maze

A maze that you play as an instrument. Visitors walk with their right hand on the wall, pass one panel on each beat, and ring whatever hangs there. A panel is one side of one wall. Every closed circuit is a tune, colored by its length, so one wall can split a long tune in two, or join two into one. The page synthesizes all of its sound.

It's written in Stet, whose pages are experimental. It has only been tried in Chromium.

    stet run --watch                  # serves the page
    stet prove --thorough             # proves the claims
    stet test --thorough --scripts    # runs the tests, some of which need Chromium and node

## Using it

Press **Play**. Everything else works while the music goes on.

- **Walls.** Point at a gap or a wall to see which tunes would split or join. Click to build or remove it. Drag a wall to move it with its chimes, or drag from a gap to lay a run. Escape cancels a drag. On a touch screen, the preview shows while your finger is down.
- **Chimes.** Choose a material and a note, and click either side of a wall. Click again to take it down, or drag it elsewhere.
- **Visitors.** A tune with no visitor is dotted, and silent. Invite one from the list of tunes, or click a panel. Point at a tune in the list, or tab to it, to see it in the maze. Several on one tune make a round. The maze holds twelve.
- **Keep tunes playing.** When a change of walls shuts a chime that you were hearing away from every visitor, a new visitor comes to its tune. The preview shows them faintly. The checkbox among the tools turns this off, until the page is next opened.
- **Scores.** Each listed tune has a button that opens its score, with a row for each note and a column for each beat. Click a cell to hang that note in the chosen material, or to take it down. Or type the tune as a line, such as `CDE | g.C'`, and press Enter. Six buttons shift, reverse, transpose or recast the whole tune.
- **Mazes** has some to start from, and your earlier ones. **Share** makes a link, and **Help** lists the keys.

## The rules, and how each is kept

The proofs cover the rules' own code, for every maze. These gaps apply to all of them:

- That the page turns your clicks and keys into the right edits, and draws and sounds the results, is only tested.
- A "change of walls" here means building, removing or dragging them. Undo and Redo have their own rule, and can move a visitor, take one away or silence a tune.
- Reading order, from the top left, is only tested. It settles a tie between walls, and which panel is a tune's beat 1.

**Every side of every wall belongs to exactly one circuit, whose length in beats equals its panel count.**

- Proved: the search for circuits always finishes, and puts each side of each wall in exactly one (`circuits.stet`). A beat moves each visitor to the next panel (`piece.stet`), and they're first back where they began after as many beats as their circuit has panels (`visitors.stet`).
- Proved: a visitor has their wall on their right (`grid.stet`). At a post, their hand goes clockwise to the first wall that it meets. No step leads into a closed room or out of one (`maze.stet`).
- Only tested: the lengths that the page shows, each length's color, and the tempo.

**The previewed split or join is what really happens.**

- Proved: each edit changes just the walls and chimes that it names, and a moved wall takes its chimes along. Building a wall, or moving a wall or a chime, never loses a chime or adds one (`piece.stet`).
- Proved: the tunes that are worked out for an edit's preview are exactly those that the edit ends and begins (`forecast.stet`, `piece.stet`).
- Proved: pressing the mouse button where you're already pointing doesn't change the previewed edit, even if you're carrying a wall or a chime (`hand.stet`).
- Only tested: which edit a gesture means, that it's still the same one when you let go, and the preview's words, its drawing and its label's place. `preview.tests` compares the drawing with the result for splits, joins, removals, dragged walls and runs, and for random edits to twelve mazes.
- Only tested: that a click or a tap does what its preview showed, however the page has scrolled or shifted, and that the minotaur's words never move the maze (`shifting.tests`). No test zooms the page, or uses a pen.

**A visitor whose wall is removed moves to the nearest remaining one.**

- Proved: no change of walls loses a visitor. One whose wall still stands stays put, and any other goes to the nearest wall, if any is left (`piece.stet`).
- Proved: they take the side that faces them. Of equally near walls, they take the one that's the shortest step away, and then the first in reading order. The move never takes them into or out of a room that's closed after the change (`visitors.stet`).
- Distance runs straight from the visitor's place, a quarter of a panel out from its middle, to a wall's closest point.
- Proved: an invitation adds one visitor, if the wall stands and the maze has room, and a dismissal takes one from the chosen panel. Neither moves anyone else (`piece.stet`).

**Keep tunes playing leaves the walls, the chimes and the old visitors just where they'd be without it.**

- Proved: an edit gives the same maze and the same visitors either way, and then adds the newcomers. There are none if it's off, or if the edit isn't a build, a removal or a drag of walls (`newcomers.stet`).
- Only tested: the checkbox, that the walls and their newcomers are one step of Undo, and that Undo, Redo, a link and a score invite nobody (`keep_playing.tests`).

**A newcomer never comes to a tune that has a visitor, or that has no chime that you were hearing.**

- Proved: a newcomer comes only to a tune that has no visitor once the others have moved, and that has a chime whose tune had one just before. They come alone, to its last beat (`newcomers.stet`).
- Proved: with Keep tunes playing on, every chime that was being heard is still in a tune with a visitor after a change of walls, unless its wall was removed or the maze ends up full (`newcomers.stet`). No maze has more than twelve visitors (`piece.stet`).
- Only tested: which tunes go without when the maze fills up, and how many (`newcomers.tests`, against a slow model that plays the music), the faint visitors, and the minotaur's words.

**Visitors sound whatever hangs where they pass.**

- Proved: the chimes struck on a beat are exactly those on the visitors' panels, once each (`piece.stet`).
- Only tested: the pitch and timing of the notes that go to the speaker (`speaker.tests`), and the sound itself. `test/sound.mjs` records the built page in Chromium. It checks that each material is heard at its pitch and dies away, and that a tune's notes come from their side, within a quarter of a beat. `test/busy_sound.mjs` checks that the busiest mazes ring every chime with at most 250 sine waves at once, and that no notes pile up while the browser has stopped the sound. No test judges whether the chimes sound good.
- Only tested: that chimes are heard once each, in the order that their visitor passes them. `player.tests` mixes Play, Pause, Play one beat and changes of tempo, and `test/order.mjs` checks the order after the browser has stopped the sound.

**The score is what's heard.**

- Proved: a tune's melody has a beat for each panel, in the order that a visitor passes them, and each beat holds just what hangs on its panel (`melody.stet`). Looking up a panel's tune finds the right one, unless its wall is gone (`circuits.stet`).
- Only tested: the grid's drawing of that melody, its visitors, the lit panel, and when a score follows the walls or closes (`score.tests`, `staff.tests`).

**Writing in a score changes only that tune's chimes.**

- Proved: writing a melody puts each beat's chime or rest on its panel, and changes no wall, no visitor and no other panel (`piece.stet`). A cell hangs its chime, or takes that very one down, and changes no other beat (`melody.stet`).
- Proved: a line is refused at its first stray character, or else if it has too many beats, and never otherwise. Each beat gets the line's note, and a short line repeats or ends in rests, as you chose. An unchanged note keeps its material, and the others take the chosen one (`line.stet`).
- Only tested: the words of a refusal, when the line keeps what you typed and when it follows the tune, and that a change is one step of Undo, saved and shared (`scribe.tests`).

**Writing a tune's own line back changes nothing, and none of the six buttons loses or adds a chime.**

- Proved: a tune's own line is accepted, and leaves the maze and its visitors as they were, whatever the material, and with or without Repeat to fill (`line.stet`, `piece.stet`).
- Proved: each button leaves as many chimes as there were, each on the beat, note and material that it should have. Only Higher with a top C, and Lower with a low C, are refused (`melody.stet`). The beat that the refusal names is only tested.

**Undo doesn't rewind the music, and a link keeps the visitors' places.**

- Proved: given how many beats have passed, Undo and Redo put each visitor where they'd have walked to in the maze that comes back (`piece.stet`).
- Proved: once a link or a save has been read, it's refused only if it has more than twelve visitors. Its maze is unchanged, and each visitor keeps their panel, or goes to the nearest wall if theirs is missing (`piece.stet`).
- Only tested: Undo's history and its count of the beats, and writing and reading a link.

**A maze that you made isn't lost when another replaces it.**

- Proved: a maze that's set aside goes first among your earlier ones. The 29 newest of the others stay, apart from any copy of it (`shelf.stet`).
- Only tested: that a maze is set aside whenever it should be, and the saving itself. `saving.tests` mixes edits, presets, earlier mazes, links, Back, Undo, Redo and reloads in two tabs.
- Only tested: which mazes count as copies.

**With a score beside the maze, neither the maze nor the minotaur covers a tool or a listed tune, and every row can be written on with the whole maze in view.**

- Only tested: `layout.tests` scrolls to the bottom of the page in eight laptop windows, and in drawn sizes from a phone on its side to an upright tablet. It also clicks the tools, and tabs through them. No test zooms the page or enlarges its text.

The keys, and what stays in view on a small screen, are only tested too. Any index or sum in the code that isn't proved safe is checked as the page runs.

## Limits

- Mazes that differ only in where their visitors stand count as one, even if that changes which tunes play.
- Opening one of thirty earlier mazes can push out the oldest.
- A save that can't be read is dropped.
- A long rest can stall the music in a hidden tab.
- A pinch on the maze is a drag, and doesn't zoom.
- A double click on a wall removes it and builds a bare one.
- A run that's dragged from a post includes whichever gap was nearest.
- A chime that's hung after a visitor has stepped onto its panel waits for the next pass.
- Changes of tempo with no other change between them are one step of Undo.

## Where the brief was silent

- A wall that's dragged counts as removed from its old place, so its visitors don't ride along.
- If the last wall goes, the visitors wait where they are, and go to the next one that's built.
- Undo and Redo don't count as removing walls. They put each visitor where they'd be by now in the restored maze, which keeps a round in step.
- A preview's label goes as near to its gap as it can without covering a newcomer, or a tune of up to 24 beats that it announces. If there's no such place, it covers as few of their panels as it can.
- Hue goes by length, and lengths take turns at four shades, so any two within six beats differ in shade. Long tunes that are eight beats apart, such as 56 and 64, still look alike.
- A chime is spelled as in a score's line, with its flat. A low one is also dark.
- When the maze moves under a mouse that's at rest, the preview follows to what's under it now, unless the arrow keys put it where it is. Either way, a click does what's previewed. A press becomes a drag only when the pointer itself moves.
- The minotaur's words have a place of one height. Long ones are set smaller to fit it, and the very longest scroll.
- A click on a visitor means whoever was there when the button went down.
- A note that was due still rings after Pause. Play one beat waits for it, and rings a tenth of a second later.
- At most 48 notes ring at once, and the oldest is faded out to make room. If the browser stops the sound, as for a call, the visitors walk on in silence until Pause or Play wakes it.
- The page opens with the maze that was changed last, in any tab. A shared maze replaces it only once you change something, and Back shows yours again.
- When a preset, a changed link or another tab replaces a maze of yours, it goes to **Your earlier mazes**, which has the last thirty. So it does when you undo or redo the opening of a maze. Changing your maze, even by way of a link to it, or undoing a change, sets nothing aside.

When walls change, with Keep tunes playing on:

- Visitors who have lost their wall move first. Then one newcomer starts on the last beat of each tune that has no visitor, and has a chime whose tune had one just before. That chime may have come on a dragged wall.
- The walls and their newcomers are one step of Undo. Nothing else invites anyone unasked, and the checkbox is no part of a maze, a link or Undo.
- The maze still holds only twelve visitors, and nobody is sent home to make room. If there's too little, the longest tunes get their newcomers first, in the order of the list of tunes, and the minotaur says how many fall silent. They stay silent if room is made later.

In a score:

- The maze is pinned beside it, or on an upright phone or a narrow upright tablet, above it.
- In a window that's wider than it's tall, as on a laptop or a phone that's on its side, the tools and then the tunes go below the score, and scroll past the maze. So the maze never scrolls away, and it's made smaller if it and the minotaur wouldn't fit the window.
- On a phone or an upright tablet, Play and Undo are pinned too, in a bar at the top. If that's too narrow for them, the tempo, Mazes, Share and Help go in a row above it that scrolls away.
- In the grid, the arrows, Home, End, Page Up and Page Down move, and Enter or Space clicks.
- Beat 1 is the tune's first panel in reading order. After each change of walls, the score goes with the panel that was beat 1 just before it. So if a join gives it a new beat 1, Undo leaves it with the tune that has that one.
- It closes when that panel's wall is gone, even by Undo or Redo, and when Mazes, a link or Back opens another maze. Undoing or redoing such an opening counts as a change of walls.
- The line is shown in groups of four beats. Spaces and bars mean nothing even inside a note, so `C '` is top C, and a line of nothing else is empty.
- The line follows the tune unless you've changed its text since it was last written. Changing it back to the tune's own line, as by Backspace or Ctrl+Z, makes it follow again.
- A line that's too long is refused even with Repeat to fill on. That setting stays as it is from one score to the next.
- The cells and the six buttons act on the tune, and not on a line that's typed but not yet written. The button of the score that's already open keeps that line too.
- A cell sounds its chime even while the music plays, but not when it takes one down.

## The code

It's all in site/src, apart from the scripts in test/. site/src/proofs has the lemmas about the nearest wall, proofs/found has what `stet prove` saves, and saved/ has the stored types that `stet accept` records.

| Layer | Files |
|-|-|
| Rules, with no state | `grid`, `chime`, `maze`, `circuits`, `forecast`, `visitors`, `melody`, `line`, `piece`, `newcomers`, `song`, `shelf` |
| Other plain functions | `hand` (gestures), `shapes`, `label`, `words`, `voices`, `presets`, `song_code` |
| State and effects | `studio`, `player`, `editor`, `scribe` (the open score), `keys`, `speaker`, `saving` |
| Views | `app`, `board`, `preview`, `crowd`, `figures`, `tunes`, `score`, `staff` (its grid), `toolbox`, `controls`, `sharing`, `help` |

It uses Stet's look, icons, menus, dialogs, toasts, tooltips, shortcuts, storage and extra/undo. It leaves out extra/zoomable, whose drag and arrow keys would fight those that move walls; extra/data_table, since the tunes are a short list with nothing to sort or filter; its grid, which edits records' fields as text, where a score's cells are switches in as many columns as there are beats; widgets/list_keys, which moves along only one axis; extra/panes, since on a phone the score scrolls with the page under the maze; and tabs, since the tools have no panels of their own.
