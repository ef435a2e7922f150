# The Minotaur's Musical Maze

This web page is a maze that you play as an instrument. You hang chimes on its walls, and visitors ring them as they walk past with their right hand on the wall. Each side of a wall is a *panel*, and a visitor passes one panel on each beat. Sooner or later they're back where they began, and that circuit is a *tune*. So one new wall can split a long tune in two, or join two into one, while the music goes on. The page synthesizes all of its sound.

## Make some music

The page is written in Stet, whose pages are experimental, and it has only been tried in Chromium. Run this in the project's folder, and open the address that it prints.

    stet run --watch

You'll see the first maze, which has seven tunes. If you've played before, choose **Ariadne's thread** under **Mazes** to get it back.

1. Press **Play**. Six visitors begin to walk, and five of the tunes sound.
2. Find where the spiral's wall ends, in the middle of the maze, and point at the gap just to the left of that tip. A label says "Split 48 → 44 + 6".
3. Click to build a wall there. The tune of 48 beats becomes two, and a new visitor comes to play the short one.
4. Find the tune of 14 beats in the list of tunes. It has no chimes and no visitor yet. Click its pencil to open its score.
5. Replace the dots in the score's line with `CDE | g.C'`, and press Enter. Five chimes appear on the walls at the bottom right. Small letters are low notes, capitals are high ones, `C'` is top C, and a dot is a rest.
6. Click the last button in that tune's row of the list, which invites a visitor. They play your line every 14 beats.

**Undo** takes back any of those changes. **Mazes** has others to start from, **Share** makes a link to yours, and **Help** lists the keys.

## What's proved, and what's only tested

    stet prove --thorough             # proves the claims
    stet test --thorough --scripts    # runs the tests, some of which need Chromium and node

The proofs cover the code of the rules, for every maze. That the page turns your clicks and keys into the right edits, and draws and sounds the results, is only tested. Any index or sum that isn't proved safe is checked as the page runs.

Here and below, a *change of walls* means building, removing or dragging them, and not Undo or Redo.

### Proved

- **Every side of every wall belongs to exactly one tune,** and the search for tunes always finishes. A beat moves each visitor to the next panel, and they're first back after as many beats as their tune has panels. They have their wall on their right, turn at a post to the first wall that their hand meets clockwise, and never step into or out of a closed room (`circuits`, `piece`, `visitors`, `grid`, `maze`).
- **The tunes that are worked out for a preview are exactly those that its edit ends and begins.** Each edit changes just the walls and chimes that it names, and a moved wall takes its chimes along. Building a wall, or moving a wall or a chime, never loses or adds a chime. Pressing where you're already pointing doesn't change the previewed edit, even if you're carrying something (`forecast`, `piece`, `hand`).
- **No change of walls loses a visitor.** One whose wall still stands stays put, and any other goes to the facing side of the nearest wall, if any is left. A tie goes to the shortest step, and then to reading order. The move never takes them into or out of a room that's closed after the change (`piece`, `visitors`).
- **An invitation adds one visitor,** if the wall stands and the maze has room, and a dismissal takes one from the chosen panel. Neither moves anyone else, and no maze has more than twelve (`piece`).
- **Keep tunes playing only adds newcomers,** and only while it's on and after a change of walls. The walls, the chimes and the old visitors end up just where they would without it. Each newcomer comes alone to the last beat of a tune that has no visitor, and has a chime that was being heard. Every such chime is then still in a tune with a visitor, unless its wall was removed or the maze is full (`newcomers`).
- **The chimes that are struck on a beat are exactly those on the visitors' panels,** once each (`piece`).
- **A score's melody holds just what hangs on its tune's panels,** in the order that they're passed, and looking up a panel's tune finds the right one unless its wall is gone. Writing a melody puts each chime or rest on its panel, and changes nothing else. A cell hangs its chime or takes that very one down, and changes no other beat (`melody`, `circuits`, `piece`).
- **A line is refused at its first stray character, or else if it's too long, and never otherwise.** Each beat gets the line's note, and a short line repeats or ends in rests, as you chose. An unchanged note keeps its material, and the others take the chosen one. Writing a tune's own line back is accepted, and changes nothing (`line`, `piece`).
- **None of a score's six buttons loses or adds a chime,** and each chime gets the beat, note and material that it should. Only Higher with a top C, and Lower with a low C, are refused (`melody`).
- **Undo and Redo put each visitor where they'd have walked to,** given how many beats have passed (`piece`).
- **A link or a save that has been read is refused only if it has more than twelve visitors.** Its maze is unchanged, and each visitor keeps their panel, or goes to the nearest wall if theirs is missing (`piece`).
- **A maze that's set aside goes first among your earlier ones,** and the 29 newest of the others stay, apart from any copy of it (`shelf`).

### Only tested

- **Tunes.** Tests check the lengths and colors that are shown, the tempo, and reading order, which settles ties and each tune's beat 1.
- **Gestures.** They check the keys, which edit a gesture means, and that letting go makes the previewed one however the page has shifted. They also check the preview's drawing, its label and the minotaur's words.
- **Newcomers.** They check the checkbox, what invites nobody, and which tunes go without in a full maze, against a slow model that plays the music.
- **Sound.** They check each note's pitch and timing, and that chimes ring once each and in order. The scripts in test/ record Chromium, to check that each material is heard at its pitch, from its side and within a quarter of a beat, and dies away. They also check that the busiest mazes ring every chime with at most 250 sine waves, and that notes neither pile up nor swap when the browser stops the sound.
- **Scores.** They check the grid, the lit panel, when the score and its line follow the tune, and what a refusal says.
- **Undo and saving.** They check the history and its count of beats, writing and reading links and saves, which mazes count as copies, and that a maze is set aside whenever it should be, even with two tabs open.
- **Layout.** In windows from a phone to a large screen, they check that neither the maze nor the minotaur covers a tool or a listed tune, and that a score can be written with the whole maze in view.

No test zooms the page, enlarges its text, uses a pen, or judges whether the chimes sound good.

## The finer rules and limits

### Listening

- A tune with no visitor is dotted and silent, and several visitors on one tune make a round. Point at a tune in the list, or tab to it, to see it in the maze.
- A tune's hue goes by its length. Lengths take turns at four shades, so any two within six beats differ in shade, but long ones that are eight apart, such as 56 and 64, look alike.
- A note that was due still rings after Pause. Play one beat waits for it, and rings a tenth of a second later.
- At most 48 notes ring at once, and the oldest fades out to make room.
- If the browser stops the sound, as for a call, the visitors walk on in silence until Pause or Play wakes it. In a hidden tab, a long rest can stall the music.

### Changing walls

- Point at a gap or a wall for a preview, and click to build or remove it. On a touch screen, the preview shows while your finger is down. A double click on a wall removes it and builds a bare one.
- Drag a wall to move it with its chimes, or drag from a gap to lay a run. A run from a post includes whichever gap was nearest. Escape cancels a drag. A pinch on the maze is a drag, and doesn't zoom.
- A click always does what's previewed. If the maze moves under a mouse that's at rest, the preview follows to what's under it, unless the arrow keys put it where it is. A press becomes a drag only when the pointer itself moves.
- A preview's label goes as near to its gap as it can without covering a newcomer, or a tune of up to 24 beats that it announces. Failing that, it covers as few of their panels as it can.
- A visitor whose wall is removed or dragged away goes to the nearest one. Distance runs straight from their place, a quarter of a panel out from its middle, to a wall's closest point. If no wall is left, they wait for the next that's built.

### Hanging chimes

- Choose a material and a note, and click either side of a wall. Click again to take the chime down, or drag it elsewhere.
- A chime is spelled as in a score's line, with its flat, and a low one is dark.
- One that's hung after a visitor has stepped onto its panel waits for the next pass.

### Inviting visitors

- Invite a visitor from the list of tunes, or click a panel with the Visitors tool. A click on a visitor sends home whoever was there when the button went down.
- **Keep tunes playing** invites newcomers when a change of walls shuts a chime that you were hearing away from every visitor, even a chime on the dragged wall. Visitors who lost their wall move first. Then one newcomer starts on the last beat of each tune that still needs one. The preview shows them faintly, and nothing else invites anyone unasked.
- Its checkbox turns that off until the page is next opened, and is no part of a maze, a link or Undo.
- The maze holds twelve visitors, and nobody is sent home to make room. If there's too little, the longest tunes get their newcomers first, in the order of the list, and the minotaur says how many fall silent. They stay silent if room is made later.

### Writing in a score

- A score has a row for each note and a column for each beat. Beat 1 is the tune's first panel in reading order, from the top left.
- Click a cell to hang its note in the chosen material, or to take it down. Hanging sounds the chime even while the music plays, and taking down doesn't. The arrows, Home, End, Page Up and Page Down move in the grid, and Enter or Space clicks.
- Six buttons shift, reverse, transpose or recast the whole tune. Like the cells, they act on the tune, and not on a line that's typed but not yet written.
- The line is shown in groups of four beats. Spaces and bars mean nothing, so `C '` is top C, and a line of nothing else is empty.
- A line that's too long is refused even with Repeat to fill on. That setting stays from one score to the next.
- The line follows the tune unless you've changed its text since it was last written. It follows again once you change it back, as by Backspace or Ctrl+Z. The pencil of the score that's already open keeps what you typed.
- Whenever the walls change, even by Undo or Redo, the score goes with the panel that was beat 1 just before, and closes if that wall is gone. So if a join gives it a new beat 1, Undo leaves it with the tune that has that one.
- It also closes when Mazes, a link or Back opens another maze. If you undo or redo an opening, it just follows the walls.

### Undoing

- Undo goes back up to 200 steps. A change of walls and its newcomers are one step, and so is a change in a score. So are changes of tempo with no other change between them.
- Undo and Redo don't rewind the music. They put each visitor where they'd be by now in the restored maze, which keeps a round in step. That can move a visitor, take one away or silence a tune.

### Saving and sharing

- The page opens with the maze that was changed last, in any tab. A save that can't be read is dropped.
- A link holds the whole maze, with its visitors' places. It replaces yours only once you change something, and Back shows yours again.
- When a preset, a changed link or another tab replaces a maze of yours, it goes to **Your earlier mazes**. So it does when you undo or redo an opening. Changing your maze, even by way of a link to it, or undoing a change, sets nothing aside.
- The last thirty are kept, so opening one of thirty can push out the oldest. Mazes that differ only in where their visitors stand count as one, even if that changes which tunes play.

### Playing in different windows

- The minotaur's words have a place of one height, so they never move the maze. Long ones are set smaller, and the very longest scroll.
- The maze is pinned beside an open score, or above it on an upright phone or a narrow upright tablet.
- In a window that's wider than it's tall, the tools and then the tunes go below the score, and scroll past the maze. The maze shrinks if it and the minotaur wouldn't fit.
- On a phone or an upright tablet, Play and Undo are pinned above a score too, in a bar. If that's too narrow, the tempo, Mazes, Share and Help go in a row above it that scrolls away.

## The code

It's in site/src, where `x.stet` may have its tests in `x.tests` and its styles in `x.css`. The top of `app.css` says which layout each window gets.

| Layer | Files |
|-|-|
| Rules, with no state | `grid`, `chime`, `maze`, `circuits`, `forecast`, `visitors`, `melody`, `line`, `piece`, `newcomers`, `song`, `shelf` |
| Other plain functions | `hand` (gestures), `timing` (the order of notes), `shapes`, `label`, `words`, `voices`, `presets`, `song_code` |
| Input | `pointer`, `keys`, `commands` (Undo, Redo and opening a maze) |
| State and effects | `editor` (the hand and its edits), `speech`, `studio` (the song and its history), `scribe` (the open score), `player`, `speaker`, `saving` |
| Views | `app`, `board`, `preview`, `crowd`, `figures`, `tint`, `tunes`, `score`, `staff` (its grid), `toolbox`, `controls`, `sharing`, `help` |
| Helpers for tests | `helpers`, `page_helpers`, `window_helpers`, `score_helpers`, `speaker_helpers` |

site/src/proofs has the lemmas about the nearest wall, proofs/found has what `stet prove` saves, and saved/ has the stored types that `stet accept` records. The spec functions, the claims' measures in `visitors.stet` and the slow model in `newcomers.tests` look like copies of the code. They're there to check it, so keep them apart from it.

The page uses Stet's look, icons, menus, dialogs, toasts, tooltips, shortcuts, storage and extra/undo. It leaves out these parts:

- extra/zoomable's drag and arrow keys would fight those that move walls.
- extra/data_table isn't needed for a short list of tunes with nothing to sort or filter. Its grid edits records' fields as text, where a score's cells are switches.
- widgets/list_keys moves along only one axis.
- extra/panes doesn't suit a phone, where the score scrolls with the page under the maze.
- Tabs aren't needed, since the tools have no panels of their own.
