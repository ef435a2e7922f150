# The Minotaur's Musical Maze

A maze that you play as an instrument. Visitors walk with their right hand on the wall, pass one panel on each beat, and ring whatever hangs there. A panel is one side of one wall. Every closed circuit is a tune, colored by its length, so one wall can split a long tune in two, or join two into one. The page synthesizes all of its sound.

It's written in Stet, whose pages are experimental. It has only been tried in Chromium.

    stet run --watch                  # serves the page
    stet prove --thorough             # proves the claims
    stet test --thorough --scripts    # runs the tests, some of which need Chromium

## Using it

Press **Play**. Everything else works while the music goes on.

- **Walls.** Point at a gap or a wall to see which tunes would split or join. Click to build or remove it. Drag a wall to move it with its chimes, or drag from a gap to lay a run. Escape cancels a drag. On a touch screen, the preview shows while your finger is down.
- **Chimes.** Choose a material and a note, and click either side of a wall. Click again to take it down, or drag it elsewhere.
- **Visitors.** A tune with no visitor is dotted, and silent. Invite one from the list of tunes, or click a panel. Several on one tune make a round. The maze holds twelve.
- **Mazes** has some to start from, **Share** makes a link, and **Help** lists the keys.

## The rules, and how each is kept

**Every side of every wall belongs to exactly one circuit, whose length in beats equals its panel count.** It's proved for every maze that tracing ends, and puts each side of each wall in exactly one closed walk (`circuits.stet`). It's also proved that a beat moves each visitor to the next panel (`piece.stet`), and that they're first back where they began after as many beats as their circuit has panels (`visitors.stet`). Which way they turn at a junction is only tested.

**The previewed split or join is what really happens.** It's proved that a preview names exactly the circuits that end and begin between two mazes (`forecast.stet`), and that making an edit ends and begins just those that its preview named (`piece.stet`). The preview's words and drawing are only tested, and so are which edit a gesture means and which walls that edit changes.

**A visitor whose wall is removed moves to the nearest remaining one.** It's proved that no change of walls loses a visitor, that one whose wall still stands stays put, and that any other goes to a wall than which none is nearer (`piece.stet`). Distance runs straight from the visitor's place, beside the middle of their panel, to a wall's closest point. That formula is only tested, and so is the choice of the wall's nearer side.

It's proved too that the chimes struck on a beat are exactly those on the visitors' panels. Their pitch and timing are only tested, as are the drawing, the keys, Undo, saving and links. No test judges how the chimes sound.

## Where the brief was silent

- A wall that's dragged counts as removed from its old place, so its visitors don't ride along.
- If the last wall goes, the visitors wait where they are, and go to the next one that's built.
- Undo and Redo don't count as removing walls. They put each visitor where they'd be by now in the restored maze, which keeps a round in step.
- The browser keeps one maze, from the tab that changed last. A shared maze replaces it only once you change something.

## The code

It's all in site/src.

| Layer | Files |
|-|-|
| Rules, with no state | `grid`, `chime`, `maze`, `circuits`, `forecast`, `visitors`, `piece`, `song` |
| Other plain functions | `hand` (gestures), `shapes`, `words`, `voices`, `presets`, `song_code` |
| State and effects | `studio`, `player`, `editor`, `keys`, `speaker`, `saving` |
| Views | `app`, `board`, `preview`, `crowd`, `figures`, `tunes`, `toolbox`, `controls`, `sharing`, `help` |

It uses Stet's look, icons, menus, dialogs, toasts, tooltips, shortcuts and extra/undo. It leaves out extra/zoomable, whose drag and arrow keys would fight those that move walls; extra/data_table, since the tunes are a short list with nothing to sort or filter; and tabs, since the tools have no panels of their own.
