# Reviews

## 2027-01-08, at c70003c

I drove the built page in Chromium by mouse, keys and emulated touch. Sound was checked only by its timing, and no real phone was used.

- **The rules held.** I drew 50 random moves in each of 131 random mazes, from a bare floor to every wall built, with up to twelve visitors. They mixed walls, drags, runs, chimes, visitors, beats, Undo, Redo, the checkbox and the score. The previews, tunes, visitors, newcomers, lines and saves all matched a model written for this review.
- **Also tried:** odd lines, and one of 200,000 notes; shortcuts with the focus in fields and dialogs; drags that leave the maze or are canceled; the pinned bar at eight screen sizes; edits while 138 beats play at 400 a minute; two tabs, links, a cut save and thirty earlier mazes.

### Bugs, worst first

Each starts from the first maze, with nothing saved. A post is (x, y), from the top left.

1. **Undo from a link can erase a maze that another tab saved.**
   - Input: open tabs A and B. In B, build the wall from (3, 3) to (4, 3), copy the link from Share, and close B. Paste the link into A's address bar, click Undo, and reload.
   - Right answer: B's maze of 66 walls is still the saved one, or is under Your earlier mazes. README.md says that a maze goes there when another tab replaces it, and it does if A builds a wall instead.
   - What happened: the page opens with the first maze, and there are no earlier mazes. Nothing warned of it, and only the link still has B's maze.

2. **On a phone on its side, a tap that previews removing a wall can move it instead.**
   - Input: on a touch screen of 740 by 360 or 800 by 360, open the score of the tune of 12, and scroll to the bottom of the page. Touch the middle of the wall from (2, 1) to (2, 2), let the finger slip 3 pixels to the right, and lift it.
   - Right answer: the wall is removed, as the minotaur says when the finger lands: "Removing this wall splits a tune of 48 beats into 32 and 14." SPEC.md says that the preview is what really happens. The same tap does remove it without the scroll, or at 844 by 390.
   - What happened: the maze jumped up 14 pixels under the finger, and he said "Done. Moving that wall turned a tune of 48 beats into 48." With a slip of 1 pixel, the tap did nothing.

3. **After Ctrl+Z in a score's line, the line stops following the tune.**
   - Input: open the score of the tune of 12. Select all of its line, type `CDE`, and press Enter. Press Ctrl+Z, which changes nothing that you can see. Click Undo, click low C on beat 2, and click Write.
   - Right answer: the line reads `C.G. G.C. G..G` after Undo and `CcG. G.C. G..G` after the cell, and Write changes nothing, just as without the Ctrl+Z. Nothing has been typed since the line was written, so by the score's ticket it follows the tune.
   - What happened: the line stayed `CDE. .... ....` while the grid showed six chimes and then seven. Write then replaced those seven with three. Escape in the line is the way out, but nothing shows that it's needed.

### For the owner to decide

These all agree with README.md, but could cost a user something.

- **Moving visitors to other tunes doesn't count as making a maze.** Send the tune of 12's visitor home, invite one to the tune of 24, open The bull dance, and reload. That arrangement is gone without a word, though it sounded different. Should it be kept?
- **With thirty earlier mazes, looking at the oldest loses it.** Open it, click Undo, and reload. It's gone, while one of the thirty places holds a copy of the maze on screen. Thirty was settled as enough, but should just looking use up a place?
- **A save that can't be read is dropped silently.** With its last four characters cut off, the page opens the first maze and says nothing, and the next edit writes over it.
- **A maze of twelve visitors gets no newcomer,** though the ticket names no such limit. With six on the empty tune of 14, closing the spiral silences three chimes. The minotaur does say so.
