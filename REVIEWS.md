# Reviews

The five bugs below have since been fixed. The owner has settled the questions too, and README.md gives the answers, mostly under Limits.

## 2027-01-08, at c70003c

I drove the built page in Chromium by mouse, keys and emulated touch. Sound was checked only by its timing, and no real phone was used.

- **The rules held.** I drew 50 random moves in each of 131 random mazes, from a bare floor to every wall built, with up to twelve visitors. They mixed walls, drags, runs, chimes, visitors, beats, Undo, Redo, the checkbox and the score. The previews, tunes, visitors, newcomers, lines and saves all matched a model written for this review.
- **Also tried:** odd lines, and one of 200,000 notes; shortcuts with the focus in fields and dialogs; drags that leave the maze or are canceled; the pinned bar at eight screen sizes; edits while 138 beats play at 400 a minute; two tabs, links, a cut save and thirty earlier mazes.

### Bugs, worst first

Each starts from the first maze, with nothing saved. A post is (x, y), from the top left.

1. **Undo from a link can erase a maze that another tab saved.**
   - Input: open tabs A and B. In B, build the wall from (3, 3) to (4, 3), copy the link from Share, and close B. Paste the link into A's address bar, click Undo, and reload.
   - Right answer: B's maze of 66 walls is still the saved one, or is under Your earlier mazes. README.md says that a maze goes there when another tab replaces it, and it does if A builds a wall instead.
   - What happened: the page opens with the first maze, and there are no earlier mazes. Nothing warned of it, and only the link still has B's maze.

2. **On a phone on its side, a tap that previews removing a wall can move it instead.**
   - Input: on a touch screen of 740 by 360 or 800 by 360, open the score of the tune of 12, and scroll to the bottom of the page. Touch the middle of the wall from (2, 1) to (2, 2), let the finger slip 3 pixels to the right, and lift it.
   - Right answer: the wall is removed, as the minotaur says when the finger lands: "Removing this wall splits a tune of 48 beats into 32 and 14." SPEC.md says that the preview is what really happens. The same tap does remove it without the scroll, or at 844 by 390.
   - What happened: the maze jumped up 14 pixels under the finger, and he said "Done. Moving that wall turned a tune of 48 beats into 48." With a slip of 1 pixel, the tap did nothing.

3. **After Ctrl+Z in a score's line, the line stops following the tune.**
   - Input: open the score of the tune of 12. Select all of its line, type `CDE`, and press Enter. Press Ctrl+Z, which changes nothing that you can see. Click Undo, click low C on beat 2, and click Write.
   - Right answer: the line reads `C.G. G.C. G..G` after Undo and `CcG. G.C. G..G` after the cell, and Write changes nothing, just as without the Ctrl+Z. Nothing has been typed since the line was written, so by the score's ticket it follows the tune.
   - What happened: the line stayed `CDE. .... ....` while the grid showed six chimes and then seven. Write then replaced those seven with three. Escape in the line is the way out, but nothing shows that it's needed.

### For the owner to decide

These all agree with README.md, but could cost a user something.

- **Moving visitors to other tunes doesn't count as making a maze.** Send the tune of 12's visitor home, invite one to the tune of 24, open The bull dance, and reload. That arrangement is gone without a word, though it sounded different. Should it be kept?
- **With thirty earlier mazes, looking at the oldest loses it.** Open it, click Undo, and reload. It's gone, while one of the thirty places holds a copy of the maze on screen. Thirty was settled as enough, but should just looking use up a place?
- **A save that can't be read is dropped silently.** With its last four characters cut off, the page opens the first maze and says nothing, and the next edit writes over it.
- **A maze of twelve visitors gets no newcomer,** though the ticket names no such limit. With six on the empty tune of 14, closing the spiral silences three chimes. The minotaur does say so.

## 2027-01-08, a second review, at 1cf8b16

The code is the same as above, so those three bugs are still open. I drove the built page in Chromium, and looked where that review didn't: at the sound, at scrolling, and at what the browser does around the page. Touch was emulated, and the sound was measured but not listened to.

- **The sound held** its tempo through 14 minutes of The bull dance, with no growth in memory or audio nodes. It slipped, by under 0.1 s, in two of those minutes, while other browsers were loading the machine. Twelve like chimes struck at once don't clip, in any material.
- **Saving held** after leaving the page and coming Back while another tab saved, and storage that's denied gives the warning. Garbled links are refused, and the first change to a shared maze keeps the focus and the scroll.
- **Also tried:** closing a menu or a dialog by a click on the maze; the last of thirty earlier mazes at four screen sizes; shortcuts from the slider, the checkbox, Tuning and a button that has just been disabled; a tap on a tool or a cell just after an edit; and pointing at every gap in eight desktop layouts, in none of which the maze shifts.

### Bugs, worst first

1. **After a scroll, a click makes a different edit from the one that's previewed.**
   - Input: in a window of 1440 by 800, with the first maze, open the score of the tune of 12. Point at the gap from (3, 3) to (4, 3). Without moving the mouse, turn its wheel down by 100 pixels, wait, and click.
   - Right answer: the click does what the preview showed just before it, as SPEC.md says. Either edit would do, if the two agreed. They do agree if the mouse moves one pixel first.
   - What happened: two seconds after the scroll, the label still read "Split 48 → 44 + 6", and the minotaur said "A wall here splits a tune of 48 beats into 44 and 6." The click built nothing. It removed the wall from (3, 4) to (4, 4), with its chime, and split 48 into 34 and 12. The same happens at 1280 by 720 and 1920 by 950, and with no score open at 800 by 700.

2. **Play one beat, pressed while the music plays, often rings the last two notes in the wrong order.**
   - Input: open `/#AQAAyAQBAAEIAgIHBAMGBgQFAA`, which is one rising scale at 200 beats a minute. Press Play. Just after the second note, as the visitor steps onto the third panel, press B or click Play one beat.
   - Right answer: C, D, E, F, which is the order in which the visitor passes them, and the order of the score.
   - What happened: C, D, F, E, starting at 0.43, 0.73, 0.90 and 1.03 s. Of 30 clicks at random moments, 17 reversed the last two notes. At 60 beats a minute, the F came almost half a second before the E.

### For the owner to decide

- **A tune with a long rest stalls in a hidden tab.** Build the top row and all sixty upright walls, hang wooden chimes above the first four walls, invite one visitor, press Play and change tabs. In 200 s the phrase rang twice, the second time 20 s late, where a tab in view rang it five times. A rest of 40 s does this, and one of 16 s doesn't. README.md doesn't promise music in a hidden tab, though the first maze keeps time there.
- **Pinching the maze to zoom edits it.** At 390 by 844, spreading two fingers from (4, 2.5) and (5.5, 4) zoomed nothing, and laid two walls that split 48 into 30, 18 and 4. Should a second finger cancel the drag?
- **A double click on a wall strips its chimes.** On the wall from (4, 1) to (5, 1), it removes the wall and builds a bare one. The tunes are as long as before, and the minotaur never mentions the two chimes. It takes two Undos to get them back.
- **A run that's dragged from a post usually gains a stray wall.** On a bare floor, a drag from (2, 2) straight to (5, 2) lays four walls, unless it starts a little to the east of the post. The preview does show all four.
- **A chime that's hung just ahead of a visitor is passed in silence.** At 60 beats a minute, one hung 0.3 s before the visitor reached it, but after they had stepped onto its panel, wasn't rung.
- **Separate changes of tempo are one step of Undo.** Set 80, play for a while, set 370, and click Undo: it's 200, and neither Undo nor Redo gives 80.
