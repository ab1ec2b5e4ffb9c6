# Reviews

## 2027-01-08, at 50803ef

One bug, which needs two tabs to load at the same moment. None was found in the robots' rules or in
Step back.

### Bug: a link can open another link's puzzle, with no warning

- **Input.** Make two links. For one, copy level 1, put a passing place on F2, play to the end and
  Share. For the other, copy level 2, with arrows left on F3 and right on F5. As a new player, open
  both at once in two tabs, as opening a folder of bookmarks would. Here a script opened the tabs, in
  Chromium.
- **Right answer.** Each tab shows its own link's puzzle, or says that it couldn't. README.md says that
  a link "opens a puzzle with its own floor, orders and number". The owner has accepted that one of
  two such saves may be lost, but not that a link opens the wrong puzzle.
- **What it did.** Both tabs showed the same puzzle, nearly always "Copy of The long way round", and the
  list had only that one. There was no message, and both addresses had been cleared, so a reload
  couldn't bring the other back. That happened 10 times in 10. With four links, two or three were lost.
  With 50 ms between the tabs, it never happened.

### For the owner to decide

Each of these was seen. The first four are as README.md says, but could confuse a child.

1. **Following a hint at a jam can block Step back.** On level 6, play to the ring, paint the hinted
   left arrow on D5, and press Step back. The ring is still there, but it's refused: "A step ago,
   Zizi's route went against the new arrow on D5." The child has to undo the fix to see how it formed.
2. **A jam that was cleared can't be seen again in that try.** On level 1, play to the jam, back Pip up,
   and step back. Step 7 shows Pip backing up, and no step shows the ring, though the tries say "Jammed
   at step 7". That try also stops at step 1, with Step back not greyed out.
3. **A robot "would wait forever" beside an empty passing place.** On level 7, put passing places on E5
   and G5, and play until nothing moves, at step 9. Kiki is in a ring on G6, beside the empty G5. A
   passing place on C3, far away, then makes Kiki pull in, so the wrong change gets the credit.
4. **A damaged save of the puzzles gives no message.** With its end cut off, the list just reads "0 of 12".
5. **On a phone held sideways, a refusal can be off the screen.** At 844x390, with the controls just
   in view, Step back's reason is above the top edge, so the press seems to do nothing.

### What was tried

- In Chromium, 8,100 random actions on all seven levels and two puzzles, with about 5,800 steps back
  among changes, Undo and backing up. Each step came back as it was left, and Step back changed no
  floor, order, try or save. Also Step back at the 1,000-step limit, and its key in a dialog.
- A search for robots that never stop: 60,000 changed levels, 10,000 made-up floors, 3,600 tries with
  help and stepping back, and floors bred to make robots dodge. All stopped.
- Links that were cut short, forged, opened twice or opened with a full list, and odd titles. Two tabs
  on one level, full storage, New player, dragging, double clicks, and screens from 320 pixels wide.
- A puzzle with eight robots and 24 orders, where a step took about 6 ms in either direction.

## 2027-01-08, second review, at b80dc1e

No new bug. This one looked at the editor, at fingers and keyboards, and at the browser around the page.
No code has changed since the review above, so its bug and its questions still stand.

### For the owner to decide

Each of these was seen in Chromium. Phones and fingers were emulated.

1. **Trying to scroll or zoom in the editor can wipe a puzzle's fix and stars.** At 390x844, copy level
   1, fix it, press Edit, and swipe up from F5 to reach the title. That lays aisle. Undo puts the floor
   back, but the maker's fix and the stars are gone, as README.md says. The warning is below the bottom
   of the screen. On a tablet, a pinch on the floor does the same.
2. **A tap that slips can paint the opposite arrow.** On level 2, choose the left arrow, and tap F3 near
   its right edge, slipping 4 pixels into G3. That counts as a drag, so F3 gets a right arrow. A square
   is only 32 pixels wide on a phone.
3. **A drag that leaves the floor fills squares that it never touched.** In a copy of level 7, choose
   Wall, and drag from B1 up off the floor, across, and down onto J1. All of the row between becomes
   wall, including four shelves. Undo takes a drag back a square at a time.
4. **On a small phone held upright, Back up's refusal can be off the screen.** At 375x553, play level 4
   to its jam, scroll to the sentences, and press Pip's Back up. "Pip has no room to back up" is above
   the top edge, so the press seems to do nothing. It's like number 5 above, but for another button.
5. **A friend's link can open already solved, with no word of why.** Two children each copy level 1
   and fix it with one change. When one opens the other's link, they get "Your puzzle", with their own
   title and fix. That follows from a choice that the owner has confirmed, but the link looks broken.
6. **New player leaves the last child's tries in another open tab,** if that tab's floor has no changes.
   Nothing of them is saved.

### What was tried

- 4,400 random actions in the editor, checked against a separate model of its tiles, refusals, orders,
  Undo and when a draft can be played. Among them were 526 visits to play, checking the stars and the
  number to match. All 154 links from those gave a friend the same floor, and three stars for the fix.
- Level 1's hint on all ten crates, and level 5's in all 18 ways that follow it. They all finish.
- The browser's Back and Forward, a tab that was frozen or left while another saved, blocked storage,
  plain HTTP, and a link opened over a draft, the list or a dialog, or with a query in its address.
- Typing a title in the middle, at its limit and with an input method. Ctrl+Z in the title and in a
  dialog, Caps Lock, held keys, double taps that change the screen, dark mode and high contrast.
