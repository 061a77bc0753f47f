# Reviews

The bugs below have since been fixed, and the owner has settled the questions. README.md says what holds today.

## 2027-01-08, a second review, of 4d332b4

Two small bugs were found, both with the mouse. The code hasn't changed since the review below, so its bug
and its questions are still open. Each input is on a first visit, in chamber 1, at 1366 by 650.

### Bug: the mouse's Back button erases the stroke under the pointer

- **Input.** Press Hint five times, which draws the whole secret. Rest the pointer on the workbench's stroke
  from (1, 0) to (2, 0), at pixel (1162, 259), and press the mouse's Back button. Open the page again by its
  address, and try the lock.
- **Right answer.** The chamber opens. The player only left the page, and README.md says that the browser
  keeps their work. It gives a right-click as the button that erases.
- **What it did.** The stroke was erased as the page was left, and that was saved. The pattern had 4 strokes,
  Undo was disabled, and the lock said "The ice seed grows differently." Undo was still there when the page
  was returned to by Forward.
- **Also.** The Forward button and the middle one erase too, the middle one on the seed pad as well.

### Bug: after zooming in and back out by the wheel, Compare cuts off the player's crystal

- **Input.** Grow Line. On the workbench, drag from (0, 0) through (0, 2) and (2, 2) to (4, 0). Over the
  window, turn the wheel five notches in and five out, with a `deltaY` of 100 each. Choose Compare.
- **Right answer.** The window widens to show all 216 extra lines, as it does without the wheel. It's back at
  its first size, so this is no close-up, and README.md says that Compare takes in the player's crystal.
- **What it did.** The window didn't widen, and nearly all of the extra lines were outside it. A drag from
  pixel (379, 305) to (436, 305) in the Crystal lens also measured nothing, where it had read "3 steps east".
  The only sign is that "Zoom out" and "Show all" are still enabled. One more notch out mends it.
- **How often.** Of 1 to 14 notches each way, 4 to 9 left the window zoomed, with a `deltaY` of 100 or 120.
  The zoom buttons never did.

### For the owner to decide

- **Should the page work in a high-contrast theme?** README.md doesn't promise it. With forced colors, the
  pens that aren't chosen are blank buttons, and the chosen lens's name can hardly be read. In a light
  theme, Compare's extra lines are white on white, so it counted 91 faults and showed next to nothing.
- **Should a click that slips lose the ruler's first pin?** Grow Line and click (379, 305). Press at
  (436, 305), and let go 5 pixels to the right. The ruler is put away. With a slip of 4, it reads "3 steps east".
- **Should a toast cover the lock on a phone?** At 360 by 800, "You don’t need a hint. Try the lock!" lay
  over that very button for about 5 s.

### What else was tried

All of it was on the built page in Chromium, with touch, a pen and forced colors simulated.

- Follow and the ruler against a separate model, with random seeds and recipes in 10 chambers. Compare's
  counts, 80 picks with Next and a chosen stroke, and 80 measurements all agreed. Hints led from each
  random recipe to an open lock.
- Several thousand random steps with three mouse buttons, up to three fingers, the wheel, keys in the middle
  of a drag, and changes of screen size. Nothing panicked, and each save opened whole.
- Drawing and measuring by keyboard alone, Ctrl+Z after the focused button is disabled, a drag that ends off
  the pad, and pinches in three directions.
- Storage that's blocked altogether, with a 24-pixel font. A chamber could be won, and the page said that it
  couldn't save. The text of a damaged notebook was still kept after the next save.
- A save edited to have one seed twice, a gap that README.md names. It gave two tiles, and taking one off
  cleared both.
- Showing crystals 160 times over, which leaked no memory.

## 2027-01-08, of d7d6eff

One bug was found, a small one. The growth, the lock and the shelf gave no wrong answer.

### Bug: double-clicking a chamber's door changes its saved recipe

- **Input.** At 1366 by 650, on a first visit, go to chamber 5 and press Hint five times, which draws its
  whole secret. Go to chamber 1 and open Chambers. Double-click the door "5 · Backdraft" at pixel
  (1108, 258), with 0.2 s between the clicks. Reload, and try the lock.
- **Right answer.** The chamber opens, as it does after a single click on that pixel. The player only
  chose a chamber, and README.md says that the browser keeps their work.
- **What it did.** The double-click also turned the arrow of the stroke from (0, 0) to (1, 0) on the
  workbench, and that was saved. The lock said "The ice seed grows differently." Nothing tells the player,
  and Undo mends it only until they reload or leave.
- **How often.** With a blank workbench, 6 of 15 places on that door drew and saved a stroke. At 1920 by
  1080 none did. At 360 by 800, a double tap on door 3 at (106, 342) drew one on the seed pad.

### For the owner to decide

Each of these is a gap that README.md names.

- **Should crystals that look the same share a tile?** Grow Line, then a stroke from the seed pad's left
  corner to the next dot east. The shelf gets two tiles whose crystals match pixel for pixel. The ticket
  says that no crystal is ever on it twice, and README.md takes that to mean no seed.
- **Should a save that's cut short cost every chamber?** With only its last character gone, they all start
  afresh. The page says so and keeps the text, but gives the player no way to get it back.
- **Should chambers 109, 284, 583 and 917 stay?** A separate model confirms that in these four, and no
  others, one pattern has no smallest copy in its true colors. The help promises one.
- **Should the list of chambers come in pages?** With work in all 999, it took 7 s to open.

### What else was tried

All of it was on the built page in Chromium, with touch and a pen simulated.

- About 630 random steps in two tabs, in chambers 3, 9 and 284. The shelves, the captions' counts and the
  verdicts agreed with a separate model. One run ended early, when a toast lay over the tile to be clicked.
- No color is hidden in any of the 999 secrets, and no two are the same. In 48 chambers, the browser's
  lock opened for the secret that native code gives.
- Doing things twice, going Back to a page after another tab's changes, a full storage that's then freed,
  five damaged saves, odd chamber numbers, and Ctrl+Z with Caps Lock or another keyboard layout.
- The last version open in another tab. Its work opened whole in this one. Once this one had tidied the
  shelf, the old tab said that it couldn't save, and the crystal stayed off.
- 17 screens from 320 to 2560 wide. A tile that was put back was in the shelf's visible part, the page held
  still, and the crystal's part of the window changed size only where README.md says.
- 300 seeds of 12 strokes and a full workbench. The page opened in under 3 s, and no press took 0.5 s.
