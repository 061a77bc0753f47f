# Reviews

## 2027-01-08, of d7d6eff

One bug was found, a small one. The growth, the lock and the shelf gave no wrong answer.

### Bug: double-clicking a chamber's door changes its saved recipe

- **Input.** At 1366 by 650, on a first visit, go to chamber 5 and press Hint five times, which draws its
  whole secret. Go to chamber 1 and open Chambers. Double-click the door "5 · Backdraft" at pixel
  (1108, 258), with 0.2 s between the clicks. Reload, and try the lock.
- **Right answer.** The chamber opens, as it does after a single click on that pixel. The player only
  chose a chamber, and README.md says that the browser keeps their work.
- **What it did.** The double-click also turned the arrow of the stroke from (0, 0) to (1, 0) on the
  workbench, and that was saved. The lock said "The ice seed grows differently." Nothing tells the player,
  and Undo mends it only until they reload or leave.
- **How often.** With a blank workbench, 6 of 15 places on that door drew and saved a stroke. At 1920 by
  1080 none did. At 360 by 800, a double tap on door 3 at (106, 342) drew one on the seed pad.

### For the owner to decide

Each of these is a gap that README.md names.

- **Should crystals that look the same share a tile?** Grow Line, then a stroke from the seed pad's left
  corner to the next dot east. The shelf gets two tiles whose crystals match pixel for pixel. The ticket
  says that no crystal is ever on it twice, and README.md takes that to mean no seed.
- **Should a save that's cut short cost every chamber?** With only its last character gone, they all start
  afresh. The page says so and keeps the text, but gives the player no way to get it back.
- **Should chambers 109, 284, 583 and 917 stay?** A separate model confirms that in these four, and no
  others, one pattern has no smallest copy in its true colors. The help promises one.
- **Should the list of chambers come in pages?** With work in all 999, it took 7 s to open.

### What else was tried

All of it was on the built page in Chromium, with touch and a pen simulated.

- About 630 random steps in two tabs, in chambers 3, 9 and 284. The shelves, the captions' counts and the
  verdicts agreed with a separate model. One run ended early, when a toast lay over the tile to be clicked.
- No color is hidden in any of the 999 secrets, and no two are the same. In 48 chambers, the browser's
  lock opened for the secret that native code gives.
- Doing things twice, going Back to a page after another tab's changes, a full storage that's then freed,
  five damaged saves, odd chamber numbers, and Ctrl+Z with Caps Lock or another keyboard layout.
- The last version open in another tab. Its work opened whole in this one. Once this one had tidied the
  shelf, the old tab said that it couldn't save, and the crystal stayed off.
- 17 screens from 320 to 2560 wide. A tile that was put back was in the shelf's visible part, the page held
  still, and the crystal's part of the window changed size only where README.md says.
- 300 seeds of 12 strokes and a full workbench. The page opened in under 3 s, and no press took 0.5 s.
