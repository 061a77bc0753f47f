# The Snowflake's Recipe

This is a puzzle for people who like fractals. Inside a sealed frost chamber, every colored line is
replaced by a secret pattern of colored lines, three times over. You draw a seed, see only the crystal
that comes out, and have to work out the recipe, which is one pattern for each color.

It's a web page written in Stet, whose pages are experimental, and it has been tried only in Chromium.
To start it, run the first of these commands and open the address that it prints.

    stet run --watch    # serves the page, and needs Node 22.15 or later
    stet test           # runs the tests, which need Chromium too
    stet test --scripts # also runs the scripts in test/, which drive the built page
    stet prove          # proves the claims
    stet release        # writes the site to site/dist

## How to play

You draw a seed on the pad at the left, study its crystal in the window, and sketch your recipe on the
workbench at the right. A point such as (2, 1) is counted from the tail of the workbench's faint arrow:
go 2 steps east, and then 1 step northeast along the grid. Negative numbers go the other way. These are
the points that chamber 1 needs, and the arrow runs from (0, 0) to (3, 0).

                            (2, 1)
                             /
    (0, 0) --- (1, 0) --- (2, 0) --- (3, 0)
                             \
                            (3, -1)

On a first visit, you're in chamber 1.

1. Press **Line** and then **Grow**. A fern appears, and the window says "1 stroke grew into 125 visible
   lines."
2. Click the left end of the fern's stem. The ruler says "Now click its other end." Click the right end,
   and it says "27 steps east, the length of a seed’s stroke." What you measured now lies faintly on the
   workbench, for you to trace.
3. On the workbench, drag from (0, 0) to (3, 0), and press **Try the lock**. It says "The ice seed grows
   differently."
4. Press **Show where**. The Compare lens lights up the branches, and says "Yours has 98 missing (bright),
   0 miscolored (beads) and 0 extra (dashed)."
5. Drag from (2, 0) to (2, 1), and then from (2, 0) to (3, -1). The window says "Your recipe grows exactly
   this crystal."
6. Press **Try the lock** again. A blizzard of your seeds blows behind the words "Chamber 1 is open", and
   your score is "1 seed grown · 2 tries at the lock · 0 hints".

Later chambers add colors and backward arrows. Click a stroke with its own color to turn its arrow. The
Motifs lens lights up the copies of your pattern, and Yours shows each generation of your recipe. In
Yours or Compare, switch to Follow and click a line to pick it. You'll see its ancestry, which is the
strokes that grew it, and can choose one to light every line that it leads to. Hint puts one stroke right.

Nine chambers bring in the ideas one at a time, and the hardest kinds then repeat up to number 999. The
browser keeps your work, and the page's "How to play" gives the keys.

## The rules

SPEC.md is the owner's brief. These rules also settle what it leaves open.

### What must always hold

- Every line is replaced exactly once in each of three generations, on an exact triangular grid. A pattern
  replaces a line with one three steps long. A seed or a pattern has at most 12 strokes.
- Where lines overlap, gold covers rose and both cover ice, but a covered line still grows. A finished
  crystal is the color that shows on each edge, with no arrows. No chamber's overlaps hide a color completely.
- A recipe opens the lock if, and only if, it grows the chamber's crystal from one stroke of each color.
- A number is the same puzzle for everyone and in every version, since saved work is filed by number.
- Choosing a chamber, closing a dialog or leaving the page never changes a seed or a recipe.
- Looking gives no secret away. Yours and Follow depend only on the seed, the player's recipe and the
  finished crystal. They change no recipe, Undo, shelf, score or lock, and aren't saved.
- The blizzard has every seed that was tried, even one that's off the shelf, or that another tab grows
  while it's blowing.

### The pads and Undo

- Each pad has its own Undo and Redo, which never change the other pad or the shelf. Whatever changes a
  pad is one step, and ends its Redo, unless it leaves the same strokes. The steps last until the player
  reloads or leaves the chamber. The seed keeps them all, whatever other tabs do. The workbench keeps its
  last 1,000, and forgets them if another tab changes its recipe.
- Ctrl+Z and Ctrl+Shift+Z act on the panel that has the focus, and anywhere else on the pad that this tab
  changed last, even by Undo or Redo. They never go on to the other pad, and they rest while a dialog or the
  blizzard is showing.
- A right-click erases. The middle, Back and Forward buttons change neither pad, and are left to the browser.
- "Edit this seed" puts the window's seed back on its pad.

### The shelf

- The shelf starts with a sample, a star, which never leaves it. It has one tile for each seed, in whatever
  order the strokes were drawn, so two seeds that happen to grow alike have a tile each.
- "Take off the shelf" removes the tile of the crystal that's showing, which stays off after a reload and in
  other tabs. "Put back", Grow and "Show where" return it to the end, and move no tile that's still there.
  Taking off and putting back change nothing but the shelf, and aren't steps for Undo.
- Growing a seed or putting one back scrolls this tab's shelf just far enough to show its tile, even if it
  was there already. That never scrolls the page, though growing does bring the window into view.

### The window

- Only the main button, a finger, a pen's tip or Enter pins the ruler or picks a line. A pin jumps to a
  nearby point of a coarser grid, but never from one motif's end to another. Unless the window is zoomed, a
  press that stays on the point where it began is a click, by a finger too, and a mouse or a pen that leaves
  the point measures from it. In a close-up a drag pans, and in Follow a drag picks nothing.
- A window within 0.1% of its first size behaves as one that was never zoomed. Compare widens it to take in
  the player's crystal too, but a close-up holds still.
- Yours shows generation 1, 2 or 3 over the faint crystal, and Compare always judges and follows
  generation 3. Yours counts every line that grew, and one visible line for each edge. A covered line's arrow
  is covered too.
- The generation and the switch keep their settings until the player leaves the chamber. Crystal and Motifs
  always measure.
- An ancestry is true. A pick lists each line that grew on its edge once: gold, rose, then ice, and otherwise
  in the order in which they grew.
- Switching to Measure keeps the pick, and showing a crystal again drops both the pick and the ruler. Escape
  drops the pick wherever the focus is, once any dialog or tooltip has closed. In the window, it puts the
  ruler away only if there's no pick and a click would measure.
- No generation or pick changes the size of the crystal's part of the window. A lens does so only on a screen
  from about 1,050 to 1,200 pixels wide, where Yours and Compare need more rows.

### The blizzard

- The sample falls too, and the replay takes the seeds in the order in which they were first grown.
- For someone who asks for less motion, it's a still picture, and the replay and the plaque stand aside to
  hide no flake. No still flake touches another, so they shrink as more seeds are tried.
- A flake under 110 pixels wide has just one of its crystal's colors, since they'd blur into gray. The flakes
  take the colors in turn.

### Saved work, dialogs and colors

- Each chamber keeps the seed that was left on its pad, grown or not. Two open tabs each have their own, and
  the one that was changed last is saved.
- If the page can't read its saved work in full, even just a field that it doesn't know, it says so until
  that's dismissed. It says so at each opening, until something has been saved.
- A double-click or double tap that closes a dialog or the blizzard does just what a single one does.
- A chosen stroke and its lines are lit in violet, and the ruler and the cursor are green. In a
  high-contrast theme, light or dark, the page keeps its usual look.

## Limits

- After a press that closes a dialog or the blizzard, another within half a second and 20 pixels does
  nothing, even if it was meant. Both are measured from where and when the first went down. Any other press
  works at once.
- On a phone, a toast may cover the lock's button for a few seconds.
- In chambers 109, 284, 583 and 917, overlaps cover part of every smallest copy of one pattern, so it
  can't be traced in its true colors as the help says. Every color still shows, and Compare and Hint work.
- Compare frames the two finished crystals, so the outline of an ancestor that strays outside both can be
  cut off. Yours has room for every generation.
- The list of chambers isn't split into pages. It draws every one that has been worked on, which takes
  about a second for 200 and six for 999.
- Nothing checks how hard a chamber is. The secret is worked out in the browser, so it's hidden from a
  player but not from a debugger.

## What is proved

The proofs cover the game's rules, and hardly any of the page around them. It's only tested that the page
gives each rule the right chamber, seed and recipe, and that the answer is shown, painted and saved. Nor is
it proved that nothing panics. Each item names its files in site/src, and gives any other gap in italics.

- **Growth** (grid.stet, recipes.stet, crystals.stet). Every line is replaced exactly once in each of three
  generations. A pattern keeps its shape, and its line's ends land exactly on those of the line that it
  replaces. A crystal shows each line that isn't covered, and nothing that didn't grow. *The claims share
  adding, scaling and turning points with the code. A turn is proved to keep lengths, but not to go the
  right way.*
- **The lock** (lock.stet, notebooks.stet). A recipe wins if, and only if, it gives the chamber's crystal for
  one stroke of each color. It then does so for every seed in those colors. A chamber starts shut, opens just
  when the lock is tried with a winning recipe, and stays open.
- **The chambers** (chambers.stet). Every chamber has ice, and one stroke of any of its colors grows to show
  them all. Its secret fits on the workbench, and uses only those colors. A recipe that leaves one of them
  blank never wins. *The generator checks each recipe that it makes up. That check is proved, but not that it
  finds one.*
- **The shelf** (notebooks.stet). A new shelf has only the sample. Growing a seed or putting it back adds it
  to the seeds tried and to the end of the shelf, each unless it's there already. Taking one off removes just
  that one, never the sample, and the others keep their order. None of these leaves a seed there twice, or
  changes other saved work. *A save that was edited by hand can have a seed twice, and that isn't noticed.*
- **The blizzard** (notebooks.stet, snowfall.stet, snow.stet, plots.stet). The sample and every seed that was
  tried each get a flake. The only others are six-armed copies of the seeds that have one or two strokes. When
  it's still, each kind gets a square inside the sky, and no two squares overlap. *It isn't proved that a flake
  looks like its crystal, can be seen, or stays inside its square.*
- **The lenses** (lenses.stet, layers.stet, studies.stet). Crystal lights up just the crystal's lines, each in
  its own color, and generation 3 of Yours does the same for the player's. Motifs lights up only lines of the
  crystal, in their own colors. Compare finds a fault on just those edges where two crystals differ, and marks
  each one. *It isn't proved that Motifs finds just the pattern's copies, that Compare marks nothing else, or
  that a picture fits the window. Nor are the captions, or generations 1 and 2.*
- **Following** (ancestries.stet, picks.stet, studies.stet). The strokes in a line's ancestry really do grow
  it from the seed. A pick lists each line that grew on its edge once, with gold before rose before ice. Next
  goes round them, and clears the chosen stroke. That stroke leads to just the lines that have it in their
  ancestry, each counted once, and Compare counts those on edges where the crystals differ. *It isn't proved
  that a click picks the nearest line or any, that lines of one color are in order, or that a changed recipe
  drops the pick.*
- **Sketches** (pads.stet, tools.stet, hints.stet). No tap or drag gives a sketch more than 12 strokes, two on
  one edge or one off its pad. A hint keeps each stroke that's in the secret, adds none that isn't, and leaves
  a pattern that fits. *The pad's outline isn't proved, nor which strokes a drag draws or erases, nor that
  hints change anything or lead to the secret.*
- **Presses in the window** (glass.stet, pointer_buttons.stet). Letting go of any button but the main one
  leaves the ruler alone, and picks no line. While the switch is on Follow in Yours or Compare, no drag,
  letting go or key on the crystal moves the ruler. *Pressing a button down isn't covered, and nor is a whole
  drag by another button, which no test tries either.*
- **Presses on a pad** (sketch_pad.stet, pointer_buttons.stet). The middle, Back and Forward buttons begin no
  drawing or erasing. *It isn't proved that they don't carry on another's drag, or that the others do draw
  and erase.*
- **Going into a chamber** (corridor.stet) writes in no notebook. *That doesn't cover the press which chooses
  it, closing a dialog or leaving the page.*

The claims in snow.stet, glass.stet, sketch_pad.stet and corridor.stet also assume that views behave as
Stet's experimental model says.

## What is checked at run time

A seed or a pattern has to fit its pad when it's written in a notebook, and when a gesture begins. Saved
notebooks have to pass the same check when they're read, and their shelves may only have seeds that were
tried. If one fails, that chamber alone starts afresh, and if the save isn't even a JSON list, they all do.
The browser's storage keeps the damaged text. Damage that leaves a sound notebook, such as a changed count or
a missing field, can't be noticed.

## What is only tested

- A fingerprint pins every stroke of all 999 secrets, and each clue is checked against its secret. That runs
  as native code, and page tests check that the browser agrees on chambers 1, 2, 3, 7, 8 and 999.
- Page tests play the example above, read crystals back from the canvases line by line, and look for each
  seed's flake in the sky. They cover the replay, the colors, and the layout at 1366 by 650 and at 360 wide.
- Random steps of Undo and Redo are compared with a plain model of both pads, and the search for motifs with
  trying every place.
- The ruler and its tracing are tested with a mouse, a simulated finger and the keys, but not with a pen.
  Slipped clicks are tested too, and so is zooming in and back by the wheel, pinches, keys and buttons.
- A second press is tested for each way to close a dialog, and on both sides of its limits.
- Tests check that looking and the shelf's button disturb nothing else, that the shelf scrolls, and that Yours
  gives the same counts in two chambers. The files behind Yours and a pick are never given the secret.
- Saving is tested in one tab and in two at once, and with older, spoiled and cut-off saves.
- The scripts in test/ press the mouse's other buttons, and compare eight screens in Chromium's simulated
  high-contrast themes with the usual look, pixel for pixel.

## Where to start reading

The code is in site/src. Read it in this order.

1. grid.stet, strokes.stet, recipes.stet and crystals.stet grow a crystal. lock.stet judges a recipe, and has
   the one long proof, in proofs/lock.stet.
2. chambers.stet makes the puzzles, and notebooks.stet holds what a player has done in one. A change to
   proposals.stet, the levels or Stet's random numbers would swap the puzzles under saved work, and fail the
   fingerprints.
3. game.stet, seed_pad.stet, bench.stet, viewer.stet and follower.stet hold the page's state.
4. app.stet is the page, and leads to the other views. In the window, glass.stet passes input on,
   window_presses.stet tells a click from a drag, closeups.stet zooms, and window_canvases.stet shows the
   pictures. Every dialog is a `Modal`, and whatever acts on a press itself is a `Surface`, so that
   double_presses.stet covers them.

Tests are filed by subject. Page tests act through player.tests, find pixels by geometry.tests, which
doesn't use the page's own geometry, and read them by canvases.tests.

The page uses Stet's look, icons, dialog, tabs, toasts, tooltips, shortcuts, undo and gestures. It takes
the rules and the buttons of extra/zoomable, but not the `Zoomable` view. That enlarges a picture that's
already drawn and takes the drags, whereas the crystal has to be painted again at each scale and shares
the pointer with the ruler. An ancestry is a plain row of buttons and not an extra/tree_view, since it
never branches. Chambers are chosen in a dialog and not from widgets/menus, to leave room for their
pictures. The message about a damaged save is the look's alert and not a toast, since a toast that
stayed would cover the lock's button on a phone. The help gives its keys as plain text, since the
shortcuts' `KeyCaps` would have the page ask what device it's on.
