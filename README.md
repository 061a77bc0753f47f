# The Snowflake's Recipe

A puzzle about fractals. Inside a sealed frost chamber, every colored line is replaced by a secret
pattern of colored lines, three times over. You see only the crystal that comes out, and have to work
out the recipe.

It's a web page written in Stet, whose pages are experimental. It has been tried only in Chromium.

    stet run --watch    # serves the page, and prints its address
    stet test           # runs the tests, which need Node 22.15 or later and Chromium
    stet test --scripts # also runs the scripts in test/, which drive the built page in Chromium
    stet prove          # proves the claims
    stet release        # writes the site to site/dist

## How to play

1. **Grow a seed** of up to 12 strokes. Drag from dot to dot, or pick a ready-made shape.
   "Edit this seed" puts the window's seed back on the pad. "Take off the shelf" clears its tile away,
   and "Put back" returns it.
2. **Measure a motif** by clicking its two ends. It appears on the workbench, turned and scaled for
   you to trace. The Motifs lens lights up the copies of your pattern, and Compare lights up what
   your recipe gets wrong.
3. **Sketch a pattern** for each color. Arrows matter: click a stroke with its own color to turn it.
4. **Find the stroke at fault.** The Yours lens shows each generation of your own recipe. There or in
   Compare, switch to Follow and click a line to see the strokes that grew it. Choose one of those to
   mark it on the workbench and light every line that it leads to.
5. **Try the lock.** A matching recipe opens the chamber on a blizzard of every seed that you tried.

Nine chambers bring in the ideas one at a time, and the hardest kinds then repeat up to number 999.
A number is the same puzzle for everyone. The browser keeps your work, and "How to play" has the keys.

## The rules that it keeps

The brief leaves these open, so they were decided here.

- A pattern replaces a line with one three steps long, and has at most 12 strokes.
- Where lines overlap, gold covers rose and both cover ice. A covered line still grows.
- A finished crystal is the color that shows on each edge, with no arrows.
- The lock's "single-color seed" is one stroke of that color.
- Each chamber comes with one sample crystal, a star, which also falls in its blizzard.
- Only the crystal that's showing leaves the shelf, and never the sample. It stays off after a reload and
  in other tabs. "Put back", Grow and "Show where" return it to the end, and move none that's still there.
- No crystal is on the shelf twice. A tile stands for a seed, in whatever order its strokes were drawn,
  so two seeds that happen to grow alike have a tile each.
- Taking off and putting back change nothing but the shelf: not the window, either pad, their Undo and
  Redo, the lock's verdict, the score or the blizzard. They aren't steps for Ctrl+Z.
- Growing a seed or putting one back scrolls this tab's shelf just far enough to show its tile, even if
  it was there already. That never scrolls the page, though growing still brings the window into view.
- The blizzard has every seed that was tried, even one that was taken off the shelf, or that another tab
  grows while it's blowing. The replay takes them in the order in which they were first grown.
  For someone who asks for less motion, it's a still picture, and the replay and the plaque stand aside
  so that they hide no flake. No still flake touches another, so they shrink as more seeds are tried.
- A flake under 110 pixels wide is painted in just one of its crystal's colors, since they'd blur into gray.
  The flakes take the colors in turn.
- Compare widens the window to take in the player's crystal too. A close-up holds still meanwhile.
- A window that shows the crystal at its first size, to within 0.1%, behaves as one that was never zoomed,
  however it got there.
- Each chamber keeps the seed that was left on its pad, grown or not. Two open tabs each have their own,
  and the one that was changed last is saved.
- Each pad has its own Undo and Redo, which never change the other pad or the shelf. Whatever changes a
  pad is one step, and ends its Redo. What leaves it with the same strokes is no step.
- The steps last until the player reloads or leaves the chamber. The workbench keeps its last 1,000, and
  forgets them if another tab changes its recipe. The seed keeps them all, whatever other tabs do.
- Ctrl+Z and Ctrl+Shift+Z act on the panel that has the focus, and anywhere else on the pad that this tab
  changed last, even by Undo or Redo. They never go on to the other pad, and rest while a dialog or the
  blizzard is showing.
- Choosing a chamber, closing a dialog or leaving the page never changes a seed or a recipe. A double-click
  or double tap on anything that closes a dialog or the blizzard does just what a single one does.
- Only the main button, a finger, a pen's tip or Enter pins the ruler or follows a line. On a pad, a
  right-click erases. The middle, Back and Forward buttons change neither pad, and are left to the browser.
- Yours shows generation 1, 2 or 3 of the player's recipe over the faint crystal. It counts every line
  that grew, and one visible line for each edge. A covered line's arrow is covered too.
- An ancestry is true, and each line that grew on an edge is listed once: gold, rose, then ice, and
  otherwise in the order in which they grew.
- Yours and Follow depend only on the seed, the player's recipe and the finished crystal. Generation 3
  is what Compare judges. Looking changes no recipe, Undo, shelf, score or lock, and isn't saved.
- The generation and the switch keep their settings until the player leaves the chamber. Compare always
  follows generation 3, and Crystal and Motifs always measure.
- Escape drops the pick wherever the focus is, once any dialog or tooltip has closed. In the window it
  puts the ruler away only if there's no pick and a click would measure.
- A chosen stroke and the lines that it leads to are lit in violet. The ruler and the cursor are green.
- Switching to Measure keeps the pick. Showing a crystal again drops it, as it does the ruler.
- No generation or pick changes the size of the crystal's part of the window. A lens does so only on a
  screen from about 1,050 to 1,200 pixels wide, where Yours and Compare need more rows below it.
- If the page opens on notebooks that it can't read in full, it says so until that's dismissed. That
  includes a field that it doesn't know. It says so at each opening, until something has been saved.
- In a window that isn't zoomed, a press that stays on the ruler's point where it began is a click on that
  point, by a finger too. A mouse or a pen that leaves the point measures from it. In a close-up a drag
  pans, and in Follow, where the ruler has no point, a drag picks nothing.
- The ruler's pin jumps to a nearby point of a coarser grid, but never from one motif's end to another.
- In a high-contrast theme, light or dark, the page keeps its own colors and looks as it usually does.
- A number stays the same puzzle from one version to the next, since saved work is filed by number.

### Limits

- After a press that closes a dialog or the blizzard, another within half a second and 20 pixels of it does
  nothing, even if it was meant. Both are measured from where and when the first went down. Any other press
  works at once.
- On a phone, a toast may cover the lock's button for a few seconds.
- In chambers 109, 284, 583 and 917, overlaps cover part of every smallest copy of one pattern, so it
  can't be traced in its true colors as the help says. Every color still shows, and Compare and Hint work.
- Compare frames the two finished crystals, so the outline of an ancestor that strays outside both can be
  cut off. Yours has room for every generation.
- The list of chambers isn't split into pages. It draws every one that has been worked on, which takes
  about a second for 200 and six for 999.

### Proved

The proofs cover the game's rules, and hardly any of the page around them. It's only tested that the
page gives each rule the right chamber, seed and recipe, and that the answer is shown, painted
and saved. Nor is it proved that nothing panics. The last column gives any other part that isn't proved.

| Rule | Where, in site/src | Not proved |
|-|-|-|
| Every line is replaced exactly once in each generation, and there are three generations. | recipes.stet | |
| The grid is exact. A pattern keeps its shape, and its line's ends land on the ends of the line that it replaces. | grid.stet, recipes.stet | Adding, scaling and turning points, which the claims share with the code. A turn is proved to keep lengths, but not to go the right way. |
| A crystal shows each line that isn't covered, and nothing that didn't grow. | crystals.stet | |
| A recipe wins if, and only if, it gives the chamber's crystal for one stroke of each color. It then gives the chamber's crystal for every seed in those colors. | lock.stet | |
| Trying the lock opens a chamber if, and only if, the recipe wins. A chamber starts shut, nothing else that the player does opens it, and once open it stays open. | notebooks.stet | |
| Every chamber has ice, and hides no color: one stroke of any of its colors grows to show them all. Its secret fits on the workbench, and uses only those colors. A recipe that leaves one of them blank never wins. | chambers.stet | That the generator finds such a recipe. It checks each one that it makes up, and that check is what's proved. |
| Growing a seed or putting it back adds it to the seeds tried, if it's new. It goes at the end of the shelf unless it's there already. No other saved work changes. | notebooks.stet | |
| Taking a crystal off removes just that one, and never the sample. The others keep their order, and no other saved work changes. | notebooks.stet | |
| A new shelf has only the sample, and growing, taking off and putting back never leave a seed on it twice. Two seeds may still grow crystals that look the same. | notebooks.stet | A save that was edited by hand can have a seed twice, and that isn't noticed. |
| The blizzard's seeds are the sample and every seed that was tried, on the shelf or off it. Each gets at least one flake. The only other flakes are six-armed copies of the seeds that have one or two strokes. | notebooks.stet, snowfall.stet, snow.stet | That a flake looks like its seed's crystal, and can be seen in the sky. |
| In a still blizzard, each kind of flake gets a square inside the sky, and no two squares overlap. | plots.stet | That a square is large enough to see, and that the flake stays inside it. |
| The Crystal lens lights up just the crystal's lines, each in its own color. Motifs lights up only lines of the crystal, in their own colors. | lenses.stet, layers.stet | That Motifs finds the copies of the pattern, and nothing else. |
| Compare finds a fault on just those edges where two crystals differ, and its picture marks each one. | studies.stet, lenses.stet | That the picture marks nothing else, that it fits in the window, and the counts in the caption. |
| Generation 3 of Yours lights up just the lines of the player's finished crystal, each in its own color. | lenses.stet | Generations 1 and 2, the caption, and that the picture fits in the window. |
| The strokes in a line's ancestry really do grow that line from the seed. A pick lists each line that grew on its edge once, with gold before rose before ice. Next goes round them, and clears the chosen stroke. | ancestries.stet, picks.stet | That a click picks the nearest line, or any. The order of lines of one color, and dropping the pick when the recipe changes. |
| A chosen stroke leads to just the lines that have it in their ancestry, each counted once. Of those, Compare counts the ones on edges where the two crystals differ. | ancestries.stet, studies.stet | |
| Clicking or dragging in the window with any button but the main one leaves the ruler alone, and picks no line. | glass.stet | Pressing the button and dragging. What's proved is letting it go. A right-click is tested, but no such drag is. |
| While the switch is on Follow in Yours or Compare, no click, drag or key on the crystal moves the ruler. | glass.stet | Pressing the button down. What's proved is dragging, letting go and the keys. |
| Going into a chamber writes in no notebook. | corridor.stet | That the press which chooses it does nothing else, and that closing a dialog or leaving the page changes no work. |
| Pressing the middle, Back or Forward button begins no drawing or erasing on a pad. | sketch_pad.stet | That such a button doesn't carry on a drag that another began, and that the other buttons do draw and erase. |
| No tap or drag gives a sketch more than 12 strokes, two on one edge or one off its pad. | pads.stet, tools.stet | Which strokes it draws or erases, and the pad's outline. |
| A hint keeps each stroke that's in the secret, adds none that isn't, and leaves a pattern that fits the workbench. | hints.stet | That a hint changes anything, and that hints lead from any sketch to the secret. |

The claims in snow.stet, glass.stet, sketch_pad.stet and corridor.stet also assume that views behave as
Stet's experimental model says.

### Checked at run time

- A seed or a pattern has to fit its pad when it's written in a notebook, and when a gesture begins.
- Saved notebooks have to pass the same check when they're read, and their shelves may only have seeds
  that were tried. If one fails, that chamber alone starts afresh. If the save isn't even a JSON list,
  they all do. The browser's storage keeps the damaged text.
  Damage that leaves a sound notebook, such as a changed count or a missing field, can't be noticed.

### Only tested

- Every stroke of all 999 secrets is pinned by a fingerprint. That test runs as native code, and the
  page tests check that the browser agrees on chambers 1, 2, 3, 7, 8 and 999.
- What the clues say of colors, mirrors and arrows is checked against all 999 secrets.
- Undo, Redo and their keys. Random steps on the page are compared with a plain model of both pads.
- That a second press does nothing, for each way to close a dialog, and on both sides of its limits.
- That a click which slips, by a mouse or a finger, does what a still one does.
- That zooming in and back, by the wheel, pinches, the keys and the buttons, leaves the window as it began.
- High-contrast themes, as Chromium simulates them. Eight screens are compared with the usual look, pixel for
  pixel. That and the mouse's other buttons are tested by the scripts in test/.
- The message about a damaged save, on saves that are cut short or spoiled, and on sound ones.
- That looking changes nothing that's saved and no Undo, and that Yours gives the same counts in two
  chambers. The files that work out Yours and a pick are never given a chamber or its secret.
- That tidying leaves the window, the focus, the pads, their Undo and Redo and the verdict alone, that two
  tabs can tidy at once, and that older saves open whole.
- The layout at 1366 by 650 and at 360 wide, the shelf's scrolling, the shadow's arrowheads, the violet
  light, and the small flakes' colors.
- The ruler, the tracing and the replay. The ruler is tested with a mouse, a simulated finger and the keys,
  but not with a pen. The search for motifs is compared with trying every place.
- All that the page draws, the handlers that call the rules, and saving, in one tab or two. The page
  tests read crystals back from the canvases line by line, and look for each seed's flake in the sky.

Nothing checks how hard a chamber is. The secret is worked out in the browser, so it's hidden from a
player but not from a debugger.

## The code

Apart from snow.stet, glass.stet, sketch_pad.stet and corridor.stet, the files in the table have no vars
or views, and nor do the others that work out gestures and pictures. The state is in game.stet,
seed_pad.stet, bench.stet, viewer.stet and follower.stet, and the views start at app.stet. Every dialog is
a `Modal`, from double_presses.stet. The one long proof is in site/src/proofs/lock.stet.
A change to proposals.stet, to the levels or to Stet's random numbers would swap the puzzles under saved
work, and fail the fingerprints.

The page uses Stet's look, icons, dialog, tabs, toasts, tooltips, shortcuts, undo and gestures. It takes
the rules and the buttons of extra/zoomable, but not the `Zoomable` view. That enlarges a picture that's
already drawn and takes the drags, whereas the crystal has to be painted again at each scale and shares
the pointer with the ruler. An ancestry is a plain row of buttons and not an extra/tree_view, since it
never branches. Chambers are chosen in a dialog and not from widgets/menus, to leave room for their
pictures. The message about a damaged save is the look's alert and not a toast, since a toast that
stayed would cover the lock's button on a phone. The help gives its keys as plain text, since the
shortcuts' `KeyCaps` would have the page ask what device it's on.
