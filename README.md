# The Snowflake's Recipe

A puzzle about fractals. Inside a sealed frost chamber, every colored line is replaced by a secret
pattern of colored lines, three times over. You see only the crystal that comes out, and have to work
out the recipe.

It's a web page written in Stet, whose pages are experimental. It has been tried only in Chromium.

    stet run --watch    # serves the page, and prints its address
    stet test           # runs the tests, which need Node 22.15 or later and Chromium
    stet prove          # proves the claims
    stet release        # writes the site to site/dist

## How to play

1. **Grow a seed** of up to 12 strokes. Drag from dot to dot, or pick a ready-made shape.
2. **Measure a motif** by clicking its two ends. It appears on the workbench, turned and scaled for
   you to trace. The Motifs lens lights up the copies of your pattern, and Compare lights up what
   your recipe gets wrong.
3. **Sketch a pattern** for each color. Arrows matter: click a stroke with its own color to turn it.
4. **Try the lock.** A matching recipe opens the chamber on a blizzard of every seed that you tried.

Nine chambers bring in the ideas one at a time, and the hardest kinds then repeat up to number 999.
A number is the same puzzle for everyone. The browser keeps your work, and "How to play" has the keys.

## The rules that it keeps

The brief leaves these open, so they were decided here.

- A pattern replaces a line with one three steps long, and has at most 12 strokes.
- Where lines overlap, gold covers rose and both cover ice. A covered line still grows.
- A finished crystal is the color that shows on each edge, with no arrows.
- The lock's "single-color seed" is one stroke of that color.
- Each chamber comes with one sample crystal, a star, which also falls in its blizzard.

### Proved

These hold for every call that returns. It isn't proved that nothing panics.

| Rule | Where, in site/src |
|-|-|
| Every line is replaced exactly once in each generation, and there are three generations. | recipes.stet |
| The grid is exact. A pattern keeps its shape, and its line's ends land on its parent's ends. | grid.stet, recipes.stet |
| A crystal shows each line that isn't covered, and nothing that didn't grow. | crystals.stet |
| A recipe wins just when it gives the chamber's crystal for one stroke of each color. | lock.stet |
| Trying the lock opens a chamber just when the recipe wins, and never closes one. | notebooks.stet |
| No chamber hides a color: one stroke of any of its colors grows to show them all. Its secret also fits on the workbench. The generator checks each random recipe for these, and it's that check that is proved. | chambers.stet |
| Recording a seed loses no earlier one, and each one is on the shelf. | notebooks.stet |
| Each seed that is given to the blizzard gets at least one flake. | snowfall.stet |
| Compare finds a fault on just those edges where two crystals differ. | studies.stet |

### Only tested

- The generator finds a recipe for each of the 999 numbers, using only that chamber's colors.
- The crystals of single strokes settle the crystal of any seed, so a winning recipe matches on all.
- Hints lead from any sketch to the secret.
- The ruler, the tracing and the search for motifs.
- All that the page draws, the handlers that call the rules, and saving. That includes giving the
  shelf to the blizzard. The page tests read back pixels from the canvases.

Nothing checks how hard a chamber is. The secret is worked out in the browser, so it's hidden from a
player but not from a debugger.

## The code

The files in the table have no vars or views, and nor do the others that work out gestures and
pictures. The state is in game.stet, bench.stet and viewer.stet, and the views start at app.stet.
Saved work is filed by chamber number, so a change to proposals.stet or to the levels would swap the
puzzles under it. A test pins a few of the secrets for that reason.

The page uses Stet's look, icons, dialog, tabs, toasts, tooltips, shortcuts, undo and gestures. It
takes the rules and the buttons of extra/zoomable, but not the `Zoomable` view. That enlarges a
picture that's already drawn and takes the drags, whereas the crystal has to be painted again at each
scale and shares the pointer with the ruler. Chambers are chosen in a dialog and not from
widgets/menus, to leave room for their pictures.
