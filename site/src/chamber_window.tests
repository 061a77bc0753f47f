// What the window draws, and its Crystal, Motifs and Compare lenses.
import test_tabs { css, open_tab }
import ./canvases { bright_lines, color_in_window, color_name, dashed_lines }
import ./chambers
import ./crystals { finished }
import ./geometry { Bounds, long_fern_bounds, pixel_in_window }
import ./recipes { Recipe }
import ./samples { straight }
import ./strokes { Color, Stroke }
import ./studies
import ./player { grow_line, grow_shape, text_of }

with test_tabs

test "the page opens on a sample, whose arms meet in the middle of the window" {
  tab = open_tab("/")
  glass = tab.bounding_box(css("#crystal"))
  expect tab.color_at(css("#crystal"), glass.width / 2.0, glass.height / 2.0).a > 200
  expect tab.color_at(css("#crystal"), 5.0, 5.0).a == 0
  expect text_of(tab, "#caption") == "6 strokes grew into 750 visible lines."
  expect tab.is_disabled("Grow")
}

test "the window draws the branches of all three generations where they belong" {
  tab = open_tab("/")
  grow_shape(tab, "Line")
  for (q, r) in [(18.0, 8.5), (6.0, 2.5), (2.0, 0.5)] {
    expect color_name(color_in_window(tab, q, r)) == "ice"
  }

  for (q, r) in [(9.0, 4.5), (3.0, 2.5), (1.0, 0.5)] {
    expect color_name(color_in_window(tab, q, r)) == "nothing"
  }
}

test "the arrowhead of the seed's shadow is a thin, clear line" {
  tab = open_tab("/")
  grow_shape(tab, "Line")

  // This goes up through the upper barb, from just outside the shadow's shaft.
  (x, y) = pixel_in_window(tab, 13.0, 0.0)
  column = List.filled_by(30, i => tab.color_at(css("#backdrop"), x, y - 15.0 - F64(i)).a)
  expect column.any(alpha => alpha > 120) and column.count(alpha => alpha > 60) <= 3
  expect column.count(alpha => alpha == 0) > 20
}

test "the motif lens lights up the copies of the player's pattern" {
  tab = open_tab("/")
  grow_shape(tab, "Line")
  tab.click("Motifs")
  expect text_of(tab, "#caption") == "Sketch the ice pattern, and its copies will light up here."
  player.drag_on(tab, :bench, [(0, 0), (3, 0)])
  expect text_of(tab, "#caption") == "Copies of your ice pattern make up 75 of 125 lines."
  expect color_name(color_in_window(tab, 18.0, 3.5)) == "ice"
    and color_name(color_in_window(tab, 2.0, 0.7)) == "nothing"
}

test "a failed try leads to a comparison, which follows the sketch until it's right" {
  tab = open_tab("/")
  player.drag_on(tab, :bench, [(0, 0), (4, 0)])
  tab.click("Try the lock")
  tab.click("Show where the ice seed differs")

  // This recipe grows a straight line of 27 + 9 + 3 + 1 steps, and the first 27 are right.
  expect text_of(tab, "#caption")
    == "Yours has 98 missing (bright), 0 miscolored (beads) and 13 extra (dashed)."
  expect color_name(color_in_window(tab, 18.0, 3.5, bounds: long_fern_bounds)) == "ice"
  expect color_name(color_in_window(tab, 0.5, 0.0, bounds: long_fern_bounds)) == "nothing"

  // The first and the last extra lines are white, with gaps.
  for start in [27.3, 39.2] {
    pixels = List.filled_by(
      8,
      i => color_in_window(tab, start + F64(i) * 0.08, 0.0, bounds: long_fern_bounds),
    )
    expect pixels.any(it => it.r > 240 and it.a > 150) and pixels.any(it => it.a < 50)
  }

  tab.click("Clear the pattern")
  player.draw_fern(tab)
  expect text_of(tab, "#caption") == "Your recipe grows exactly this crystal."
}

// The page works out its secrets in JavaScript, so this also ties them to the ones that are pinned.
test "the window shows every line of a crystal of three colors" {
  set_time_limit(120s)
  tab = open_tab("/")
  for (number, color) in [(7, Color.ice), (999, :gold)] {
    crystal = grow_line(tab, number, color)
    expect Set.of(crystal.values()).size == 3
    expect bright_lines(tab, "#crystal", crystal) == crystal
  }
}

test "the motif lens looks for whichever pattern is on the workbench" {
  set_time_limit(120s)
  tab = open_tab("/")
  crystal = grow_line(tab, 7, :ice)
  secret = chambers.generate(7).secret
  for _ in secret.ice + secret.rose + secret.gold { tab.click("Hint") }

  tab.click("Motifs")
  found = Color.all.map(color => studies.motif_lines(crystal, secret.pattern(color)))
  expect Set.of(found.map(lines => lines.size)).size == 3
  for i, color in Color.all {
    tab.click(color.label)
    expect text_of(tab, "#caption")
      == "Copies of your {color.name} pattern make up {found[i].size} of {crystal.size} lines."
    expect bright_lines(tab, "#crystal", crystal) == found[i]
  }
}

test "Show where compares the seed of its own color, and lights up faults of every color" {
  set_time_limit(120s)
  own = each(Color.rose, :gold)
  tab = open_tab("/")
  player.go_to_chamber(tab, 8)
  tab.click(own.label)
  player.pick_pen(tab, :bench, own.label)
  player.drag_on(tab, :bench, [(0, 0), (3, 0)])
  tab.click("Try the lock")
  tab.click("Show where the {own.name} seed differs")

  seed = [Stroke(0, 0, :east, own)]
  wanted = finished(chambers.generate(8).secret, seed)
  grown = finished(Recipe { rose: straight(:rose), gold: straight(:gold) }, seed)
  expect Set.of(wanted.filter((edge, _) => grown.has(edge)).values()).size == 3
  expect bright_lines(tab, "#crystal", wanted)
    == wanted.filter((edge, color) => grown.get(edge) != color)
  expect tab.name_of(css(".shelf [aria-pressed=true]")) == "Crystal 1"
}

test "Show where shows the faults, even if they all lie beyond the chamber's crystal" {
  set_time_limit(120s)
  tab = open_tab("/")
  player.go_to_chamber(tab, 17)
  for _ in 0..15 { tab.click("Hint") }
  tab.click("Rose")
  player.drag_on(tab, :bench, [(4, -1), (4, 0)])
  tab.click("Try the lock")
  tab.click("Show where the rose seed differs")

  (secret, seed) = (chambers.generate(17).secret, [Stroke(0, 0, :east, :rose)])
  grown = finished(Recipe { ..secret, rose: secret.rose + [Stroke(4, -1, :northeast, :ice)] }, seed)
  extra = studies.difference(finished(secret, seed), grown).extra
  expect text_of(tab, "#caption")
    == "Yours has 0 missing (bright), 0 miscolored (beads) and {extra.size} extra (dashed)."
  expect dashed_lines(tab, extra, Bounds(grown)) == extra
}
