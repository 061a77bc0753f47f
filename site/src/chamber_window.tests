import test_tabs { BrowserTab, TestColor, css, open_tab }
import ./canvases { bright_lines, color_in_window, color_name, color_on, dashed_lines, hue_of }
import ./chambers
import ./crystals { Crystal, finished }
import ./geometry { Bounds, long_fern_bounds, pixel_in_window }
import ./recipes { Recipe }
import ./samples { straight }
import ./shapes
import ./strokes { Color, Stroke }
import ./studies
import ./player { click_in_window, grow_shape, press_along, text_of, three_steps }

with test_tabs

test "the window draws the branches of all three generations where they belong" {
  tab = open_tab("/")
  grow_shape(tab, "Line")
  for (q, r) in [(18.0, 8.5), (6.0, 2.5), (2.0, 0.5)] {
    expect color_name(color_in_window(tab, q, r)) == "ice"
  }

  for (q, r) in [(9.0, 4.5), (3.0, 2.5), (1.0, 0.5)] {
    expect color_name(color_in_window(tab, q, r)) == "nothing"
  }
}

test "the arrowhead of the seed's shadow is a thin, clear line" {
  tab = open_tab("/")
  grow_shape(tab, "Line")

  // This goes up through the upper barb, from just outside the shadow's shaft.
  (x, y) = pixel_in_window(tab, 13.0, 0.0)
  column = List.filled_by(30, i => tab.color_at(css("#backdrop"), x, y - 15.0 - F64(i)).a)
  expect column.any(alpha => alpha > 120) and column.count(alpha => alpha > 60) <= 3
  expect column.count(alpha => alpha == 0) > 20
}

test "zooming doubles the crystal about its middle, until another is grown" {
  tab = open_tab("/")
  grow_shape(tab, "Line")
  expect color_name(color_in_window(tab, 22.5, 7.0)) == "nothing"
  tab.click("Zoom in")
  expect color_name(color_in_window(tab, 22.5, 7.0)) == "ice"
  tab.click("Grow")
  expect color_name(color_in_window(tab, 22.5, 7.0)) == "nothing"
}

test "the wheel zooms" {
  tab = open_tab("/")
  expect not tab.is_visible(css(".glass.zoomed"))
  tab.scroll_by(css("#ruler"), 0.0, -200.0)
  expect tab.is_visible(css(".glass.zoomed"))
}

test "a branch that is measured is laid along the workbench's line, until the ruler is put away" {
  tab = open_tab("/")
  grow_shape(tab, "Line")
  click_in_window(tab, 18.6, 0.0)
  expect text_of(tab, "#reading") == "Now click its other end."
  click_in_window(tab, 18.0, 8.4)
  expect text_of(tab, "#reading") == "9 steps northeast, the length of a first-generation line."

  // This twig of the branch is inside one of the pad's triangles, where nothing else is drawn.
  (q, r) = (2.17, 0.667)
  expect color_on(tab, :bench, q, r).a > 60
  tab.click("Put away")
  expect color_on(tab, :bench, q, r).a == 0
}

test "a right-click leaves a measurement and its tracing, and leaves a ruler that's away" {
  tab = open_tab("/")
  grow_shape(tab, "Line")
  for q in [0.0, 3.0] { click_in_window(tab, q, 0.0) }
  tab.right_click(css("#ruler"))
  expect text_of(tab, "#reading") == three_steps
  expect color_on(tab, :bench, 2.0, 0.5).b > 150

  tab.click("Put away")
  expect color_on(tab, :bench, 2.0, 0.5).b < 100
  tab.right_click(css("#ruler"))
  expect text_of(tab, "#reading").starts_with("Click two points")
}

test "a finger pins the ruler, but a press that opens the browser's menu doesn't" {
  tab = open_tab("/")
  grow_shape(tab, "Line")
  for q in [0.0, 3.0] {
    press_along(tab, :finger, css("#ruler"), [pixel_in_window(tab, q, 0.0)])
  }

  for distance in [0.0, 50.0] {
    tab.point_at(css("#ruler"), 100.0, 100.0)
    tab.pointer_down()
    tab.fire_event(css("#ruler"), "contextmenu")
    tab.point_at(css("#ruler"), 100.0 + distance, 100.0)
    tab.pointer_up()
    expect text_of(tab, "#reading") == three_steps
  }

  click_in_window(tab, 9.0, 0.0)
  expect text_of(tab, "#reading") == "Now click its other end."
}

test "a drag measures while the whole crystal is showing" {
  tab = open_tab("/")
  grow_shape(tab, "Line")
  press_along(tab, :mouse, css("#ruler"), [0.0, 9.0, 27.0].map(q => pixel_in_window(tab, q, 0.0)))
  expect text_of(tab, "#reading") == "27 steps east, the length of a seed’s stroke."
}

test "a drag pans without pinning the ruler, which still measures true when zoomed" {
  tab = open_tab("/")
  grow_shape(tab, "Line")
  tab.click("Zoom in")
  press_along(tab, :mouse, css("#ruler"), [13.5, 16.5].map(q => pixel_in_window(tab, q, 0.0)))
  expect text_of(tab, "#reading").starts_with("Click two points")
  click_in_window(tab, 13.5, 0.0)
  click_in_window(tab, 7.5, 0.0)
  expect text_of(tab, "#reading") == "3 steps west, the length of the smallest motif."
}

test "a smallest motif measures 3 steps on a phone, where the sample is drawn small" {
  tab = open_tab("/")
  tab.resize(360, 740)
  sample = finished(chambers.generate(1).secret, shapes.sample)
  for q in [3.0, 6.0] { click_in_window(tab, q, 0.0, bounds: Bounds(sample)) }
  expect text_of(tab, "#reading") == three_steps
}

test "the ruler works by keys, and is put away by a new crystal" {
  tab = open_tab("/")
  tab.press_in("The chamber’s window", "enter")
  for key in ["+", "+", "right", "enter"] { tab.press(key) }
  expect text_of(tab, "#reading").contains("steps east")
  grow_shape(tab, "Line")
  expect text_of(tab, "#reading").starts_with("Click two points")
}

test "the motif lens lights up the copies of the player's pattern" {
  tab = open_tab("/")
  grow_shape(tab, "Line")
  tab.click("Motifs")
  expect text_of(tab, "#caption") == "Sketch the ice pattern, and its copies will light up here."
  player.drag_on(tab, :bench, [(0, 0), (3, 0)])
  expect text_of(tab, "#caption") == "Copies of your ice pattern make up 75 of 125 lines."
  expect color_name(color_in_window(tab, 18.0, 3.5)) == "ice"
    and color_name(color_in_window(tab, 2.0, 0.7)) == "nothing"
}

test "a close-up holds still while a comparison outgrows it, until all is shown again" {
  tab = open_tab("/")
  grow_shape(tab, "Line")
  for button in ["Zoom in", "Compare"] { tab.click(button) }
  player.drag_on(tab, :bench, [(0, 0), (4, 0)])
  expect color_name(color_in_window(tab, 22.5, 7.0)) == "ice"
  tab.click("Show all")
  expect color_name(color_in_window(tab, 18.0, 3.5, bounds: long_fern_bounds)) == "ice"
  expect color_name(color_in_window(tab, 22.5, 7.0)) == "nothing"
}

test "a failed try leads to a comparison, which follows the sketch until it's right" {
  tab = open_tab("/")
  player.drag_on(tab, :bench, [(0, 0), (4, 0)])
  tab.click("Try the lock")
  tab.click("Show where the ice seed differs")

  // This recipe grows a straight line of 27 + 9 + 3 + 1 steps, and the first 27 are right.
  expect text_of(tab, "#caption")
    == "Yours has 98 missing (bright), 0 miscolored (beads) and 13 extra (dashed)."
  expect color_name(color_in_window(tab, 18.0, 3.5, bounds: long_fern_bounds)) == "ice"
  expect color_name(color_in_window(tab, 0.5, 0.0, bounds: long_fern_bounds)) == "nothing"

  // The first and the last extra lines are white, with gaps.
  for start in [27.3, 39.2] {
    pixels = List.filled_by(
      8,
      i => color_in_window(tab, start + F64(i) * 0.08, 0.0, bounds: long_fern_bounds),
    )
    expect pixels.any(it => it.r > 240 and it.a > 150) and pixels.any(it => it.a < 50)
  }

  tab.click("Clear the pattern")
  player.draw_fern(tab)
  expect text_of(tab, "#caption") == "Your recipe grows exactly this crystal."
}

// Grows one stroke in a chamber, and returns the crystal that should now be in the window.
fn grow_line(tab: BrowserTab, number: chambers.Number, color: Color) -> Crystal {
  player.go_to_chamber(tab, number)
  player.pick_pen(tab, :seed, color.label)
  grow_shape(tab, "Line")
  finished(chambers.generate(number).secret, [Stroke(0, 0, :east, color)])
}

// The page works out its secrets in JavaScript, so this also ties them to the ones that are pinned.
test "the window shows every line of a crystal of three colors" {
  set_time_limit(120s)
  tab = open_tab("/")
  for (number, color) in [(7, Color.ice), (999, :gold)] {
    crystal = grow_line(tab, number, color)
    expect Set.of(crystal.values()).size == 3
    expect bright_lines(tab, "#crystal", crystal) == crystal
  }
}

test "the motif lens looks for whichever pattern is on the workbench" {
  set_time_limit(120s)
  tab = open_tab("/")
  crystal = grow_line(tab, 7, :ice)
  secret = chambers.generate(7).secret
  for _ in secret.ice + secret.rose + secret.gold { tab.click("Hint") }

  tab.click("Motifs")
  found = Color.all.map(color => studies.motif_lines(crystal, secret.pattern(color)))
  expect Set.of(found.map(lines => lines.size)).size == 3
  for i, color in Color.all {
    tab.click(color.label)
    expect text_of(tab, "#caption")
      == "Copies of your {color.name} pattern make up {found[i].size} of {crystal.size} lines."
    expect bright_lines(tab, "#crystal", crystal) == found[i]
  }
}

test "Show where compares the seed of its own color, and lights up faults of every color" {
  set_time_limit(120s)
  own = each(Color.rose, :gold)
  tab = open_tab("/")
  player.go_to_chamber(tab, 8)
  tab.click(own.label)
  player.pick_pen(tab, :bench, own.label)
  player.drag_on(tab, :bench, [(0, 0), (3, 0)])
  tab.click("Try the lock")
  tab.click("Show where the {own.name} seed differs")

  seed = [Stroke(0, 0, :east, own)]
  wanted = finished(chambers.generate(8).secret, seed)
  grown = finished(Recipe { rose: straight(:rose), gold: straight(:gold) }, seed)
  expect Set.of(wanted.filter((edge, _) => grown.has(edge)).values()).size == 3
  expect bright_lines(tab, "#crystal", wanted)
    == wanted.filter((edge, color) => grown.get(edge) != color)
  expect tab.name_of(css(".shelf [aria-pressed=true]")) == "Crystal 1"
}

test "Show where shows the faults, even if they all lie beyond the chamber's crystal" {
  set_time_limit(120s)
  tab = open_tab("/")
  player.go_to_chamber(tab, 17)
  for _ in 0..15 { tab.click("Hint") }
  tab.click("Rose")
  player.drag_on(tab, :bench, [(4, -1), (4, 0)])
  tab.click("Try the lock")
  tab.click("Show where the rose seed differs")

  (secret, seed) = (chambers.generate(17).secret, [Stroke(0, 0, :east, :rose)])
  grown = finished(Recipe { ..secret, rose: secret.rose + [Stroke(4, -1, :northeast, :ice)] }, seed)
  extra = studies.difference(finished(secret, seed), grown).extra
  expect text_of(tab, "#caption")
    == "Yours has 0 missing (bright), 0 miscolored (beads) and {extra.size} extra (dashed)."
  expect dashed_lines(tab, extra, Bounds(grown)) == extra
}

test "a smallest motif is traced on the workbench in all of its true colors" {
  tab = open_tab("/")
  crystal = grow_line(tab, 8, :ice)
  secret = chambers.generate(8).secret
  motif = secret.next_generation(secret.ice).first_where(line => {
    line.color == :ice and secret.replacement(line).all(it => crystal.get(it.edge()) == it.color)
  }) else panic("every ice motif is partly covered")

  for end in [motif.start, motif.end()] {
    click_in_window(tab, F64(3 * end.q), F64(3 * end.r), bounds: Bounds(crystal))
  }

  for part in secret.ice {
    middle = part.start.plus(part.end())
    pixel = color_on(tab, :bench, F64(middle.q) / 2.0, F64(middle.r) / 2.0)
    expect pixel.a > 100 and hue_of(pixel) == part.color
  }
}
