import test_tabs { css, open_tab, role }
import ./canvases { color_name, color_on }
import ./chambers { Number }
import ./geometry { canvas_of, pixel_on }
import ./grid { Point }
import ./player {
  bench_label, drag_on, draw_fern, grow_shape, open_laptop, point_on, press_along, saved_notebook,
  text_of, write_elsewhere,
}
import ./samples { straight }

with test_tabs

test "the lock refuses a wrong recipe, and its verdict goes when the sketch changes" {
  tab = open_tab("/")
  drag_on(tab, :bench, [(0, 0), (3, 0)])
  tab.click("Try the lock")
  expect tab.is_visible("The ice seed grows differently.")
  drag_on(tab, :bench, [(2, 0), (2, 1)])
  expect tab.count(css("#verdict p")) == 0
}

test "the right recipe outlasts a reload, and the lock accepts it" {
  tab = open_tab("/")
  draw_fern(tab)
  tab.reload()
  expect color_name(color_on(tab, :bench, 2.0, 0.3)) == "ice"
    and color_name(color_on(tab, :bench, 1.0, 0.3)) == "nothing"
  tab.click("Try the lock")
  tab.click("Stay here")
  expect text_of(tab, "#verdict") == "The ice seed matches."
}

test "the preview grows the player's recipe, and not the secret" {
  tab = open_tab("/")
  grow_shape(tab, "Line")
  preview = css("#preview canvas")
  box = tab.bounding_box(preview)
  expect tab.color_at(preview, box.width / 2.0, box.height / 2.0).a == 0
  drag_on(tab, :bench, [(0, 0), (3, 0)])
  expect tab.color_at(preview, box.width * 0.1, box.height / 2.0).a > 200
}

test "a whole drag is undone and redone, by the buttons or the keys" {
  tab = open_tab("/")
  draw_fern(tab)
  tab.click("Clear the pattern")
  for _ in 0..3 { tab.click("Undo") }
  expect bench_label(tab) == "The ice pattern, with 3 strokes"
  tab.press("ctrl+shift+z")
  expect bench_label(tab) == "The ice pattern, with 4 strokes"
  tab.click("Redo")
  expect bench_label(tab) == "The ice pattern, with 5 strokes"
}

test "a drag that runs out of room keeps 12 strokes, and is one step" {
  tab = open_laptop()
  drag_on(tab, :bench, [(-1, 0), (-1, 2), (2, 2), (4, 0), (4, -2), (1, -2), (-1, 0)])
  expect bench_label(tab) == "The ice pattern, with 12 strokes"
  expect tab.is_visible("There’s only room for 12 strokes.")
  tab.click("Undo")
  expect bench_label(tab) == "The ice pattern, with 0 strokes" and tab.is_disabled("Undo")
}

test "going over a stroke that is already there doesn't lose what was undone" {
  tab = open_tab("/")
  draw_fern(tab)
  tab.click("Undo")
  drag_on(tab, :bench, [(0, 0), (1, 0)])
  expect tab.is_enabled("Redo")
  tab.click("Redo")
  expect bench_label(tab) == "The ice pattern, with 5 strokes"
}

test "a gesture that leaves the drawing as it was is no step, and leaves the verdict up" {
  set_time_limit(120s)
  tab = open_tab("/")
  drag_on(tab, :bench, [(0, 0), (3, 0)])
  for button in ["Hint", "Undo", "Try the lock"] { tab.click(button) }
  match each("along", "back and forth", "a dot", "the keys") {
    "along" => drag_on(tab, :bench, [(0, 0), (2, 0)])
    "back and forth" => drag_on(tab, :bench, [(2, 0), (1, 0), (2, 0)])
    "a dot" => drag_on(tab, :bench, [(1, 0)])
    else => tab.press_in(css(".pad-bench"), "enter")
  }

  expect tab.is_enabled("Redo") and tab.is_visible("The ice seed grows differently.")
  tab.click("Undo")
  expect bench_label(tab) == "The ice pattern, with 0 strokes"
}

test "undoing in the middle of a drag drops that drag" {
  tab = open_tab("/")
  drag_on(tab, :bench, [(0, 0), (3, 0)])
  point_on(tab, :bench, 0.0, 1.0)
  tab.pointer_down()
  point_on(tab, :bench, 1.0, 1.0)
  tab.press("ctrl+z")
  tab.pointer_up()
  expect bench_label(tab) == "The ice pattern, with 0 strokes"
}

test "Undo can't erase what another tab has drawn" {
  (first, second) = (open_tab("/"), open_tab("/"))
  drag_on(first, :bench, [(0, 0), (3, 0)])
  drag_on(second, :bench, [(2, 0), (2, 1)])
  expect bench_label(first) == "The ice pattern, with 4 strokes" and first.is_disabled("Undo")
}

test "a cleared pattern can still be undone after another tab grows a seed in another chamber" {
  set_time_limit(120s)
  (first, second) = (open_tab("/"), open_tab("/"))
  player.go_to_chamber(second, 2)
  draw_fern(first)
  first.click("Clear the pattern")
  grow_shape(second, "Line")
  expect first.is_enabled("Undo")
  first.click("Undo")
  expect bench_label(first) == "The ice pattern, with 5 strokes"
}

type Entry = seed | try_at_lock | hint_count | pattern

test "Undo and Redo last until another tab changes this chamber's recipe, and no longer" {
  set_time_limit(120s)
  (number, entry) = (Number(each(1, 2)), Entry.all[each(0..Entry.all.size)])
  tab = open_tab("/")
  for button in ["Hint", "Hint", "Undo"] { tab.click(button) }
  write_elsewhere(tab, number, notebook => match entry {
    :seed => notebook.shelve(straight(:ice)[..1])
    :try_at_lock => notebook.try_lock(chambers.generate(number))
    :hint_count => notebook.count_hint()
    :pattern => notebook.sketch(:ice, straight(:ice))
  })

  is_undisturbed = number != 1 or entry != :pattern
  expect tab.is_enabled("Undo") == is_undisturbed and tab.is_enabled("Redo") == is_undisturbed
}

test "Undo can't erase a pattern that this tab first hears of as it saves" {
  tab = open_tab("/")
  player.go_to_chamber(tab, 3)
  write_elsewhere(tab, 3, notebook => notebook.sketch(:rose, straight(:rose)), is_heard: false)
  drag_on(tab, :bench, [(0, 0), (1, 0)])
  expect tab.is_disabled("Undo")
  tab.click("Rose")
  expect bench_label(tab) == "The rose pattern, with 3 strokes"
}

test "a recipe of two colors needs both of its patterns, and Undo turns to the one that it changes" {
  tab = open_tab("/")
  player.go_to_chamber(tab, 3)
  drag_on(tab, :bench, [(0, 0), (3, 0)])
  player.pick_pen(tab, :bench, "Rose")
  drag_on(tab, :bench, [(2, 0), (1, 1)])
  drag_on(tab, :bench, [(2, 0), (2, -1)])
  tab.click("Try the lock")
  expect text_of(tab, "#verdict span:last-of-type")
    == "The ice seed grows differently. | The rose seed grows differently."

  tab.click("Rose")
  drag_on(tab, :bench, [(0, 0), (1, 0)])
  player.pick_pen(tab, :bench, "Ice")
  drag_on(tab, :bench, [(1, 0), (2, 0), (3, -1), (3, 0)])
  expect color_name(color_on(tab, :bench, 0.2, 0.0)) == "rose"
    and color_name(color_on(tab, :bench, 1.2, 0.0)) == "ice"
  tab.click("Clear the pattern")
  tab.click("Ice")
  tab.click("Undo")
  expect bench_label(tab) == "The rose pattern, with 4 strokes"
  tab.click("Try the lock")
  tab.click("Stay here")
  expect text_of(tab, "#verdict p") == "The ice seed matches. | The rose seed matches."
}

test "each hint adds a stroke, until none is needed" {
  tab = open_tab("/")
  player.go_to_chamber(tab, 3)
  tab.click("Rose")
  tab.click("Hint")
  expect bench_label(tab) == "The rose pattern, with 1 stroke"
  for _ in 0..8 { tab.click("Hint") }
  expect bench_label(tab) == "The ice pattern, with 5 strokes"
  expect not tab.is_visible("You don’t need a hint. Try the lock!")
  tab.click("Hint")
  expect tab.is_visible("You don’t need a hint. Try the lock!")
}

test "the first chamber can be solved with the keyboard" {
  tab = open_tab("/")
  tab.focus(css(".pad-bench"))
  for key in "down down up enter enter enter down left space down right right enter".words() {
    tab.press(key)
  }

  tab.press_in("Try the lock", "enter")
  expect tab.is_visible("Chamber 1 is open")
}

test "with the eraser, Enter takes away the stroke ahead of the cursor and moves on" {
  tab = open_laptop()
  for _ in 0..5 { tab.click("Hint") }
  tab.click(css("#bench [aria-label=Eraser]"))
  tab.focus(css(".pad-bench"))
  for count in [4, 3] {
    tab.press("enter")
    expect bench_label(tab) == "The ice pattern, with {count} strokes"
  }

  expect saved_notebook(tab, 1).draft.ice.map(stroke => stroke.start) == List.filled(3, Point(2, 0))
}

test "a click draws an arrow to the right, and another turns it around" {
  tab = open_tab("/")
  for barbs in [["ice", "nothing"], ["nothing", "ice"]] {
    press_along(tab, :mouse, canvas_of(:bench), [pixel_on(tab, :bench, 0.5, 1.0)])

    // An arrow's barbs trail behind its middle, so this looks just to each side of that.
    expect [
      color_name(color_on(tab, :bench, 0.39, 1.13)),
      color_name(color_on(tab, :bench, 0.48, 1.13)),
    ] == barbs
  }
}

test "the pens and the patterns are just those of the chamber's colors" {
  tab = open_tab("/")
  for (number, count) in [(2, 1), (3, 2), (7, 3)] {
    player.go_to_chamber(tab, number)
    colors = ["Ice", "Rose", "Gold"]
    expect tab.texts(role(:tab)).join(" ") == colors[..count].join(" ")
    for i, color in colors {
      for pad in ["seed", "bench"] {
        expect tab.is_visible(css("#{pad} [aria-label='{color} pen']")) == (i < count)
      }
    }
  }
}

test "a hint can be undone, and every hint counts in the score" {
  tab = open_tab("/")
  player.go_to_chamber(tab, 3)
  for button in ["Hint", "Hint", "Undo"] { tab.click(button) }
  expect bench_label(tab) == "The ice pattern, with 1 stroke"
  for _ in 0..8 { tab.click("Hint") }
  tab.click("Try the lock")
  expect text_of(tab, "#score") == "0 seeds grown · 1 try at the lock · 10 hints"
}

test "one wrong arrow keeps the chamber shut, even though the ice seed matches" {
  tab = open_tab("/")
  player.go_to_chamber(tab, 7)
  for _ in 0..16 { tab.click("Hint") }
  tab.click("Rose")
  drag_on(tab, :bench, [(1, 0), (0, 0)])
  tab.click("Try the lock")
  expect text_of(tab, "#verdict span:last-of-type")
    == "The ice seed matches. | The rose seed grows differently. | The gold seed grows differently."
  expect not tab.is_visible("Chamber 7 is open") and not tab.is_visible("Blizzard")

  tab.click("Undo")
  tab.click("Try the lock")
  expect tab.is_visible("Chamber 7 is open")
}
