// The shelf, on the page: its tiles, taking them off and putting them back.
import json
import test_tabs { BrowserTab, css, open_tab }
import ./canvases { color_name, is_solid_in_middle }
import ./player {
  click_in_window, draw_fern, go_to_chamber, grow_shape, open_laptop, text_of, write_elsewhere,
}
import ./samples
import ./shapes { Shape }

with test_tabs

const take_off = "Take off the shelf"
const put_back = "Put back"

test "each new seed goes on the shelf once, and is still there after a reload" {
  tab = open_tab("/")
  for shape in ["Line", "Star", "Ring", "Line"] { grow_shape(tab, shape) }
  tab.reload()
  expect tab.count(css(".shelf button")) == 3
  tab.click("Crystal 1")
  expect text_of(tab, "#caption") == "1 stroke grew into 125 visible lines."
  expect tab.name_of(css(".shelf [aria-pressed=true]")) == "Crystal 1"
}

test "two tabs add to one shelf" {
  (first, second) = (open_tab("/"), open_tab("/"))
  grow_shape(first, "Line")
  grow_shape(second, "Ring")
  grow_shape(first, "Triangle")
  expect first.count(css(".shelf button")) == 4 and second.count(css(".shelf button")) == 4
}

test "a crystal from the shelf is shown with the seed that it came from" {
  tab = open_tab("/")
  go_to_chamber(tab, 3)
  for color in ["Rose", "Ice"] {
    player.pick_pen(tab, :seed, color)
    grow_shape(tab, "Line")
  }

  source = css("#source canvas")
  box = tab.bounding_box(source)
  for (crystal, color) in [("Crystal 1", "rose"), ("Crystal 2", "ice")] {
    tab.click(crystal)
    expect color_name(tab.color_at(source, box.width / 2.0, box.height / 2.0)) == color
  }
}

test "each tile of the shelf shows its own crystal" {
  tab = open_tab("/")
  grow_shape(tab, "Ring")
  expect is_solid_in_middle(tab, "[aria-label='Sample crystal'] > canvas")
  expect not is_solid_in_middle(tab, "[aria-label='Crystal 1'] > canvas")
}

test "a seed of all 12 strokes goes on the shelf whole" {
  tab = open_tab("/")
  player.drag_on(tab, :seed, [(2, 0), (0, 2), (-2, 2), (-2, 0), (0, -2), (2, -2), (2, 0)])
  tab.click("Grow")
  tab.reload()
  tab.click("Crystal 1")
  expect text_of(tab, "#caption") == "12 strokes grew into 1,500 visible lines."
}

// Reads each tile's ready-made seed from its corner, by the middle and the northeast point.
fn shelf_of(tab: BrowserTab) -> List<Text> {
  List.filled_by(tab.count(css(".shelf button")), i => {
    name: Text = if i == 0 { "Sample crystal" } else { "Crystal {i}" }
    inset = css(".shelf button:nth-child({i + 1})[aria-label='{name}'] .inset canvas")
    side = tab.bounding_box(inset).width
    shape_with(
      tab.color_at(inset, side * 0.5, side * 0.5).a > 60,
      tab.color_at(inset, side * 0.69, side * 0.17).a > 60,
    )
  })
}

table shape_with(has_middle: Bool, has_point: Bool) -> Str {
  true  | true  => "Star"
  true  | false => "Line"
  false | true  => "Ring"
  false | false => "Triangle"
}

fn marked(tab: BrowserTab) -> Text? {
  tile = css(".shelf [aria-pressed=true]")
  if tab.count(tile) == 0 { none } else { tab.name_of(tile) }
}

fn with_grown(shapes: [Str]) -> BrowserTab {
  tab = open_tab("/")
  for shape in shapes { grow_shape(tab, shape) }
  tab
}

test "the sample always stays, even when its seed has been grown" {
  tab = open_tab("/")
  expect tab.is_disabled(take_off)
  grow_shape(tab, "Star")
  expect tab.is_disabled(take_off) and shelf_of(tab) == ["Star"]
}

test "the other tiles close up, and a crystal is put back at the end" {
  set_time_limit(120s)
  tab = with_grown(["Line", "Triangle", "Ring"])
  for button in ["Crystal 2", take_off] { tab.click(button) }
  expect shelf_of(tab) == ["Star", "Line", "Ring"] and marked(tab) is none
  expect text_of(tab, "#caption") == "3 strokes grew into 360 visible lines."
  expect not tab.is_visible(take_off)
  tab.click(put_back)
  expect shelf_of(tab) == ["Star", "Line", "Ring", "Triangle"] and marked(tab) == "Crystal 3"
  expect tab.is_enabled(take_off) and not tab.is_visible(put_back)
}

test "a crystal stays off after a reload, until it's grown again" {
  set_time_limit(120s)
  tab = with_grown(["Line", "Triangle", "Ring"])
  for button in ["Crystal 1", take_off] { tab.click(button) }
  tab.reload()
  expect shelf_of(tab) == ["Star", "Triangle", "Ring"] and tab.count(css("#damage")) == 0
  grow_shape(tab, "Triangle")
  expect shelf_of(tab) == ["Star", "Triangle", "Ring"] and marked(tab) == "Crystal 1"
  for _ in 0..2 { grow_shape(tab, "Line") }
  expect shelf_of(tab) == ["Star", "Triangle", "Ring", "Line"]

  for button in [take_off, "Try the lock"] { tab.click(button) }
  expect shelf_of(tab) == ["Star", "Triangle", "Ring"]
  tab.click("Show where the ice seed differs")
  expect shelf_of(tab) == ["Star", "Triangle", "Ring", "Line"] and marked(tab) == "Crystal 3"
}

// What the window says, where its crystal is, and a row of pixels from each of its canvases.
fn window_of(tab: BrowserTab) -> List<Text> {
  box = tab.bounding_box(css("#crystal"))
  rows: List<Text> = ["#crystal", "#outlines", "#halos", "#ruler"].map(canvas => {
    List
      .filled_by(30, i => tab.color_at(css(canvas), box.width * F64(i) / 30.0, box.height / 2.0))
      .map(pixel => "{pixel.a}")
      .join(" ")
  })

  rows + [
    "{box.x} {box.y} {box.width} {box.height}",
    text_of(tab, "#window figcaption, #window [aria-pressed=true]"),
  ]
}

test "the shelf's button, by keyboard, keeps the focus, the close-up, the pick, the ruler and Undo" {
  set_time_limit(120s)
  tab = with_grown(["Line"])
  draw_fern(tab)
  for q in [0.0, 3.0] { click_in_window(tab, q, 0.0) }
  for button in ["Yours", "Follow"] { tab.click(button) }
  click_in_window(tab, 12.5, 0.0)
  for button in [css("#ancestry button:first-child"), "Zoom in"] { tab.click(button) }
  before = window_of(tab)
  expect text_of(tab, "#reading").starts_with("3 steps east") and tab.is_enabled("Zoom out")

  tab.focus(take_off)
  for (key, label) in [("enter", put_back), ("space", take_off), ("space", put_back)] {
    tab.press(key)
    expect tab.is_focused(label) and window_of(tab) == before
  }

  expect player.seed_label(tab) == "The seed, with 1 stroke"
  tab.press("ctrl+z")
  expect player.saved_notebook(tab, 1).draft.ice == samples.fern()[..4]
  expect shelf_of(tab) == ["Star"]
}

test "taking off and putting back keep both pads' Undo and Redo, and the lock's verdict" {
  set_time_limit(120s)
  tab = with_grown(["Line", "Ring"])
  draw_fern(tab)
  for button in ["Undo", "Undo the seed", "Try the lock"] { tab.click(button) }
  for button in [take_off, put_back, take_off] {
    tab.click(button)
    expect tab.is_visible("The ice seed grows differently.")
    expect player.seed_label(tab) == "The seed, with 1 stroke"
    expect player.bench_label(tab) == "The ice pattern, with 4 strokes"
    expect tab.is_enabled("Undo") and tab.is_enabled("Undo the seed")
  }

  for button in ["Redo", "Redo the seed"] { tab.click(button) }
  expect player.seed_label(tab) == "The seed, with 6 strokes"
  expect player.saved_notebook(tab, 1).draft.ice == samples.fern()
  expect shelf_of(tab) == ["Star", "Line"]
}

test "two tabs take off and put back on one shelf" {
  set_time_limit(120s)
  (second, first) = (open_tab("/"), with_grown(["Line", "Ring"]))
  for tab in [first, second] { tab.click("Crystal 1") }
  first.click(take_off)
  for tab in [first, second] {
    expect shelf_of(tab) == ["Star", "Ring"] and tab.is_enabled(put_back) and marked(tab) is none
    expect text_of(tab, "#caption") == "1 stroke grew into 125 visible lines."
  }

  grow_shape(second, "Triangle")
  first.click(put_back)
  for tab in [first, second] { expect shelf_of(tab) == ["Star", "Ring", "Triangle", "Line"] }
}

test "when two tabs act at once, no other crystal leaves and none is there twice" {
  set_time_limit(120s)
  tab = with_grown(["Line", "Triangle", "Ring"])
  tab.click("Crystal 2")
  write_elsewhere(tab, 1, it => it.take_off(Shape.line.seed(:ice)), is_heard: false)
  tab.click(take_off)
  expect shelf_of(tab) == ["Star", "Ring"]

  write_elsewhere(tab, 1, it => it.shelve(Shape.triangle.seed(:ice).reversed()), is_heard: false)
  tab.click(put_back)
  expect shelf_of(tab) == ["Star", "Ring", "Triangle"]

  write_elsewhere(tab, 1, it => it.take_off(Shape.triangle.seed(:ice)), is_heard: false)
  tab.click(take_off)
  expect shelf_of(tab) == ["Star", "Ring"]
}

test "a crystal that's taken off one chamber's shelf stays on another's" {
  set_time_limit(120s)
  tab = with_grown(["Line"])
  go_to_chamber(tab, 2)
  grow_shape(tab, "Line")
  tab.click(take_off)
  expect shelf_of(tab) == ["Star"]
  go_to_chamber(tab, 1)
  expect shelf_of(tab) == ["Star", "Line"]
}

test "a crystal that was taken off still counts, and falls in the blizzard" {
  set_time_limit(120s)
  tab = with_grown(["Ring"])
  tab.set_frame_rate(2)
  tab.click(take_off)
  expect tab.count(css(".nudge")) == 0
  draw_fern(tab)
  tab.click("Try the lock")
  expect text_of(tab, "#score") == "1 seed grown · 1 try at the lock · 0 hints"
  expect tab.name_of(css("#snow")) == "A blizzard grown from 2 seeds"
  expect tab.name_of(css(".replay")) == "Seed 1 of 2, growing"
}

// A save as the page wrote it before crystals could be taken off the shelf.
fn old_save(seeds: [Shape]) -> Text {
  `[[1,{"seeds":SEEDS,"seed_sketch":[],"draft":{"ice":[],"rose":[],"gold":[]},`.replace(
    "SEEDS",
    json.encode(seeds.map(shape => shape.seed(:ice))),
  ) + `"try_count":2,"hint_count":1,"is_open":false}]]`
}

test "work that was saved before opens whole, and its crystals can be taken off" {
  set_time_limit(120s)
  tab = open_tab("/")
  tab.store(:local, "notebooks", old_save([:ring, :star, :line, :triangle]), is_heard: false)
  tab.reload()
  expect shelf_of(tab) == ["Star", "Ring", "Line", "Triangle"] and tab.count(css("#damage")) == 0
  for button in ["Crystal 2", take_off] { tab.click(button) }
  expect shelf_of(tab) == ["Star", "Ring", "Triangle"]
}

// What the page saved with Ring and Line on the shelf, and Triangle off it. This is written out, so
// that it stays as it was saved at the time.
const save_pieces: List<Text> = [
  `[[1,{"seeds":[LINE,TRIANGLE,RING],"tidied":[RING,LINE],"seed_sketch":RING,`,
  `"draft":{"ice":[],"rose":[],"gold":[]},"try_count":0,"hint_count":0,"is_open":false}]]`,
]

const saved_line = `[{"start":{"q":0,"r":0},"direction":"east","color":"ice"}]`

const triangle_pieces: List<Text> = [
  `[{"start":{"q":0,"r":0},"direction":"northeast","color":"ice"},`,
  `{"start":{"q":0,"r":1},"direction":"southeast","color":"ice"},`,
  `{"start":{"q":1,"r":0},"direction":"west","color":"ice"}]`,
]

const ring_pieces: List<Text> = [
  `[{"start":{"q":-1,"r":1},"direction":"east","color":"ice"},`,
  `{"start":{"q":-1,"r":0},"direction":"northeast","color":"ice"},`,
  `{"start":{"q":0,"r":-1},"direction":"northwest","color":"ice"},`,
  `{"start":{"q":1,"r":-1},"direction":"west","color":"ice"},`,
  `{"start":{"q":1,"r":0},"direction":"southwest","color":"ice"},`,
  `{"start":{"q":0,"r":1},"direction":"southeast","color":"ice"}]`,
]

const save_without_triangle = save_pieces.join("")
  .replace("LINE", saved_line)
  .replace("TRIANGLE", triangle_pieces.join(""))
  .replace("RING", ring_pieces.join(""))

test "a shelf that was saved with a crystal off it opens whole" {
  set_time_limit(120s)
  tab = open_laptop()
  tab.set_frame_rate(2)
  tab.store(:local, "notebooks", save_without_triangle, is_heard: false)
  tab.reload()
  expect shelf_of(tab) == ["Star", "Ring", "Line"] and tab.count(css("#damage")) == 0
  draw_fern(tab)
  tab.click("Try the lock")
  expect tab.name_of(css("#snow")) == "A blizzard grown from 4 seeds"
}

test "the same steps still save the very same text" {
  set_time_limit(120s)
  tab = open_laptop()
  for shape in ["Line", "Triangle", "Ring"] { grow_shape(tab, shape) }
  for button in ["Crystal 1", take_off, put_back, "Crystal 1", take_off] { tab.click(button) }
  expect tab.stored(:local, "notebooks") == save_without_triangle
}

fn is_in_sight(tab: BrowserTab, tile: Str) -> Bool {
  player.is_inside(tab.bounding_box(tile), tab.bounding_box(css(".shelf")))
}

test "a full shelf scrolls to a crystal that's grown or put back, and the page holds still" {
  set_time_limit(240s)
  tab = open_tab("/")
  (width, height) = each((1366, 650), (360, 800))
  tab.resize(width, height)
  go_to_chamber(tab, 9)
  for color in ["Ice", "Rose", "Gold"] {
    player.pick_pen(tab, :seed, color)
    for shape in ["Line", "Triangle", "Ring", "Star"] { grow_shape(tab, shape) }
  }

  expect tab.count(css(".shelf button")) == 12
  expect is_in_sight(tab, "Crystal 11") and not is_in_sight(tab, "Crystal 1")
  for button in ["Crystal 1", take_off] { tab.click(button) }
  expect not is_in_sight(tab, "Crystal 10")

  // On a phone, this leaves the shelf above the top of the screen.
  tab.scroll_by(css("html"), 0.0, tab.bounding_box(css("#window")).y)
  heading = tab.bounding_box(css("h1"))
  expect (tab.bounding_box(css(".shelf")).y < 0.0) == (width == 360)
  tab.press("enter")
  expect tab.name_of(css(".shelf [aria-pressed=true]")) == "Crystal 11"
  expect is_in_sight(tab, "Crystal 11") and tab.bounding_box(css("h1")) == heading

  button = tab.bounding_box(take_off)
  expect player.is_inside(button, tab.bounding_box(css("#window")))
  parts = tab.bounding_boxes(css("#window :is(button, canvas, small, p):not(#shelf-button)"))
  expect not parts.any(part => part.overlaps(button))

  // It scrolls back for a seed that's there already, but only if its tile is out of sight.
  player.pick_pen(tab, :seed, "Ice")
  grow_shape(tab, "Triangle")
  expect is_in_sight(tab, "Crystal 1")
  gap = tab.bounding_box("Crystal 1").x - tab.bounding_box(css(".shelf")).x
  grow_shape(tab, "Ring")
  expect is_in_sight(tab, "Crystal 1") and is_in_sight(tab, "Crystal 2")
  expect tab.bounding_box("Crystal 1").x - tab.bounding_box(css(".shelf")).x == gap

  // Another tab's crystal doesn't scroll this one's shelf.
  other = open_tab("/")
  player.drag_on(other, :seed, [(2, 0), (0, 2)])
  other.click("Grow")
  expect is_in_sight(tab, "Crystal 1") and not is_in_sight(tab, "Crystal 12")
}
