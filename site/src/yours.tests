// The Yours lens, on the page.
import test_tabs { BrowserTab, TestColor, css, open_tab }
import ./canvases { color_in_window, color_name }
import ./geometry { long_fern_bounds }
import ./player { drag_on, draw_fern, grow_shape, text_of }

with test_tabs

fn expect_counts(tab: BrowserTab, counts: [Int]) {
  for i, count in counts {
    tab.click("Generation {i + 1}")
    expect text_of(tab, "#caption")
      == "Generation {i + 1} of your recipe: {count} lines, {count} visible."
  }
}

fn is_faint(pixel: TestColor) -> Bool { 30 < pixel.a < 100 }

test "Yours follows the recipe as it's drawn, and gives the same counts in any chamber" {
  set_time_limit(120s)
  tab = open_tab("/")
  for number in [1, 2] {
    player.go_to_chamber(tab, number)
    expect not tab.is_visible("Generation 3")
    grow_shape(tab, "Line")
    tab.click("Yours")
    expect text_of(tab, "#caption") == "Generation 3 of your recipe: 0 lines, 0 visible."
    draw_fern(tab)
    expect text_of(tab, "#caption") == "Generation 3 of your recipe: 125 lines, 125 visible."
    expect_counts(tab, [5, 25, 125])
    tab.click("Sample crystal")
    expect_counts(tab, [30, 150, 750])

    // The next chamber starts at generation 3 again.
    tab.click("Generation 1")
  }
}

test "each generation lies in place on the faint crystal, and the first has arrows" {
  set_time_limit(120s)
  tab = open_tab("/")
  grow_shape(tab, "Line")
  tab.click("Yours")
  branches = [(18.0, 8.5), (6.0, 2.5), (2.0, 0.5)]
  expect branches.all(((q, r)) => is_faint(color_in_window(tab, q, r)))

  draw_fern(tab)
  for generation in 1..=3 {
    tab.click("Generation {generation}")
    for i, (q, r) in branches {
      pixel = color_in_window(tab, q, r)
      expect if i < generation { color_name(pixel) == "ice" } else { is_faint(pixel) }
    }
  }

  // The arrow from (18, 0) to (18, 9) has a barb that trails back through the first of these.
  tab.click("Generation 1")
  expect color_name(color_in_window(tab, 17.1, 4.82)) == "ice"
    and color_name(color_in_window(tab, 17.1, 5.08)) == "nothing"
}

test "the window takes in every generation and holds still between them, even in a close-up" {
  set_time_limit(120s)
  tab = open_tab("/")
  grow_shape(tab, "Line")
  tab.click("Yours")
  drag_on(tab, :bench, [(3, 0), (4, 0)])
  box = tab.bounding_box(css("#crystal"))
  for generation in 1..=3 {
    tab.click("Generation {generation}")
    expect text_of(tab, "#caption") == "Generation {generation} of your recipe: 1 line, 1 visible."
    for i, (tail, head) in [(27.3, 35.7), (36.3, 38.7), (39.3, 39.7)] {
      colors =
        [tail, head].map(q => color_name(color_in_window(tab, q, 0.0, bounds: long_fern_bounds)))
      expect colors.all(color => color == if i + 1 == generation { "ice" } else { "nothing" })
    }

    expect is_faint(color_in_window(tab, 18.0, 8.5, bounds: long_fern_bounds))
      and tab.bounding_box(css("#crystal")) == box
  }

  tab.click("Zoom in")
  for generation in 1..=3 {
    tab.click("Generation {generation}")
    expect is_faint(color_in_window(tab, 18.0, 8.5, bounds: long_fern_bounds, zoom: 2.0))
    expect tab.bounding_box(css("#crystal")) == box
  }
}
