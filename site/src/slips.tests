// Clicks in the window that move a little before they're let go.
import test_tabs { BrowserTab }
import ./player { click_at, press_along, text_of }

with test_tabs

const three_steps = "3 steps east, the length of the smallest motif."

// The ends of its first motifs are 57 pixels apart, from (379, 305).
fn grown_fern() -> BrowserTab {
  tab = player.open_laptop()
  player.grow_shape(tab, "Line")
  tab
}

test "either click of a measurement may slip by 5 pixels" {
  (first_slip, second_slip) = each((0.0, 5.0), (5.0, 0.0))
  tab = grown_fern()
  press_along(tab, :mouse, [(379.0, 305.0), (379.0 + first_slip, 305.0)])
  press_along(tab, :mouse, [(436.0, 305.0), (436.0 + second_slip, 305.0)])
  expect text_of(tab, "#reading") == three_steps
}

test "a drag to another point measures from where it began, and two clicks put the ruler away" {
  tab = grown_fern()
  click_at(tab, 379.0, 305.0)
  press_along(tab, :mouse, [(436.0, 305.0), (441.0, 305.0), (550.0, 305.0)])
  expect text_of(tab, "#reading") == "6 steps east."
  for _ in 0..2 { click_at(tab, 379.0, 305.0) }
  expect text_of(tab, "#reading").starts_with("Click two points")
}
