// Dragging the Slack slider.
import test_tabs { BrowserTab, css, open_tab }
import ../player { borrow_over_one_strap, heading, lengths, scrolled, select_strap, straps }
import ../rules/vector { Vector }

with test_tabs

// The page's pixel that's this share of the way along the slider.
fn along_slider(tab: BrowserTab, share: F64) -> Vector {
  slider = tab.bounding_box("Slack")
  Vector { x: slider.x + slider.width * share, y: slider.y + scrolled(tab) + slider.height / 2.0 }
}

fn point_at(tab: BrowserTab, pixel: Vector) { tab.point_at(css("html"), pixel.x, pixel.y) }

fn slide_strap_2_and_escape(tab: BrowserTab) {
  select_strap(tab, 2)
  further = along_slider(tab, 0.9)
  point_at(tab, along_slider(tab, 0.35))
  tab.pointer_down()
  point_at(tab, along_slider(tab, 0.7))
  expect lengths(tab)[1] != "228 cm"
  tab.press("escape")
  point_at(tab, further)
  tab.pointer_up()
}

test "Escape drops a drag of the slider, and leaves nothing to undo" {
  tab = open_tab("/")
  slide_strap_2_and_escape(tab)
  expect lengths(tab)[1] == "228 cm" and tab.is_disabled("Undo")
}

test "Escape during a drag of the slider leaves a rig borrowed, and the player's own as it was" {
  tab = open_tab("/")
  borrow_over_one_strap(tab)
  slide_strap_2_and_escape(tab)
  expect lengths(tab)[1] == "228 cm" and heading(tab) == "The guidebook's rig"
  tab.click("Back to my rig")
  expect straps(tab) == ["Bolt A to middle"]
  tab.reload()
  expect straps(tab) == ["Bolt A to middle"]
}
