// What a drag of the Slack slider or of a bag leaves behind, however it ends.
import test_tabs { BrowserTab, css, open_tab }
import ../player {
  Pointer, borrow_over_one_strap, heading, lengths, pixel_of, scrolled, select_strap, straps,
}
import ../rules/vector { Vector }

with test_tabs

// The page's pixel that's this share of the way along the slider.
fn along_slider(tab: BrowserTab, share: F64) -> Vector {
  slider = tab.bounding_box("Slack")
  Vector { x: slider.x + slider.width * share, y: slider.y + scrolled(tab) + slider.height / 2.0 }
}

fn slide_strap_2_and_escape(tab: BrowserTab) {
  select_strap(tab, 2)
  further = along_slider(tab, 0.9)
  Pointer.mouse.press(tab, along_slider(tab, 0.35))
  Pointer.mouse.move(tab, along_slider(tab, 0.7))
  expect lengths(tab)[1] != "228 cm"
  tab.press("escape")
  Pointer.mouse.move(tab, further)
  Pointer.mouse.lift(tab)
}

test "Escape drops a drag of the slider, and leaves nothing to undo" {
  tab = open_tab("/")
  slide_strap_2_and_escape(tab)
  expect lengths(tab)[1] == "228 cm" and tab.is_disabled("Undo")
}

test "Escape during a drag of the slider leaves a rig borrowed, and the player's own as it was" {
  tab = open_tab("/")
  borrow_over_one_strap(tab)
  slide_strap_2_and_escape(tab)
  expect lengths(tab)[1] == "228 cm" and heading(tab) == "The guidebook's rig"
  tab.click("Back to my rig")
  expect straps(tab) == ["Bolt A to middle"]
  tab.reload()
  expect straps(tab) == ["Bolt A to middle"]
}

test "an arrow key or a tap on the slider is saved at once, and is one step to undo" {
  tab = open_tab("/")
  select_strap(tab, 2)
  if each(true, false) { tab.press_in("Slack", "right") } else { tab.tap("Slack") }
  changed = lengths(tab)
  expect changed[1] != "228 cm" and lengths(open_tab("/")) == changed
  tab.click("Undo")
  expect lengths(tab)[1] == "228 cm" and tab.is_disabled("Undo")
}

type Ending =
  | letting_go
  | escape
  | escape_with_an_end_in_hand
  | delete
  | enter_on_a_dot
  | enter_on_a_row
  | tap_on_rock
  | tap_on_a_strap
  | interruption

fn tap_with_second_finger(tab: BrowserTab, place: Vector) {
  pixel = pixel_of(tab, place)
  tab.finger_down(css("html"), pixel.x, pixel.y, finger: 2)
  tab.finger_up(finger: 2)
}

// Drags strap 3's slider or its bag, and goes on a little after the ending if it can.
fn drag(tab: BrowserTab, is_slider: Bool, pointer: Pointer, ending: Ending) {
  select_strap(tab, 3)
  if ending == :escape_with_an_end_in_hand {
    tab.press_in("Move strap 3's end from middle", "enter")
  }

  start = if is_slider {
    along_slider(tab, 0.35)
  } else {
    pixel_of(tab, Vector { x: 300.0, y: 500.0 })
  }

  pointer.press(tab, start)
  pointer.move(tab, start + Vector { x: 60.0 })
  expect lengths(tab)[2] != "80 cm"
  match ending {
    :letting_go => {}
    :escape | :escape_with_an_end_in_hand => tab.press("escape")
    :delete => tab.press("delete")
    :enter_on_a_dot => tab.press_in("Tie nut C", "enter")
    :enter_on_a_row => tab.press_in(css(".straps li:first-child .strap-row"), "enter")
    :tap_on_rock => tap_with_second_finger(tab, Vector { x: 60.0, y: 250.0 })
    :tap_on_a_strap => tap_with_second_finger(tab, Vector { x: 170.0, y: 255.0 })
    :interruption => return tab.cancel_touch()
  }

  pointer.move(tab, start + Vector { x: 90.0 })
  pointer.lift(tab)
}

fn rig_on_show(tab: BrowserTab) -> List<Text> { [heading(tab)] + straps(tab) + lengths(tab) }

test "however a drag ends, it leaves no change, or else one that's saved and is one step to undo" {
  set_time_limit(120s)
  (is_slider, pointer) = (each(true, false), each(Pointer.all))
  (other, tab) = (open_tab("/"), open_tab("/"))
  borrow_over_one_strap(tab)
  (own, borrowed) = (rig_on_show(other), rig_on_show(tab))
  for ending in Ending.all {
    if pointer == :mouse and ending == :interruption { continue }
    drag(tab, is_slider, pointer, ending)
    is_changed = rig_on_show(tab) != borrowed
    if ending is :letting_go | :delete { expect is_changed }
    if ending is :escape | :escape_with_an_end_in_hand { expect not is_changed }
    if is_changed {
      expect heading(tab) == "Your rig" and rig_on_show(other) == rig_on_show(tab)
      tab.press("ctrl+z")
    }

    expect (rig_on_show(tab), rig_on_show(other)) == (borrowed, own)

    // Borrowing is still the last step.
    tab.press("ctrl+z")
    expect rig_on_show(tab) == own
    tab.press("ctrl+shift+z")
  }
}

// A menu or another window can swallow the release, and the page then hears only this event.
test "a bag's drag whose release is never heard leaves nothing unsaved" {
  tab = open_tab("/")
  start = pixel_of(tab, Vector { x: 300.0, y: 500.0 })
  Pointer.mouse.press(tab, start)
  Pointer.mouse.move(tab, start + Vector { x: 60.0 })
  expect lengths(tab)[2] != "80 cm"
  tab.fire_event(css(".stage"), "lostpointercapture")
  expect lengths(tab)[2] == "80 cm" and tab.is_disabled("Undo")
}
