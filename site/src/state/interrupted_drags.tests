// What a drag of the Slack slider or of a bag leaves behind, however it ends.
import test_tabs { BrowserTab, css, open_tab }
import ../player { borrow_over_one_strap, heading, lengths, select_strap, straps }
import ../pointers { Pixel, Pointer, cm, finger, mouse, pixel_in, pixel_of, second_finger }

with test_tabs

fn along_slider(tab: BrowserTab, share: F64) -> Pixel {
  pixel_in(tab, tab.bounding_box("Slack"), across: share)
}

fn slide_strap_2_and_escape(tab: BrowserTab) {
  select_strap(tab, 2)
  further = along_slider(tab, 0.9)
  mouse.start_drag(tab, along_slider(tab, 0.35), along_slider(tab, 0.7))
  expect lengths(tab)[1] != "228 cm"
  tab.press("escape")
  mouse.move(tab, further)
  mouse.lift(tab)
}

test "Escape drops a drag of the slider, and leaves nothing to undo" {
  tab = open_tab("/")
  slide_strap_2_and_escape(tab)
  expect lengths(tab)[1] == "228 cm" and tab.is_disabled("Undo")
}

test "Escape during a drag of the slider leaves a rig borrowed, and the player's own as it was" {
  tab = open_tab("/")
  borrow_over_one_strap(tab)
  slide_strap_2_and_escape(tab)
  expect lengths(tab)[1] == "228 cm" and heading(tab) == "The guidebook's rig"
  tab.click("Back to my rig")
  expect straps(tab) == ["Bolt A to middle"]
  tab.reload()
  expect straps(tab) == ["Bolt A to middle"]
}

test "an arrow key or a tap on the slider is saved at once, and is one step to undo" {
  tab = open_tab("/")
  select_strap(tab, 2)
  if each(true, false) { tab.press_in("Slack", "right") } else { tab.tap("Slack") }
  changed = lengths(tab)
  expect changed[1] != "228 cm" and lengths(open_tab("/")) == changed
  tab.click("Undo")
  expect lengths(tab)[1] == "228 cm" and tab.is_disabled("Undo")
}

type Ending =
  | letting_go
  | escape
  | escape_with_an_end_in_hand
  | delete
  | enter_on_a_dot
  | enter_on_a_row
  | tap_on_rock
  | tap_on_a_strap
  | interruption

// Drags strap 3's slider or its bag, and goes on a little after the ending if it can.
fn drag_until(tab: BrowserTab, is_slider: Bool, pointer: Pointer, ending: Ending) {
  select_strap(tab, 3)
  if ending == :escape_with_an_end_in_hand {
    tab.press_in("Move strap 3's end from middle", "enter")
  }

  start = if is_slider { along_slider(tab, 0.35) } else { pixel_of(tab, cm(300.0, 500.0)) }

  pointer.start_drag(tab, start, start + Pixel { x: 60.0 })
  expect lengths(tab)[2] != "80 cm"
  match ending {
    :letting_go => {}
    :escape | :escape_with_an_end_in_hand => tab.press("escape")
    :delete => tab.press("delete")
    :enter_on_a_dot => tab.press_in("Tie nut C", "enter")
    :enter_on_a_row => tab.press_in(css(".straps li:first-child .strap-row"), "enter")
    :tap_on_rock => second_finger.tap(tab, pixel_of(tab, cm(60.0, 250.0)))
    :tap_on_a_strap => second_finger.tap(tab, pixel_of(tab, cm(170.0, 255.0)))
    :interruption => return tab.cancel_touch()
  }

  pointer.move(tab, start + Pixel { x: 90.0 })
  pointer.lift(tab)
}

fn rig_on_show(tab: BrowserTab) -> List<Text> { [heading(tab)] + straps(tab) + lengths(tab) }

test "however a drag ends, it leaves no change, or else one that's saved and is one step to undo" {
  set_time_limit(120s)
  (is_slider, pointer) = (each(true, false), each(mouse, finger))
  (other, tab) = (open_tab("/"), open_tab("/"))
  borrow_over_one_strap(tab)
  (own, borrowed) = (rig_on_show(other), rig_on_show(tab))
  for ending in Ending.all {
    if pointer == mouse and ending == :interruption { continue }
    drag_until(tab, is_slider, pointer, ending)
    is_changed = rig_on_show(tab) != borrowed
    if ending is :letting_go | :delete { expect is_changed }
    if ending is :escape | :escape_with_an_end_in_hand { expect not is_changed }
    if is_changed {
      expect heading(tab) == "Your rig" and rig_on_show(other) == rig_on_show(tab)
      tab.press("ctrl+z")
    }

    expect (rig_on_show(tab), rig_on_show(other)) == (borrowed, own)

    // Borrowing is still the last step.
    tab.press("ctrl+z")
    expect rig_on_show(tab) == own
    tab.press("ctrl+shift+z")
  }
}

// A menu or another window can swallow the release, and the page then hears only this event.
test "a bag's drag whose release is never heard leaves nothing unsaved" {
  tab = open_tab("/")
  start = pixel_of(tab, cm(300.0, 500.0))
  mouse.start_drag(tab, start, start + Pixel { x: 60.0 })
  expect lengths(tab)[2] != "80 cm"
  tab.fire_event(css(".stage"), "lostpointercapture")
  expect lengths(tab)[2] == "80 cm" and tab.is_disabled("Undo")
}

// Strap 3 is selected, and its bag is held 40 cm lower than it was.
fn open_carrying() -> BrowserTab {
  tab = open_tab("/")
  select_strap(tab, 3)
  mouse.start_drag(tab, cm(300.0, 500.0), cm(300.0, 540.0))
  tab
}

test "an edit during a drag is one step with the drag so far, which Escape then leaves alone" {
  tab = open_carrying()
  tab.press_in("Lengthen", "enter")
  mouse.move(tab, cm(300.0, 550.0))
  tab.press("escape")
  expect lengths(tab)[2] == "121 cm"
  tab.press("ctrl+z")
  expect lengths(tab)[2] == "80 cm" and tab.is_disabled("Undo")
}

test "borrowing a rig during a drag first keeps the drag so far, as a step of its own" {
  tab = open_carrying()
  tab.press_in("Need a hint?", "enter")
  tab.press_in("Show me a rig that holds", "enter")
  mouse.lift(tab)
  expect heading(tab) == "The guidebook's rig"
  tab.press("ctrl+z")
  expect heading(tab) == "Your rig" and lengths(tab)[2] == "120 cm"
}

test "an arrow key on the slider during a bag's drag is part of that drag" {
  tab = open_carrying()
  tab.press_in("Slack", "right")
  expect lengths(tab)[2] == "121 cm"
  tab.press("escape")
  expect lengths(tab)[2] == "80 cm" and tab.is_disabled("Undo")
}
