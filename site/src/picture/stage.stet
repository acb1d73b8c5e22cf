// The picture, with its backdrop, its camp and its controls.
import browser
import viewport
import ../rules/vector { Vector }
import ../state/hand
import ../state/playback
import ../state/workshop
import ./camera { Camera, Pullback }
import ./ghosts { Ghosts }
import ./night_scene { NightScene }
import ./rig_controls { RigControls }
import ./scene { Scene }
import ./scenery { Scenery }
import ./sizes { picture_height, picture_width, widest_phone, width_on_phone }
import ./tags
import ./wall_controls { WallControls }

pub view Stage() {
  live shown_width = if viewport.width <= widest_phone { width_on_phone } else { picture_width }
  live pullback = if playback.film is some(film) { Pullback.of(film, @shown_width) } else { none }
  live camera = @pullback?.camera_at(playback.frame) else Camera {}

  <svg
    class="stage"
    class.rigging={playback.film is none}
    viewBox="0 0 {picture_width} {picture_height}"
    role="group"
    aria-label="The cliff"
    on.pointerdown={hand.pointer_down(position_of(event), event.id)}
    on.pointermove={hand.pointer_move(position_of(event), event.id)}
    on.pointerup={hand.pointer_up(position_of(event), event.id)}
    on.pointercancel={hand.pointer_lost(event.id)}
    on.lostpointercapture={lose_pointer(event)}
    on.touchend={end_touch(event.handle)}
  >
    <Scenery minute={playback.minute} camera={@camera}/>
    if playback.film is some(film) {
      <NightScene film={film} index={playback.frame} camera={@camera}/>
    } else {
      <Ghosts/>
      <Scene
        wall={workshop.wall}
        frame={workshop.planned}
        perches={tags.perches(workshop.planned)}
        is_awake={true}
        selected={workshop.selected}
      />
      if not workshop.is_form_open {
        <rect
          class="backdrop"
          width={picture_width}
          height={picture_height}
          fill="transparent"
          on.pointerdown={hand.press_rock(position_of(event), event)}
        />
      }

      // A touch on a control never scrolls. style.css says so too, but not every browser heeds
      // that inside an <svg>.
      <g class="controls" on.touchstart={_ = prevent_default(event.handle)}>
        if workshop.is_form_open { <WallControls/> } else { <RigControls/> }
      </g>
    }
  </svg>
}

fn position_of(event: PointerEvent) -> Vector {
  Vector { x: event.x, y: event.y } * (picture_width / event.width)
}

// This is all that's heard if a menu swallows a release. A control loses the pointer too, to the
// picture, as a drag begins.
fn lose_pointer(event: PointerEvent) {
  if event.target_is_self { hand.pointer_lost(event.id) }
}

// A browser follows a tap with a click on whatever is under the finger by then, which may be a
// control that the tap has brought up. Of that click, only its move of the focus is wanted.
fn end_touch(handle: EventHandle) {
  event = prevent_default(handle) else return
  event.target?.as<browser.Element>()
    ?.closest("[tabindex]")
    ?.focus(focus_visible: false, prevent_scroll: true)
}

// Returns none if it's too late, as it is once the page has begun to scroll.
fn prevent_default(handle: EventHandle) -> browser.Event? {
  event = try browser.event_of(handle)
  if not event.cancelable { return none }
  event.prevent_default()
  event
}
