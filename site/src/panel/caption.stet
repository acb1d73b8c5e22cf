// The words on top of the picture: what to do next, or else the time and the tilt.
import ../rules/rig { Point }
import ../rules/words
import ../state/hand
import ../state/playback
import ../state/workshop

pub view Caption() {
  if playback.film is some(film) {
    tilt = film.frames[playback.frame].platform.angle
    <p class="caption readout">
      <strong class="clock">{words.clock_at(playback.frame)}</strong>
      <span class="spirit-level">
        <span style.left="{50.0 - 1.4 * tilt.clamp(-30.0, 30.0)}%"></span>
      </span>
      <span class="tilt">"Tilt {words.degrees(tilt)}"</span>
    </p>
  } else {
    <p class="caption advice" role="status">{advice()}</p>
  }
}

fn advice() -> Text {
  if workshop.is_form_open {
    return "Drag the anchors and the platform, or use the arrow keys on them."
  }

  if hand.moving_end is some(held) and workshop.rig.straps.get(held.number) is some(strap) {
    return "Moving strap {held.number}'s end from {name(strap.point_at(held.end))}. Now choose a dot."
  }

  if hand.origin is some(from) { return "Tying from {name(from)}. Now choose the other end." }
  if workshop.untied.first() is some(load) {
    return "Nothing holds up {if load is :eye(_) { "the platform" } else { name(load) }} yet. Drag between two white dots."
  }

  if workshop.dusk.anchors.find_where(it => it.force.length() > it.hold.rating) is some(index) {
    return "That's more than {name(:anchor(index))} can hold."
  }

  if workshop.rig.spare_straps() == 0 { return "Every strap is in use. Select one to change it." }
  "Drag between two white dots to tie a strap. Loads are in kN."
}

fn name(point: Point) -> Text { words.point_name(workshop.wall, point) }
