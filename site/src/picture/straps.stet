// Straps. A taut one is drawn thicker as its load grows, and a slack one droops.
import ../rules/frame { StrapState }
import ../rules/vector { Vector }
import ./figures { coordinates, translation }

pub table color(number: Int) -> Literal {
  1    => "#5fd4f4"
  2    => "#ff8fc7"
  3    => "#c5ee6b"
  4    => "#ffac5e"
  5    => "#c7a8ff"
  6    => "#fff08a"
  7    => "#7af0cf"
  else => "#f1ede4"
}

pub fn path(strap: StrapState) -> Text {
  spare = spare_per_leg(strap)
  var drawn = "M{coordinates(strap.route[0])}"
  for index in 1..strap.route.size {
    (start, end) = (strap.route[index - 1], strap.route[index])
    drawn.add(if spare > 0.0 { "Q{coordinates(droop(start, end, spare))} " } else { "L" })
    drawn.add(coordinates(end))
  }

  drawn
}

fn spare_per_leg(strap: StrapState) -> F64 {
  max(0.0, -strap.webbing.stretch) * 100.0 / F64(strap.route.size - 1)
}

// The direction, in degrees, from a leg's start to where it's drawn about this far along.
pub fn heading(strap: StrapState, start: Vector, end: Vector, distance: F64) -> F64 {
  control = droop(start, end, spare_per_leg(strap))
  share = distance / 2.0 / max(distance, (control - start).length())
  (start.toward(control, share).toward(control.toward(end, share), share) - start).degrees()
}

// The control point of a parabola that's about `spare` centimeters longer than its chord.
fn droop(start: Vector, end: Vector, spare: F64) -> Vector {
  chord = end - start
  sag = (spare * (3.0 * chord.length() + 2.0 * spare) / 8.0).sqrt()
  downward = chord.turned() / max(1.0, chord.length()).copysign(chord.x)
  start.toward(end, 0.5) + downward * (1.6 * sag) + Vector { y: 0.6 * sag }
}

pub view Strap(strap: StrapState, is_selected: Bool) {
  live thickness = 2.5 + min(strap.webbing.tension, 2500.0) / 240.0
  live outline = path(strap)

  <g
    class="strap"
    data-number={strap.number}
    fill="none"
    stroke-linecap="round"
    stroke-linejoin="round"
  >
    if is_selected {
      <path d="{@outline}" stroke="white" opacity="0.4" stroke-width={@thickness + 14.0}/>
    }
    <path d="{@outline}" stroke="#241b38" stroke-width={@thickness + 3.5}/>
    <path class="webbing" d="{@outline}" stroke={color(strap.number)} stroke-width={@thickness}/>
  </g>
}

pub view Ring(position: Vector) {
  <g class="ring" transform={translation(position)} fill="none">
    <circle r="10" stroke="#241b38" stroke-width="8"/>
    <circle r="10" stroke="#eef2ff" stroke-width="4"/>
  </g>
}
