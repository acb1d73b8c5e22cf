// The knob by which a bag, a ring, an anchor or the platform is moved.
import ../rules/vector { Vector }
import ./figures { translation }
import ./sizes { control_reach, grip_radius }

pub view Grip(offset: Vector, reach: F64 = control_reach, rim: Literal = "none") {
  <g class="grip" transform={translation(offset)}>
    <circle r={reach} fill="transparent"/>
    <circle r={grip_radius} fill="#241b38" stroke={rim} stroke-width="2.5"/>
    <path d="M-8 0H8M0 -8V8M-5 -3l-3 3 3 3M5 -3l3 3 -3 3M-3 -5l3 -3 3 3M-3 5l3 3 3 -3"/>
  </g>
}
