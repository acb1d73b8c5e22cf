// The controls that lie over the picture, in place of the rig's, while My wall's form is open.
import ../rules/rig { Point }
import ../rules/vector { Vector }
import ../rules/words
import ../state/hand
import ../state/workshop
import ./arrow_keys
import ./figures { translation }
import ./grip { Grip }
import ./sizes { dot_reach, grip_radius }

pub view WallControls() {
  <WallMover point={:eye(:middle)} name="the platform">
    <rect class="halo" x="-130" y="-62" width="260" height="88" rx="16"/>
    <Grip offset={Vector { y: 16.0 }}/>
  </WallMover>
  for index in 0..workshop.wall.anchors.size {
    <WallMover point={:anchor(index)} name={words.point_name(workshop.wall, :anchor(index))}>
      <circle class="halo" r={dot_reach}/>
      <Grip offset={Vector { x: -19.0, y: 19.0 }} reach={grip_radius}/>
    </WallMover>
  }
}

view WallMover(point: Point, name: Str, children: view()) {
  <g
    class="mover wall-handle"
    role="button"
    tabindex="0"
    aria-label="Move {name}"
    transform={translation(hand.position_of(point))}
    on.pointerdown={hand.grab(point, event)}
    on.pointermove={}
    on.keydown={
      direction = arrow_keys.direction_of(event.key) else return
      step = if event.shift { arrow_keys.fine_step } else { arrow_keys.step }
      hand.nudge_on_wall(point, direction * step)
      event.prevent_default()
    }
  >
    children()
  </g>
}
