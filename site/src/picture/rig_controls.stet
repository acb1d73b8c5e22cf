// The controls that lie over the picture while the camp is being rigged.
import ../rules/frame { StrapState }
import ../rules/layout
import ../rules/rig { End, Point }
import ../rules/vector { Vector }
import ../rules/words
import ../state/gesture { StrapEnd, snap_distance }
import ../state/hand
import ../state/workshop
import ./arrow_keys
import ./figures { coordinates, depth, half_width, translation }
import ./grip { Grip }
import ./grip_places
import ./handle_places
import ./obstacles
import ./placing { Patch }
import ./sizes { bag_bottom, bag_side, bag_top, control_reach, dot_reach, handle_radius }
import ./straps

pub view RigControls() {
  live fixed_controls = obstacles.fixed_controls(workshop.wall, workshop.rig)
  live patches = obstacles.patches(workshop.wall, workshop.planned)
  live ringed = workshop.planned.straps
    .map(strap => strap.number)
    .filter(number => workshop.rig.has(:ring(number)))
  live ring_grips = grip_places.places(
    @ringed.map(number => hand.position_of(:ring(number))),
    @fixed_controls,
    @patches + [obstacles.sleepers(workshop.planned)],
  )

  for strap in workshop.planned.straps {
    <path
      class="strap-handle"
      d="{straps.path(strap)}"
      on.pointerdown={hand.press_strap(strap.number)}
    />
  }
  if hand.origin is some(from) and hand.loose_end is some(end) {
    <path class="loose-strap" d="M{coordinates(hand.position_of(from))}L{coordinates(end)}"/>
  }
  for index in 0..workshop.rig.bags.size { <BagMover index={index}/> }

  // These lie under the dots, so that a press on a dot is always the dot's.
  for strap in workshop.planned.straps {
    if workshop.selected == strap.number {
      <EndHandles strap={strap} controls={@fixed_controls + @ring_grips} patches={@patches}/>
    }
  }
  for index, number in @ringed key number {
    <RingMover
      number={number}
      position={hand.position_of(:ring(number))}
      place={@ring_grips[index]}
    />
  }
  for point in layout.points(workshop.rig) key point {
    <TiePoint point={point} position={hand.position_of(point)}/>
  }
}

view EndHandles(strap: StrapState, controls: [Vector], patches: [Patch]) {
  live places = handle_places.places(strap, controls, patches)

  for index, end in End.all key index {
    <EndHandle held={StrapEnd { number: strap.number, end }} place={@places[index]}/>
  }
}

view EndHandle(held: StrapEnd, place: Vector) {
  point = workshop.rig.straps.get(held.number)?.point_at(held.end) else return
  toward_dot = hand.position_of(point) - place

  <path class="leader" d="M{coordinates(place)}l{coordinates(toward_dot)}"/>
  <g
    class="end-handle"
    role="button"
    tabindex="0"
    aria-label="Move strap {held.number}'s end from {words.point_name(workshop.wall, point)}"
    aria-pressed={hand.moving_end == held}
    transform={translation(place)}
    on.pointerdown={hand.press_end(held, event)}
    on.pointermove={}
    on.keydown={
      if event.key != "Enter" and event.key != " " { return }
      if not event.repeat { hand.pick_end(held) }
      event.prevent_default()
    }
  >
    <circle class="halo" r={control_reach}/>
    <circle class="inked" r={handle_radius} fill={straps.color(held.number)}/>
    <path
      class="inked"
      d="M-6 0H6M1 -5l5 5 -5 5"
      fill="none"
      transform="rotate({toward_dot.degrees().to_fixed(0)})"
    />
  </g>
}

view TiePoint(point: Point, position: Vector) {
  <g
    class="tie-point"
    class.aimed={hand.target == point}
    role="button"
    tabindex="0"
    aria-label="Tie {words.point_name(workshop.wall, point)}"
    aria-pressed={hand.origin == point and hand.moving_end is none}
    transform={translation(position)}
    on.pointerdown={hand.press(point, event)}
    on.pointermove={}
    on.keydown={press_key(point, event)}
  >
    // A press has to land on a point from as far away as a loose strap snaps to it. This is
    // never removed, or the picture wouldn't hear the end of a touch that began on it.
    <circle r={if hand.origin is none { 0.0 } else { snap_distance }} fill="transparent"/>
    <circle class="halo" r={dot_reach}/>
    <circle class="dot" r="6.5"/>
  </g>
}

fn press_key(point: Point, event: KeyEvent) {
  match event.key {
    "Enter" | " " => if not event.repeat { hand.pick(point) }
    else => hand.nudge(point, (arrow_keys.direction_of(event.key) else return) * arrow_keys.step)
  }

  event.prevent_default()
}

// A bag is moved by its body too.
view BagMover(index: Int) {
  bag = workshop.wall.bags[index]
  (side, bottom) = (max(bag_side, half_width(bag)), max(bag_bottom, depth(bag)))

  <g
    class="mover"
    transform={translation(hand.position_of(:bag(index)))}
    on.pointerdown={hand.grab(:bag(index), event)}
    on.pointermove={}
  >
    <rect x={-side} y={bag_top} width={2.0 * side} height={bottom - bag_top} fill="transparent"/>
    <Grip offset={grip_places.offset_on(bag)}/>
  </g>
}

// Dragging a ring ties a strap to it, so it's moved by a grip, which is rimmed in its strap's
// color.
view RingMover(number: Int, position: Vector, place: Vector) {
  var taken_at = Vector {}

  // A grip that's held stays with the pointer, even if it passes a better place.
  live offset = if workshop.carried == :ring(number) {
    grip_places.in_picture(position + @taken_at) - position
  } else {
    place - position
  }

  <g
    class="mover"
    transform={translation(position)}
    on.pointerdown={
      @taken_at = @offset
      hand.grab(:ring(number), event)
    }
    on.pointermove={}
  >
    <path class="leader" d="M0 0L{coordinates(@offset)}"/>
    <Grip offset={@offset} rim={straps.color(number)}/>
  </g>
}
