// The controls that lie over the picture while the camp is being rigged.
import ../rules/frame { StrapState }
import ../rules/layout
import ../rules/rig { End, Point }
import ../rules/vector { Vector }
import ../rules/words
import ../state/gesture { StrapEnd, snap_distance }
import ../state/hand
import ../state/workshop
import ./figures { coordinates, depth, half_width, placement, translation }
import ./grip_places
import ./handle_places
import ./labels
import ./placing { Patch }
import ./sizes {
  bag_bottom, bag_side, bag_top, control_reach, dot_reach, grip_radius, half_label, handle_radius,
}
import ./straps
import ./tags

pub view Handles() {
  live ringed = workshop.planned.straps
    .map(strap => strap.number)
    .filter(number => workshop.rig.has(:ring(number)))
  live ring_grips = grip_places.places(
    @ringed.map(number => hand.position_of(:ring(number))),
    fixed_controls(),
    patches() + [sleepers()],
  )

  for strap in workshop.planned.straps {
    <path
      class="strap-handle"
      d="{straps.path(strap)}"
      on.pointerdown={hand.press_strap(strap.number)}
    />
  }
  if hand.origin is some(from) and hand.loose_end is some(end) {
    <path class="loose-strap" d="M{coordinates(hand.position_of(from))}L{coordinates(end)}"/>
  }
  for index in 0..workshop.rig.bags.size { <BagMover index={index}/> }

  // These lie under the dots, so that a press on a dot is always the dot's.
  for strap in workshop.planned.straps {
    if workshop.selected == strap.number { <EndHandles strap={strap} ring_grips={@ring_grips}/> }
  }
  for index, number in @ringed key number {
    <RingMover
      number={number}
      position={hand.position_of(:ring(number))}
      place={@ring_grips[index]}
    />
  }
  for point in layout.points(workshop.rig) key point {
    <TiePoint point={point} position={hand.position_of(point)}/>
  }
}

view EndHandles(strap: StrapState, ring_grips: [Vector]) {
  live places = handle_places.places(strap, fixed_controls() + ring_grips, patches())

  for index, end in End.all key index {
    <EndHandle held={StrapEnd { number: strap.number, end }} place={@places[index]}/>
  }
}

// The dots and the bags' grips, which the other controls make way for.
fn fixed_controls() -> List<Vector> {
  grips = List.filled_by(
    workshop.rig.bags.size,
    index => hand.position_of(:bag(index)) + bag_grip_offset(index),
  )
  layout.points(workshop.rig).map(point => hand.position_of(point)) + grips
}

// The tags, the anchors' labels and the bags.
fn patches() -> List<Patch> {
  frame = workshop.planned
  var found = List<Patch>()
  for index, perch in tags.perches(frame) {
    found.push(Patch { middle: perch.on(frame.straps[index]), half_size: tags.half_tag })
  }

  for middle in labels.places(workshop.wall.anchors) {
    found.push(Patch { middle, half_size: half_label })
  }

  for bag in frame.bags {
    found.push(Patch {
      middle: bag.position + Vector { y: (bag_top + bag_bottom) / 2.0 },
      half_size: Vector { x: bag_side, y: (bag_bottom - bag_top) / 2.0 },
    })
  }

  found
}

// The dotted line from a grip to its ring would be lost on their faces.
fn sleepers() -> Patch {
  Patch {
    middle: workshop.planned.platform.position + Vector { y: -25.0 },
    half_size: Vector { x: 120.0, y: 42.0 },
  }
}

view EndHandle(held: StrapEnd, place: Vector) {
  point = workshop.rig.straps.get(held.number)?.point_at(held.end) else return
  toward_dot = hand.position_of(point) - place

  <path class="leader" d="M{coordinates(place)}l{coordinates(toward_dot)}"/>
  <g
    class="end-handle"
    role="button"
    tabindex="0"
    aria-label="Move strap {held.number}'s end from {words.point_name(workshop.wall, point)}"
    aria-pressed={hand.moving_end == held}
    transform={translation(place)}
    on.pointerdown={hand.press_end(held, event)}
    on.pointermove={}
    on.keydown={
      if event.key != "Enter" and event.key != " " { return }
      if not event.repeat { hand.pick_end(held) }
      event.prevent_default()
    }
  >
    <circle class="halo" r={control_reach}/>
    <circle class="inked" r={handle_radius} fill={straps.color(held.number)}/>
    <path
      class="inked"
      d="M-6 0H6M1 -5l5 5 -5 5"
      fill="none"
      transform="rotate({toward_dot.degrees().to_fixed(0)})"
    />
  </g>
}

view TiePoint(point: Point, position: Vector) {
  <g
    class="tie-point"
    class.aimed={hand.target == point}
    role="button"
    tabindex="0"
    aria-label="Tie {words.point_name(workshop.wall, point)}"
    aria-pressed={hand.origin == point and hand.moving_end is none}
    transform={translation(position)}
    on.pointerdown={hand.press(point, event)}
    on.pointermove={}
    on.keydown={press_key(point, event)}
  >
    // A press has to land on a point from as far away as a loose strap snaps to it. This is
    // never removed, or the picture wouldn't hear the end of a touch that began on it.
    <circle r={if hand.origin is none { 0.0 } else { snap_distance }} fill="transparent"/>
    <circle class="halo" r={dot_reach}/>
    <circle class="dot" r="6.5"/>
  </g>
}

fn press_key(point: Point, event: KeyEvent) {
  match event.key {
    "Enter" | " " => if not event.repeat { hand.pick(point) }
    else => hand.nudge(point, (direction_of(event.key) else return) * 10.0)
  }

  event.prevent_default()
}

table direction_of(key: Str) -> Vector? {
  "ArrowLeft"  => Vector { x: -1.0 }
  "ArrowRight" => Vector { x: 1.0 }
  "ArrowUp"    => Vector { y: -1.0 }
  "ArrowDown"  => Vector { y: 1.0 }
  else         => none
}

// These take the place of the others while the wall is being set.
pub view WallHandles() {
  <WallHandle point={:eye(:middle)} name="the platform">
    <rect class="halo" x="-130" y="-62" width="260" height="88" rx="16"/>
    <Grip offset={Vector { y: 16.0 }}/>
  </WallHandle>
  for index in 0..workshop.wall.anchors.size {
    <WallHandle point={:anchor(index)} name={words.point_name(workshop.wall, :anchor(index))}>
      <circle class="halo" r={dot_reach}/>
      <Grip offset={Vector { x: -19.0, y: 19.0 }} reach={grip_radius}/>
    </WallHandle>
  }
}

view WallHandle(point: Point, name: Str, children: view()) {
  <g
    class="mover wall-handle"
    role="button"
    tabindex="0"
    aria-label="Move {name}"
    transform={translation(hand.position_of(point))}
    on.pointerdown={hand.grab(point, event)}
    on.pointermove={}
    on.keydown={
      direction = direction_of(event.key) else return
      hand.nudge_on_wall(point, direction * if event.shift { 1.0 } else { 10.0 })
      event.prevent_default()
    }
  >
    children()
  </g>
}

// A bag's grip stands just clear of its side, so that it hides none of the label.
fn bag_grip_offset(index: Int) -> Vector {
  Vector { x: -(half_width(workshop.wall.bags[index]) + grip_radius + 1.0), y: 68.0 }
}

// A bag is moved by its body too.
view BagMover(index: Int) {
  bag = workshop.wall.bags[index]
  (side, bottom) = (max(bag_side, half_width(bag)), max(bag_bottom, depth(bag)))

  <g
    class="mover"
    transform={translation(hand.position_of(:bag(index)))}
    on.pointerdown={hand.grab(:bag(index), event)}
    on.pointermove={}
  >
    <rect x={-side} y={bag_top} width={2.0 * side} height={bottom - bag_top} fill="transparent"/>
    <Grip offset={bag_grip_offset(index)}/>
  </g>
}

// Dragging a ring ties a strap to it, so it's moved by a grip, which is rimmed in its strap's
// color.
view RingMover(number: Int, position: Vector, place: Vector) {
  var taken_at = Vector {}

  // A grip that's held stays with the pointer, even if it passes a better place.
  live offset = if workshop.carried == :ring(number) {
    grip_places.in_picture(position + @taken_at) - position
  } else {
    place - position
  }

  <g
    class="mover"
    transform={translation(position)}
    on.pointerdown={
      @taken_at = @offset
      hand.grab(:ring(number), event)
    }
    on.pointermove={}
  >
    <path class="leader" d="M0 0L{coordinates(@offset)}"/>
    <Grip offset={@offset} rim={straps.color(number)}/>
  </g>
}

view Grip(offset: Vector, reach: F64 = control_reach, rim: Literal = "none") {
  <g class="grip" transform={translation(offset)}>
    <circle r={reach} fill="transparent"/>
    <circle r={grip_radius} fill="#241b38" stroke={rim} stroke-width="2.5"/>
    <path d="M-8 0H8M0 -8V8M-5 -3l-3 3 3 3M5 -3l3 3 -3 3M-3 -5l3 -3 3 3M-3 5l3 3 3 -3"/>
  </g>
}

// An outline of where the platform and the bags will come to rest, if that's far from the plan.
pub view Ghosts() {
  live dusk = workshop.dusk
  live shift = (@dusk.platform.position - workshop.planned.platform.position).length()

  if not workshop.untied.has(:eye(:middle))
      and (@shift > 20.0 or @dusk.platform.angle.abs() > 3.0) {
    <g class="ghost-platform outline" transform={placement(@dusk.platform)}>
      <rect x="-124" y="-5" width="248" height="10" rx="5"/>
      <text x="-122" y="22">"will hang here"</text>
    </g>
  }
  for index, bag in @dusk.bags key index {
    if workshop.untied.has(:bag(index)) { continue }
    if (bag.position - hand.position_of(:bag(index))).length() > 25.0 {
      <g class="outline" transform={placement(bag)}>
        <rect x="-28" y="16" width="56" height="58" rx="13"/>
      </g>
    }
  }
}
