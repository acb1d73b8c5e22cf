// The whole camp at one moment, drawn from back to front.
import ../rules/frame { Frame }
import ../rules/wall { Wall }
import ./anchors
import ./camera { Camera }
import ./figures
import ./labels
import ./scenery
import ./straps
import ./tags { Perch, Tag }

// The sleepers open their eyes wide at a tilt of this many degrees.
const alarming_tilt = 9.0

pub view Scene(
  wall: Wall,
  frame: Frame,
  perches: [Perch],
  is_awake: Bool,
  selected: Int? = none,
  camera: Camera = Camera {},
) {
  live label_places = labels.places(wall.anchors)

  <g class="scene" aria-hidden="true">
    for index, anchor in wall.anchors key index { <scenery.Crack anchor={anchor}/> }
    for strap in frame.straps {
      <straps.Strap strap={strap} is_selected={selected == strap.number}/>
    }
    for index, placed in frame.bags key index {
      <g class="bag" transform={figures.placement(placed)}>
        <figures.Luggage bag={wall.bags[index]}/>
      </g>
    }
    <figures.Platform
      placed={frame.platform}
      poses={frame.poses}
      is_awake={is_awake}
      is_alarmed={frame.platform.angle.abs() > alarming_tilt}
    />
    <figures.Teapot
      placed={frame.teapot}
      is_steaming={frame.poses.any(pose => pose.activity == :brewing)}
    />
    for index, state in frame.anchors key index {
      <anchors.Fitting anchor={wall.anchors[index]} state={state}/>
    }
    for index, state in frame.anchors key index {
      <anchors.Label wall={wall} index={index} state={state} place={@label_places[index]}/>
    }
    for index, strap in frame.straps {
      if strap.route is [_, ring, _] { <straps.Ring position={ring}/> }
      if perches[index].on(strap).y + tags.half_tag.y <= camera.bottom() {
        <Tag strap={strap} perch={perches[index]}/>
      }
    }
  </g>
}
