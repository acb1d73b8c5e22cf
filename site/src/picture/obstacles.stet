// What the handles and the rings' grips make way for.
import ../rules/frame { Frame }
import ../rules/layout
import ../rules/rig { Rig }
import ../rules/vector { Vector }
import ../rules/wall { Wall }
import ./grip_places
import ./labels
import ./placing { Patch }
import ./sizes { bag_bottom, bag_side, bag_top, half_label }
import ./tags

// The middles of the dots and of the bags' grips.
pub fn fixed_controls(wall: Wall, rig: Rig) -> List<Vector> {
  grips = List.filled_by(
    rig.bags.size,
    index => layout.position(wall, rig, :bag(index)) + grip_places.offset_on(wall.bags[index]),
  )
  layout.points(rig).map(point => layout.position(wall, rig, point)) + grips
}

// The tags, the anchors' labels and the bags.
pub fn patches(wall: Wall, frame: Frame) -> List<Patch> {
  var found = List<Patch>()
  for index, perch in tags.perches(frame) {
    found.push(Patch { middle: perch.on(frame.straps[index]), half_size: tags.half_tag })
  }

  for middle in labels.places(wall.anchors) { found.push(Patch { middle, half_size: half_label }) }

  for bag in frame.bags {
    found.push(Patch {
      middle: bag.position + Vector { y: (bag_top + bag_bottom) / 2.0 },
      half_size: Vector { x: bag_side, y: (bag_bottom - bag_top) / 2.0 },
    })
  }

  found
}

// The dotted line from a grip to its ring would be lost on their faces.
pub fn sleepers(frame: Frame) -> Patch {
  Patch {
    middle: frame.platform.position + Vector { y: -25.0 },
    half_size: Vector { x: 120.0, y: 42.0 },
  }
}
