import ../rules/rig { Spot }
import ../rules/walls { Level }

test "on the seven walls, each label is above its anchor" {
  anchors = each(Level.all).wall().anchors
  expect places(anchors)
    == anchors.map(it => Vector { x: F64(max(58, it.spot.x)), y: F64(it.spot.y - 47) })
}

test "two anchors that are as close as can be have clear labels, even in a corner" {
  (x, y) = (each(20, 250, 500), each(20, 250, 530))
  (across, down) = each((50, 0), (0, 50), (30, 40))
  spots = [Spot { x, y }, Spot { x: x + across, y: y + down }]
  found = places(spots.map(spot => Anchor { gear: :nut, spot, rating: 500 }))
  expect covered(found[0], found[1..], half_label) == 0
  for place in found {
    expect covered(place, spots.map(spot => layout.vector_of(spot)), half_anchor) == 0
    expect 54.0 <= place.x <= 575.0 and 18.0 <= place.y <= 582.0
  }
}
