import test_tabs { css }
import ../player { change_the_wall, open_my_wall }
import ../pointers { cm, mouse }
import ../rules/rig { Spot }
import ../rules/walls { Level }

test "on the seven walls, each label is above its anchor" {
  anchors = each(Level.all).wall().anchors
  expect places(anchors)
    == anchors.map(it => Vector { x: F64(max(58, it.spot.x)), y: F64(it.spot.y - 47) })
}

test "two anchors that are as close as can be have clear labels, even in a corner" {
  (x, y) = (each(20, 250, 500), each(20, 250, 530))
  (across, down) = each((50, 0), (0, 50), (30, 40))
  spots = [Spot { x, y }, Spot { x: x + across, y: y + down }]
  found = places(spots.map(spot => Anchor { gear: :nut, spot, rating: 500 }))
  expect covered(found[0], found[1..], half_label) == 0
  for place in found {
    expect covered(place, spots.map(spot => layout.vector_of(spot)), half_anchor) == 0
    expect 54.0 <= place.x <= 575.0 and 18.0 <= place.y <= 582.0
  }
}

test "labels that have no room above go beside their anchors, on a desktop and a phone alike"
    with test_tabs {
  tab = open_my_wall()
  tab.resize(each(1280, 390), 800)
  change_the_wall(tab)
  mouse.drag(tab, cm(470.0, 95.0), cm(500.0, 20.0))
  mouse.drag(tab, cm(360.0, 150.0), cm(440.0, 20.0))
  for index, middle in ["160.0 93.0", "358.0 20.0", "571.0 20.0"] {
    label = css(":nth-child({index + 1} of .anchor-label)")
    expect tab.attribute(label, "transform") == "translate({middle})"
  }
}
