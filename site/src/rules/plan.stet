import ./frame { Frame, Placed }
import ./layout
import ./rig { Rig }
import ./wall { Wall }

// The picture to rig by. Everything stays where the player put it, so that it's easy to tie to, but
// has the loads that it will have once it hangs at dusk.
pub fn picture(wall: Wall, rig: Rig, dusk: Frame) -> Frame {
  var straps = dusk.straps
  for edit strap in straps {
    strap.route = layout.route(rig, strap.number).map(point => layout.position(wall, rig, point))
  }

  middle = Placed { position: layout.vector_of(wall.platform) }
  bags = rig.bags.map(spot => Placed { position: layout.vector_of(spot) })
  Frame { ..dusk, straps, bags, platform: middle, teapot: middle }
}
