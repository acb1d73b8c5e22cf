// One moment of the camp, with all that it takes to draw it. Positions are in centimeters.
import ./camp { Camp }
import ./hold { Hold }
import ./script { Pose }
import ./teapot { Teapot }
import ./vector { Vector }
import ./webbing { Webbing }

// The angle is in degrees, clockwise.
pub data Placed { position: Vector, angle: F64 = 0.0 }

pub data AnchorState { position: Vector, force: Vector, hold: Hold }

// The route has the two ends, with the ring between them if there is one.
pub data StrapState { key number: Int, route: List<Vector>, webbing: Webbing }

pub data Frame {
  anchors: List<AnchorState>,
  straps: List<StrapState>,
  platform: Placed,
  bags: List<Placed>,
  teapot: Placed,
  poses: List<Pose>,
  wind: F64,
}

pub fn Frame.of(camp: Camp, teapot: Teapot, poses: [Pose], wind: F64) -> Frame {
  Frame {
    anchors: List.filled_by(camp.holds.size, index => anchor_state(camp, index)),
    straps: camp.lines.map(line => StrapState {
      number: line.number,
      route: line.route.map(fixing => camp.bodies[fixing.body].point(fixing.offset) * 100.0),
      webbing: line.webbing,
    }),
    platform: Placed { position: camp.platform().point(0.0) * 100.0, angle: camp.tilt() },
    bags: List.filled_by(camp.bag_count, bag => placed_bag(camp, camp.bag_body(bag))),
    teapot: Placed { position: teapot.position * 100.0, angle: teapot.angle.to_degrees() },
    poses,
    wind,
  }
}

fn anchor_state(camp: Camp, index: Int) -> AnchorState {
  AnchorState {
    position: camp.bodies[index].center * 100.0,
    force: camp.force_on(index),
    hold: camp.holds[index],
  }
}

// A bag hangs in line with its straps' pull. The extra lift keeps it upright when they go slack.
fn placed_bag(camp: Camp, body: Int) -> Placed {
  lift = camp.force_on(body) + Vector { y: -100.0 }
  Placed { position: camp.bodies[body].center * 100.0, angle: lift.turned().degrees() }
}
