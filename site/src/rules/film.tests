import ./guidebook
import ./rig { Point }
import ./vector { Vector }
import ./walls { Level }

test "no load that's shown during a night is more than the morning's worst" {
  level = each(Level.all)
  film = Film(level.wall(), each(guidebook.solution(level), guidebook.first_rig(level)))
  expect film.frames.size == 8 * 60 * 4 + 1
  for index, peak in film.morning.strap_peaks {
    expect film.frames.all(frame => frame.straps[index].webbing.tension <= peak.load)
    expect film.load_history(index, 60).max() == peak.load
  }
}

fn drawn_at(frame: Frame, point: Point) -> Vector {
  match point {
    :anchor(index) => frame.anchors[index].position
    :bag(index) => frame.bags[index].position
    :eye(eye) =>
      frame.platform.position + Vector.at_angle(frame.platform.angle.to_radians()) * F64(eye.offset)
    :ring(number) => (frame.straps.first_where(it => it.number == number)
      else panic("there's no such strap")).route[1]
  }
}

test "all night, each strap's ends are drawn on the points that they're tied to" {
  level = each(Level.all)
  rig = each(guidebook.solution(level), guidebook.first_rig(level))
  for frame in Film(level.wall(), rig).frames {
    expect frame.straps.map(strap => strap.number) == rig.straps.keys()
    for drawn in frame.straps {
      strap = rig.straps[drawn.number]
      expect (drawn.route[0] - drawn_at(frame, strap.from)).length() < 0.001
      expect (drawn.route[drawn.route.size - 1] - drawn_at(frame, strap.to)).length() < 0.001
    }
  }
}

test "the worst tilt is the steepest that's shown" {
  level = each(Level.all)
  film = Film(level.wall(), guidebook.solution(level))
  var steepest = 0.0
  for frame in film.frames { steepest = max(steepest, frame.platform.angle.abs()) }
  expect film.morning.worst_tilt.is_near(steepest, 0.05)
}
