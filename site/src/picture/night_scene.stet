// The camp during the night, with the wind and whoever has bailed out.
import ../rules/film { Film }
import ../rules/frame { Frame, Placed }
import ../rules/night { frames_per_second, last_frame }
import ../rules/vector { Vector }
import ./camera { Camera }
import ./figures { Parachutist, translation }
import ./scene { Scene }
import ./scenery
import ./sizes { picture_width }
import ./tags

pub view NightScene(film: Frozen<Film>, index: Int, camera: Camera) {
  live frame = film.frames[index]
  live perches = tags.perches(film.frames[0])

  <radialGradient id="lamplight">
    <stop offset="0" stop-color="#ffc56b" stop-opacity="0.4"/>
    <stop offset="1" stop-color="#ffc56b" stop-opacity="0"/>
  </radialGradient>
  if @frame.wind != 0.0 { <Wind newtons={@frame.wind} index={index}/> }
  <g class="camera" transform={camera.transform()}>
    <circle
      cy="-20"
      r="230"
      fill="url(#lamplight)"
      opacity={scenery.darkness(night.minute_of(index))}
      transform={translation(@frame.platform.position)}
    />
    <Scene
      wall={film.morning.wall}
      frame={@frame}
      perches={@perches}
      is_awake={index < 40 or index > last_frame - 60}
      camera={camera}
    />
    if film.morning.sleepers_left is some(left) and index >= left.frame {
      <Escape
        last_aboard={film.frames[left.frame - 1]}
        seconds={F64(index - left.frame) / F64(frames_per_second)}
      />
    }
  </g>
}

view Wind(newtons: F64, index: Int) {
  <g
    class="wind"
    fill="none"
    stroke="white"
    stroke-width="2.5"
    stroke-linecap="round"
    opacity={min(0.6, newtons.abs() / 120.0)}
    transform={if newtons < 0.0 { "translate({picture_width} 0) scale(-1 1)" }}
  >
    for streak in 0..7 {
      <path d="M{(index * 11 + streak * 347) % 900 - 120} {170 + streak * 62}h84c22 0 22 -24 5 -22c-9 1 -9 12 -1 12"/>
    }
  </g>
}

// Each rider leaps clear, and then drifts down and away from the cliff.
view Escape(last_aboard: Frame, seconds: F64) {
  live axis = Vector.at_angle(last_aboard.platform.angle.to_radians())
  live leap = 1.0 - (-4.0 * seconds).exp()

  for pose in last_aboard.poses {
    start = last_aboard.platform.position + @axis * pose.place - @axis.turned() * 29.0
    drift = Vector {
      x: 0.4 * pose.place * @leap + 55.0 * seconds,
      y: 85.0 * seconds - 90.0 * @leap,
    }
    sway = 12.0 * (2.5 * seconds + pose.place).sin()
    <Parachutist
      pose={pose}
      placed={Placed { position: start + drift, angle: sway }}
      spread={min(1.0, 2.5 * seconds)}
    />
  }
}
