// The backdrop: the sky, the far mountains and the cliff, lit for the time of night.
import math { pi }
import ../rules/rig { wall_height }
import ../rules/wall { Anchor, night_minutes }
import ./camera { Camera }
import ./sizes { picture_height, picture_width }

// A line down one stretch of the cliff, from its top to its bottom.
type Edge = List<(Int, Int)>

// The rock runs far off to the left, for a view that's pulled back.
const far_left: Edge = [(-20000, 0), (-20000, 600)]

const skyline: Edge = [
  (612, 0), (596, 48), (618, 96), (600, 170), (612, 214), (588, 290), (604, 352), (580, 430),
  (592, 492), (566, 552), (574, 600),
]

data Band { color: Literal, left: Edge, right: Edge }

// These are from back to front.
const bands: List<Band> = [
  Band { color: "#6d5470", left: far_left, right: skyline },
  Band {
    color: "#5e4966",
    left: far_left,
    right: [(128, 0), (92, 130), (126, 262), (70, 388), (104, 510), (62, 600)],
  },
  Band {
    color: "#765b75",
    left: [(262, 0), (232, 84), (258, 190), (208, 330), (246, 470), (214, 600)],
    right: [(420, 0), (384, 118), (428, 246), (372, 372), (410, 486), (366, 600)],
  },
  Band {
    color: "#94697a",
    left: [(548, 0), (572, 104), (538, 196), (556, 310), (518, 400), (540, 478), (506, 600)],
    right: skyline,
  },
  Band {
    color: "#c98a80",
    left: [
      (596, 0), (586, 48), (604, 98), (588, 168), (598, 212), (576, 288), (590, 350), (568, 428),
      (578, 488), (554, 548), (560, 600),
    ],
    right: skyline,
  },
]

// How deep the night is, from 0 at dusk and at dawn to 1 in between.
pub fn darkness(minute: F64) -> F64 {
  (min(minute, F64(night_minutes) - minute) / 60.0).clamp(0.0, 1.0)
}

pub view Scenery(minute: F64, camera: Camera) {
  live is_morning = minute > F64(night_minutes) / 2.0
  live stretches = stretches_seen_by(camera)
  live rock = outline(far_left, skyline, @stretches)

  <g aria-hidden="true">
    <linearGradient id="twilight" x2="0" y2="1">
      <stop offset="0" stop-color={if @is_morning { "#6fb1e6" } else { "#2d2a66" }}/>
      <stop offset="0.45" stop-color={if @is_morning { "#ffc3a6" } else { "#a04f8c" }}/>
      <stop offset="0.75" stop-color={if @is_morning { "#ffeaa7" } else { "#ffa066" }}/>
    </linearGradient>
    <rect width={picture_width} height={picture_height} fill="url(#twilight)"/>
    <rect width={picture_width} height={picture_height} fill="#141a45" opacity={darkness(minute)}/>
    <Heavens minute={minute}/>
    <Mountains/>
    <g class="cliff" transform={camera.transform()}>
      <Cliff stretches={@stretches}/>
      <path d="{@rock}" fill="#10153c" opacity={0.5 * darkness(minute)}/>
      if @is_morning {
        <path d="{@rock}" fill="#ffae6b" opacity={0.2 * (1.0 - darkness(minute))}/>
      }
    </g>
  </g>
}

// The cliff repeats up and down as far as the camera sees. Stretch 0 is the wall itself, and every
// other one is flipped so that they join up.
fn stretches_seen_by(camera: Camera) -> List<Int> {
  (top, bottom) = (-camera.shift.y / camera.zoom, camera.bottom())
  first = (top / picture_height).floor().to_int_clamped()
  List.filled_by((bottom / picture_height).ceil().to_int_clamped() - first, index => first + index)
}

// One shape runs through all the stretches, since a seam would show wherever two shapes met.
fn outline(left: Edge, right: Edge, stretches: [Int]) -> Text {
  corners = continued(right, stretches) + continued(left, stretches).reversed()
  "M{corners.map(((x, y)) => "{x} {y}").join(" ")}Z"
}

fn continued(edge: Edge, stretches: [Int]) -> Edge {
  flipped = edge.reversed().map(((x, y)) => (x, wall_height - y))
  var corners = Edge()
  for stretch in stretches {
    for (x, y) in if stretch % 2 == 0 { edge } else { flipped } {
      corners.push((x, y + stretch * wall_height))
    }
  }

  corners
}

view Heavens(minute: F64) {
  live progress = minute / F64(night_minutes)
  live sunrise = ((@progress - 0.88) / 0.12).clamp(0.0, 1.0)

  <g fill="#fff8dc" opacity={(0.25 + 0.75 * darkness(minute)) * (1.0 - @sunrise)}>
    for star in 0..34 {
      <circle
        cx={612 + star * star * 37 % 163}
        cy={8 + star * 97 % 370}
        r={if star % 5 == 0 { 1.7 } else { 1.0 }}
      />
    }
  </g>
  <path
    d="M6 -25A26 26 0 1 0 25 8 21 21 0 0 1 6 -25Z"
    fill="#fff3c4"
    opacity={1.0 - @sunrise}
    transform="translate({735.0 - 85.0 * @progress} {250.0 - 170.0 * (0.8 * pi * @progress).sin()})"
  />
  <g transform="translate(712 {540.0 - 150.0 * @sunrise})" opacity={@sunrise} fill="#fffbe0">
    <circle r="56" opacity="0.35"/>
    <circle r="34"/>
  </g>
}

view Mountains() {
  <path d="M0 480H560L634 402 668 440 690 424 716 456 752 410 780 440V600H0Z" fill="#5b4c8c"/>
  <path
    d="M634 402L654 424 640 421 632 432 624 420 614 423ZM752 410L768 427 756 425 749 433 738 428Z"
    fill="#d9cdf0"
  />
  <path d="M0 530H560L612 484 664 522 722 478 780 526V600H0Z" fill="#3f386f"/>
  <path d="M0 574H560Q640 540 700 562T780 556V600H0Z" fill="#27264f"/>
  for tree in 0..9 {
    <path d="M{590 + tree * 22} {538 + tree * 7 % 16}l9 34h-18z" fill="#27264f"/>
  }
}

view Cliff(stretches: [Int]) {
  for index, band in bands key index {
    <path d="{outline(band.left, band.right, stretches)}" fill={band.color}/>
  }
  for stretch in stretches {
    flip = if stretch % 2 == 0 { "" } else { "translate(0 {picture_height}) scale(1 -1)" }
    <g transform="translate(0 {stretch * wall_height}) {flip}"><Weathering/></g>
  }
}

view Weathering() {
  <path
    d="M14 330l46 -8 30 10M452 520l40 -10 44 8M110 556l52 -6 26 12M470 262l34 8 30 -8M20 36l40 10 34 -6M286 26l44 8 30 -10M30 470l30 8M318 572l48 -8"
    fill="none"
    stroke="#4d3c5a"
    stroke-width="3"
    stroke-linecap="round"
    stroke-linejoin="round"
    opacity="0.6"
  />
  for fleck in 0..30 {
    <ellipse
      cx={20 + fleck * fleck * 53 % 521}
      cy={15 + fleck * 131 % 577}
      rx={2 + fleck % 4}
      ry="2"
      fill={if fleck % 3 == 0 { "#9aa77c" } else { "#4d3c5a" }}
      opacity="0.35"
    />
  }
}

// The crack that an anchor is set in. Its slant comes from its place, so that no two look alike.
pub view Crack(anchor: Anchor) {
  <path
    transform="translate({anchor.spot.x} {anchor.spot.y}) rotate({anchor.spot.x * 7 % 50 - 25})"
    d="M4 -84L-5 -54 1 -34 -6 -8 -3 20 -9 42 -2 62 -6 96 2 62 -3 42 5 20 4 -8 6 -34 -1 -54Z"
    fill="#2a2040"
    opacity="0.65"
  />
}
