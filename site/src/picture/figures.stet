// The cast and the furniture. Each is drawn at its own origin, and placed by its caller.
import ../rules/frame { Placed }
import ../rules/script { Pose }
import ../rules/vector { Vector }
import ../rules/wall { Bag }

pub fn coordinates(position: Vector) -> Text { "{position.x.to_fixed(1)} {position.y.to_fixed(1)}" }

pub fn translation(position: Vector) -> Text { "translate({coordinates(position)})" }

pub fn placement(placed: Placed) -> Text {
  "{translation(placed.position)} rotate({placed.angle.to_fixed(1)})"
}

// The corners of a box in a figure's own coordinates, once the figure has been placed.
fn box_corners(placed: Placed, left: F64, right: F64, top: F64, bottom: F64) -> List<Vector> {
  axis = Vector.at_angle(placed.angle.to_radians())
  [(left, top), (right, top), (left, bottom), (right, bottom)].map(
    ((x, y)) => placed.position + axis * x + axis.turned() * y
  )
}

// All that's drawn of the platform, and of the sleepers lying on it, is within these.
pub fn platform_corners(placed: Placed, poses: [Pose]) -> List<Vector> {
  box_corners(placed, -125.0, 125.0, -6.0, 17.0)
    + poses.flat_map(pose => box_corners(placed, pose.place - 26.0, pose.place + 26.0, -67.0, 0.0))
}

pub view Platform(placed: Placed, poses: [Pose], is_awake: Bool, is_alarmed: Bool) {
  <g class="platform inked" transform={placement(placed)}>
    for pose in poses {
      <g
        class="rider rider-{pose.rider.name}"
        transform={translation(Vector { x: pose.place, y: -4.0 })}
      >
        if pose.rider == :goat {
          <Goat faces_left={pose.place > 0.0}/>
        } else {
          <Sleeper pose={pose} is_awake={is_awake} is_alarmed={is_alarmed}/>
        }
      </g>
    }
    <path d="M-116 2Q-60 26 0 8Q60 26 116 2Z" fill="#e2583e"/>
    <rect x="-124" y="-5" width="248" height="10" rx="5" fill="#f6c453"/>
  </g>
}

// A sleeper is seen from the head end, as a round bundle that can roll.
view Sleeper(pose: Pose, is_awake: Bool, is_alarmed: Bool) {
  if pose.activity == :brewing {
    <path class="quilt" d="M-24 0Q-27 -40 0 -42Q27 -40 24 0Z"/>
    <g transform="translate(0 -50)"><Head is_awake={true} is_alarmed={is_alarmed}/></g>
    <g transform="scale({if pose.place > 0.0 { -1 } else { 1 }} 1)">
      <path d="M20 -34h14v11q-7 6 -14 0z" fill="#fff6e5"/>
      <circle class="skin" cx="17" cy="-25" r="5"/>
    </g>
  } else {
    <g transform="translate(0 -25) rotate({360.0 * pose.turn})">
      <Head is_awake={is_awake} is_alarmed={is_alarmed}/>
    </g>
    if pose.activity == :asleep and not is_awake and not is_alarmed {
      <text class="snore" x="20" y="-56">"z"<tspan dy="-8" font-size="18">"z"</tspan></text>
    }
  }
}

view Head(is_awake: Bool, is_alarmed: Bool) {
  <circle class="quilt" r="25"/>
  <circle class="skin" cy="1" r="17"/>
  <circle cy="-31" r="6" fill="#fff6e5"/>
  <path class="hat" d="M-18 -7Q-17 -27 0 -27Q17 -27 18 -7Q0 -13 -18 -7Z"/>
  <path d="M-11 8h0.1M11 8h0.1" stroke="#f2766b" stroke-width="6" opacity="0.55"/>
  if is_alarmed {
    <circle cx="-6" r="5" fill="white" stroke-width="1.2"/>
    <circle cx="6" r="5" fill="white" stroke-width="1.2"/>
    <path d="M-6 0h0.1M6 0h0.1" stroke-width="3"/>
    <path d="M0 10v2" stroke-width="6"/>
  } else if is_awake {
    <path d="M-6 0v1M6 0v1" stroke-width="3.5"/>
    <path d="M-4 9q4 4 8 0" fill="none"/>
  } else {
    <path d="M-10 1q3.5 3 7 0M3 1q3.5 3 7 0M-1 11h2" fill="none"/>
  }
}

// Nobody comes to harm. A sleeper who slides off has a parachute, which opens by the share
// `spread`.
pub view Parachutist(pose: Pose, placed: Placed, spread: F64) {
  <g class="parachutist inked rider-{pose.rider.name}" transform={placement(placed)}>
    <g transform="scale({spread})">
      <path
        d="M-46 -72L-18 -14M46 -72L18 -14M-15 -72L-6 -20M15 -72L6 -20"
        stroke="#fff6e5"
        stroke-width="1.2"
      />
      <path
        class="hat"
        d="M-46 -72C-44 -126 44 -126 46 -72Q30 -82 15 -72Q0 -82 -15 -72Q-30 -82 -46 -72Z"
      />
      <path d="M-15 -72Q-14 -104 0 -112Q14 -104 15 -72Q0 -82 -15 -72Z" fill="#fff6e5"/>
    </g>
    <Head is_awake={true} is_alarmed={spread < 1.0}/>
  </g>
}

view Goat(faces_left: Bool) {
  <g transform="scale({if faces_left { -1 } else { 1 }} 1)" fill="#f7f1e6">
    <g class="hop">
      <path d="M-20 -30v30h6v-30M6 -30v30h6v-30M-22 -50l-10 -10 1 16"/>
      <rect x="-27" y="-58" width="48" height="34" rx="15"/>
      <path d="M14 -78q-2 -16 -16 -14q8 4 8 16z" fill="#c9a36b"/>
      <path d="M26 -56l2 14 7 -15z"/>
      <path d="M6 -66q0 -16 14 -14q8 2 18 16q0 10 -14 9q-16 2 -18 -11zM9 -72l-14 5 12 3"/>
      <path d="M21 -70h2M35 -63h0.1" stroke-width="3"/>
    </g>
  </g>
}

pub view Teapot(placed: Placed, is_steaming: Bool = false) {
  <g class="teapot inked" transform={placement(placed)}>
    if is_steaming {
      <path class="steam" d="M-20 -30q-6 -7 0 -13t0 -13M-11 -36q-5 -6 0 -11t0 -11"/>
    }
    <path d="M10 -22c14 -5 14 13 0 12" fill="none" stroke-width="6"/>
    <path d="M10 -22c14 -5 14 13 0 12" fill="none" stroke="#fff"/>
    <path d="M-10 -9q-9 -3 -12 -17l5 0q2 6 7 7z" fill="#fff"/>
    <circle cy="-29" r="3" fill="#4c86e0"/>
    <path d="M-9 -5C-20 -18 -9 -27 0 -27S20 -18 9 -5Z" fill="#fff"/>
    <path d="M-9 -15q3 -4 6 0t6 0t6 0" fill="none" stroke="#4c86e0"/>
  </g>
}

// A heavier bag is drawn larger.
fn bag_scale(bag: Bag) -> F64 { 0.85 + F64(bag.kilograms) / 220.0 }

// How far a bag's outline reaches to each side of its dot.
pub fn half_width(bag: Bag) -> F64 { 29.0 * bag_scale(bag) }

// How far it hangs below its dot.
pub fn depth(bag: Bag) -> F64 { 75.0 * bag_scale(bag) }

pub fn bag_corners(placed: Placed, bag: Bag) -> List<Vector> {
  box_corners(placed, -half_width(bag), half_width(bag), -3.0, depth(bag))
}

// Roughly how wide a character is drawn, as a share of the font's size.
fn width_of(letter: Char) -> F64 {
  match letter {
    'M' | 'W' | 'm' | 'w' => 1.0
    'A'..='Z' => 0.75
    ' '..='\u{2ff}' => 0.6
    else => 1.2
  }
}

pub view Luggage(bag: Bag) {
  live font_size = if bag.name.char_count() > 6 { 10.0 } else { 12.0 }
  live is_too_wide = bag.name.chars.list().sum(width_of) * @font_size > 52.0

  <g class="inked" transform="scale({bag_scale(bag)})">
    <path d="M-18 20L0 0 18 20" fill="none" stroke-width="4"/>
    <rect
      x="-28"
      y="16"
      width="56"
      height="58"
      rx="13"
      fill={if bag.kilograms > 80 { "#f7a8b8" } else { "#e9d8a6" }}
    />
    <path d="M-28 30v-2q0 -12 13 -12h30q13 0 13 12v2z" fill="#b5654a"/>
    <text
      class="stencil"
      y="48"
      font-size={@font_size}
      textLength={if @is_too_wide { 52 }}
      lengthAdjust="spacingAndGlyphs"
    >
      {bag.name}
    </text>
    <text class="stencil" y="64" font-size="13">"{bag.kilograms} kg"</text>
  </g>
}
