// The tags that give each strap's number and load, placed where they hide the least.
import ../rules/frame { Frame, StrapState }
import ../rules/vector { Vector }
import ../rules/words
import ./figures { translation }
import ./sizes { label_lift }
import ./straps { color }

// Half of a tag's size on a phone, where style.css makes it largest.
pub const half_tag = Vector { x: 38.0, y: 11.5 }

// A place that moves with a strap: a share of the way along one leg, and so far to the side.
pub data Perch { leg: Int, share: F64, aside: F64 }

pub fn Perch.on(self, strap: StrapState) -> Vector {
  strap.route[@leg].toward(strap.route[@leg + 1], @share) + Vector { x: @aside }
}

// Chooses a perch for each strap. They're chosen once for a night, so that tags don't hop about.
pub fn perches(frame: Frame) -> List<Perch> {
  things = obstacles(frame)
  var tags = List<Vector>(), chosen = List<Perch>()
  for strap in frame.straps {
    // Covering another tag is much worse than covering part of the drawing.
    best = candidates(strap)
        .min_by(perch => crowding(perch.on(strap), things) + 20 * crowding(perch.on(strap), tags))
      else panic("every strap has a leg")
    tags.push(best.on(strap))
    chosen.push(best)
  }

  chosen
}

// These are in order of preference.
fn candidates(strap: StrapState) -> List<Perch> {
  var found = List<Perch>()
  for aside in [0.0, 40.0, -40.0] {
    for share in [0.5, 0.4, 0.6, 0.3, 0.7] {
      for leg in 0..strap.route.size - 1 { found.push(Perch { leg, share, aside }) }
    }
  }

  found
}

fn obstacles(frame: Frame) -> List<Vector> {
  var found = frame.straps.flat_map(strap => copy strap.route)
  for anchor in frame.anchors {
    // An anchor has its label above it, and usually its arrow below.
    for y in [-label_lift, -20.0, 0.0, 20.0, 45.0] { found.push(anchor.position + Vector { y }) }
  }

  for x in [-80.0, -40.0, 0.0, 40.0, 80.0] {
    found.push(frame.platform.position + Vector { x, y: -35.0 })
  }

  for bag in frame.bags { found.push(bag.position + Vector { y: 45.0 }) }
  found
}

// How much a tag at this position would overlap. A tag is about twice as wide as it's high.
fn crowding(position: Vector, taken: [Vector]) -> Int {
  taken.sum(other => {
    gap = ((other.x - position.x) / 2.0).hypot(other.y - position.y)
    (36.0 - gap).to_int_clamped(0, 36)
  })
}

pub view Tag(strap: StrapState, perch: Perch) {
  <g class="strap-tag" transform={translation(perch.on(strap))}>
    <rect x="-33" y="-10" width="66" height="20" rx="10" fill="#241b38"/>
    <circle cx="-23" r="8" fill={color(strap.number)}/>
    <text x="-23" y="4" font-size="12" fill="#241b38">{strap.number}</text>
    <text class="strap-load" x="8" y="4.5" font-size="13" fill="white">
      if strap.webbing.tension > 0.0 { {words.kilonewtons(strap.webbing.tension)} } else { "slack" }
    </text>
  </g>
}
