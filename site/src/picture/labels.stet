// Where each anchor's label goes. That's above it, unless a player has set it where there's no
// room.
import ../rules/layout
import ../rules/vector { Vector }
import ../rules/wall { Anchor }
import ./sizes { half_label, label_lift, picture_height, right_limit, side_margin }

const half_anchor = Vector { x: 15.0, y: 15.0 }

// These are in order of preference.
const offsets: List<Vector> = [
  Vector { y: -label_lift },
  Vector { x: -82.0 },
  Vector { x: 82.0 },
  Vector { y: label_lift },
  Vector { x: -58.0, y: -label_lift },
  Vector { x: 58.0, y: -label_lift },
  Vector { x: -58.0, y: label_lift },
  Vector { x: 58.0, y: label_lift },
]

// The middle of each label.
pub fn places(anchors: [Anchor]) -> List<Vector> {
  spots = anchors.map(anchor => layout.vector_of(anchor.spot))
  var chosen = List<Vector>()
  for spot in spots {
    best = offsets
      .map(offset => in_picture(spot + offset))
      .min_by(place => covered(place, spots, half_anchor) + covered(place, chosen, half_label))
    chosen.push(best else panic("there are offsets"))
  }

  chosen
}

fn in_picture(place: Vector) -> Vector {
  Vector {
    x: place.x.clamp(half_label.x + side_margin, right_limit - half_label.x),
    y: place.y.clamp(half_label.y, picture_height - half_label.y),
  }
}

// The area that a label at this place would cover, of things of one size.
fn covered(place: Vector, things: [Vector], half_size: Vector) -> Int {
  reach = half_label + half_size
  things.sum(thing => {
    (across, down) = (reach.x - (thing.x - place.x).abs(), reach.y - (thing.y - place.y).abs())
    (max(across, 0.0) * max(down, 0.0)).to_int_clamped()
  })
}
