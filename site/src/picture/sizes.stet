// The measurements that the picture's parts share, in centimeters.
import ../rules/rig { wall_height }
import ../rules/vector { Vector }
import ../state/gesture { snap_distance }

pub const picture_width = 780.0
pub const picture_height = F64(wall_height)

// In a window of up to this many pixels, style.css enlarges the picture and crops most of the sky.
pub const widest_phone = 600
const phone_zoom = 1.24
pub const width_on_phone = picture_width / phone_zoom

// No label or handle reaches past the last whole centimeter that a phone shows, less a margin.
pub const side_margin = 4.0
pub const right_limit = width_on_phone.floor() - side_margin

// Half of an anchor's label, and how far above its anchor the label's middle usually is.
pub const half_label = Vector { x: 54.0, y: 18.0 }
pub const label_lift = 47.0

// A press this near to a dot is the dot's. While a strap is in hand, that grows to `snap_distance`.
pub const dot_reach = 27.0

// A handle or a grip is drawn at its radius, and takes a press from further off.
pub const handle_radius = 12.0
pub const grip_radius = 12.0
pub const control_reach = 22.0

// From this far, a handle is 3 cm clear of a dot's reach.
pub const handle_clearance = dot_reach + handle_radius + 3.0

// From this far, a grip is clear of a dot's reach even while a strap is in hand.
pub const grip_clearance = snap_distance + grip_radius

// A bag's body reaches this far to each side of its dot, and runs between these depths below it.
// A heavy one is drawn larger still.
pub const bag_side = 34.0
pub const bag_top = 16.0
pub const bag_bottom = 86.0
