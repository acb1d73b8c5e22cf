// How the page writes its numbers and names things.
import ./night { frames_per_minute }
import ./rig { Point, Strap }
import ./wall { Happening, Wall }

// Loads are rounded up, so that one reads as more than a rating exactly when it is.
pub fn kilonewtons(newtons: F64) -> Text { ((newtons / 10.0).ceil() / 100.0).to_fixed(2) }

pub fn clock(minute: Int) -> Text {
  "{((22 + minute / 60) % 24).zero_pad(2)}:{(minute % 60).zero_pad(2)}"
}

pub fn clock_at(frame: Int) -> Text { clock(frame / frames_per_minute) }

pub fn degrees(angle: F64) -> Text { "{angle.abs().to_fixed(0)}°" }

// A bag's name may begin with a character of several bytes, which is left as it is.
pub fn capitalized(text: Str) -> Text {
  first = text.first_bytes(1)
  first.upper_ascii() + text[first.size..]
}

pub fn anchor_letter(index: Int) -> Text { "{Char(u8(65 + index))}" }

pub fn point_name(wall: Wall, point: Point) -> Text {
  match point {
    :anchor(index) => "{wall.anchors[index].gear.label} {anchor_letter(index)}"
    :eye(:middle) => "middle"
    :eye(eye) => "{eye.name} end"
    :bag(index) => wall.bags[index].name
    :ring(number) => "ring {number}"
  }
}

pub fn point_title(wall: Wall, point: Point) -> Text { capitalized(point_name(wall, point)) }

pub fn strap_ends(wall: Wall, strap: Strap) -> Text {
  "{point_title(wall, strap.from)} to {point_name(wall, strap.to)}"
}

pub fn forecast(happening: Happening) -> Text {
  match happening {
    :roll(rider, place) => "{rider.label} rolls to {place_name(place)}"
    :tea(rider, place) => "{rider.label} makes tea {on_place(place)}"
    :gust(newtons) => "{if newtons.abs() > 200 { "A gale" } else { "A gust" }} swings the luggage"
    :goat_arrives(place) => "The goat lands {on_place(place)}"
    :goat_leaves => "The goat leaves"
    :bolt_goes => "The weak bolt lets go"
  }
}

fn is_middle(place: Int) -> Bool { place.abs() < 15 }

fn on_place(place: Int) -> Text {
  "{if is_middle(place) { "in" } else { "on" }} {place_name(place)}"
}

fn place_name(place: Int) -> Text {
  if is_middle(place) { return "the middle" }
  "the {if place.abs() >= 75 { "far " } else { "" }}{if place < 0 { "left" } else { "right" }}"
}
