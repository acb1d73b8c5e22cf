// Which way an arrow key moves something in the picture, and by how many centimeters.
import ../rules/vector { Vector }

pub const step = 10.0
pub const fine_step = 1.0

pub table direction_of(key: Str) -> Vector? {
  "ArrowLeft"  => Vector { x: -1.0 }
  "ArrowRight" => Vector { x: 1.0 }
  "ArrowUp"    => Vector { y: -1.0 }
  "ArrowDown"  => Vector { y: 1.0 }
  else         => none
}
