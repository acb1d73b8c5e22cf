// Rigs for the tests in rig/.
import random

const spot = Spot { x: 300, y: 200 }

fn empty_rig() -> Rig { Rig(Kit { anchors: 3, straps: 4, rings: 2 }, [spot]) }

// The same rig, as if its straps had been tied in some other order.
pub fn shuffled(rig: Rig, edit rng: random.Rng) -> Rig {
  var numbers = rig.straps.keys()
  rng.shuffle(edit numbers)
  Rig { ..rig, straps: Map.of(numbers, number => (number, rig.straps[number])) }
}

// Strap 3 hangs from the ring on strap 2, which hangs from the ring on strap 1.
fn cascade() -> Rig {
  var rig = empty_rig()
  rig.place_ring(rig.tie(:anchor(0), :anchor(1)), spot)
  rig.place_ring(rig.tie(:ring(1), :anchor(2)), spot)
  _ = rig.tie(:ring(2), :eye(:left))
  _ = rig.tie(:anchor(2), :bag(0))
  rig
}
