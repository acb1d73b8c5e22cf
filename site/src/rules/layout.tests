import ./rig { End }
import ./samples { Tie, sample_wall, tangle }

test "a strap's length is the gap that it crosses, by way of its ring, plus its slack" {
  wall = sample_wall()
  rig = wall.empty_rig()
  expect length(wall, rig, Strap { from: :anchor(3), to: :eye(:left), slack: 15 }) == 215
  bent = Strap { from: :anchor(0), to: :anchor(1), ring: Spot { x: 300, y: 230 }, slack: -10 }
  expect length(wall, rig, bent) == 290
  expect length(wall, rig, Strap { from: :anchor(1), to: :anchor(2), slack: -30 }) == 20
}

test "a load is tied once a chain of straps, rings and the platform reaches an anchor" {
  var rig = sample_wall().empty_rig()
  _ = rig.tie(:bag(0), :eye(:right))
  rig.place_ring(rig.tie(:eye(:left), :eye(:middle)), Spot { x: 200, y: 200 })
  expect untied_loads(rig) == [:eye(:middle), :bag(0)]

  _ = rig.tie(:ring(2), :anchor(1))
  expect untied_loads(rig).is_empty()
  expect not hanging_from(rig, [0, 2, 3]).has(:bag(0))
}

expect spot_near(Vector { x: -80.0, y: 9000.0 }) == Spot { x: 30, y: 510 }

type Edit = tie(u8, u8) | untie(u8) | add_ring(u8) | remove_ring(u8) | move_end(u8, End, u8)

// This doesn't use the rig's own idea of which points exist, as the rig's claim has to.
test "after any edits, each strap end is on exactly one of the points that are drawn" (
  edits: List<Edit>,
) {
  var rig = sample_wall().empty_rig()
  for change in edits {
    before = points(rig).reversed()
    {
      match change {
        :tie(from, to) => _ = rig.tie(before[Int(from) % 3], before[Int(to) % before.size])
        :untie(number) => rig.untie(1 + number % 3)
        :add_ring(number) => rig.place_ring(1 + number % 3, Spot { x: 0, y: 0 })
        :remove_ring(number) => rig.remove_ring(1 + number % 3)
        :move_end(number, end, to) =>
          rig.move_end(1 + number % 3, end, before[Int(to) % before.size])
      }
    } catch _ {
      continue
    }

    expect sample_wall().allows(rig)
    for _, strap in rig.straps {
      for end in [strap.from, strap.to] { expect points(rig).count(point => point == end) == 1 }
    }
  }
}

fn are_joined(rig: Rig, one: Point, other: Point) -> Bool {
  (one is :eye(_) and other is :eye(_)) or rig.straps.any((number, strap) => {
    on_strap = [strap.from, strap.to, Point.ring(number)]
    on_strap.has(one) and on_strap.has(other)
  })
}

test "what hangs from some anchors is what a plain search reaches from them" (
  ties: List<Tie>,
  untied: u8,
) {
  var rig = tangle(ties)
  for number in 1..=8 {
    if (untied >> (number - 1)) & 1 == 1 { rig.untie(number) }
  }

  all = points(rig)
  for anchor in 0..4 {
    var reached: List<Point> = [:anchor(anchor)]
    for _ in all {
      reached = all.filter(point => reached.any(it => it == point or are_joined(rig, it, point)))
    }

    held = hanging_from(rig, [anchor])
    expect all.filter(point => held.has(point)) == reached
  }
}
