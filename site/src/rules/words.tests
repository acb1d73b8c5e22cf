import ./samples { sample_wall }
import ./walls { Level }

expect [0.0, 0.1, 850.0, 850.001].map(load => kilonewtons(load)) == ["0.00", "0.01", "0.85", "0.86"]
expect [0, 119, 125, 480].map(minute => clock(minute)) == ["22:00", "23:59", "00:05", "06:00"]
expect capitalized("nut") == "Nut" and capitalized("éclair") == "éclair"
expect degrees(-14.6) == "15°"
expect forecast(:roll(:ada, -85)) == "Ada rolls to the far left"
expect forecast(:goat_arrives(0)) == "The goat lands in the middle"
expect forecast(:tea(:bo, 48)) == "Bo makes tea on the right"

test "a strap is named by its ends" {
  strap = Strap { from: :anchor(2), to: :eye(:left) }
  expect strap_ends(sample_wall(), strap) == "Weak bolt C to left end"
}

test "on every wall, a load reads as more than a rating exactly when it is" {
  for anchor in each(Level.all).wall().anchors {
    rating = F64(anchor.rating)
    expect kilonewtons(rating) == (rating / 1000.0).to_fixed(2)
    expect kilonewtons(rating.nextafter(F64.infinity())) > kilonewtons(rating)
  }
}
