import ./wall { Happening }
import ./walls { Level }

// Nursery Slab has anchors at (160, 140), (360, 150) and (470, 95), and its platform at (300, 370).
fn breach_after(change: fn(edit Wall)) -> Breach? {
  var wall = Level.slab.wall()
  change(edit wall)
  breach(wall)
}

test "each of the seven walls is within the limits, so any can be started from" {
  expect breach(each(Level.all).wall()) is none
}

test "words are counted in characters, and a name can't be blank" {
  expect breach_after(wall => wall.title = "é".repeat(30)) is none
  expect breach_after(wall => wall.title = each("", " \u{a0}", "a".repeat(31))) == :title
  expect breach_after(wall => wall.hint = "é".repeat(140)) is none
  expect breach_after(wall => wall.hint = "a".repeat(141)) == :hint
  expect breach_after(wall => wall.bags[0].name = "🎹".repeat(8)) is none
  expect breach_after(wall => wall.bags[0].name = each("", " ", "Cabbages!")) == :bag_name
}

test "ratings, weights and gear reach their limits and go no further" {
  ratings = [150, 200, 225, 5000, 5050, Int.max_value()]
  expect ratings.filter(it => breach_after(wall => wall.anchors[0].rating = it) is none)
    == [200, 5000]
  weights = [Int.min_value(), 4, 5, 120, 121]
  expect weights.filter(it => breach_after(wall => wall.bags[0].kilograms = it) is none) == [5, 120]
  counts: List<u8> = [0, 1, 2, 3, 4, 8, 9]
  expect counts.filter(it => breach_after(wall => wall.straps = it) is none) == [2, 3, 4, 8]
  expect counts.filter(it => breach_after(wall => wall.rings = it) is none) == [0, 1, 2, 3]
}

test "an anchor may be exactly 50 cm from another or from a dot, and no closer" {
  (x, y, expected) = each(
    (190, 180, none),
    (190, 179, some(Breach.too_close)),
    (130, 370, none),
    (131, 370, some(Breach.too_close)),
    (300, 321, some(Breach.too_close)),
    (420, 419, some(Breach.too_close)),
    (550, 580, none),
    (551, 300, some(Breach.off_the_rock)),
  )
  expect breach_after(wall => wall.anchors[2].spot = Spot { x, y }) == expected
}

// Each forecast begins with the weak bolt's going, at 22:10.
fn forecast(events: [(Int, Happening)]) -> Breach? {
  cues = events.map(((minute, happening)) => Cue { minute, happening })
  forecast_breach([Cue { minute: 10, happening: :bolt_goes }] + cues)
}

expect forecast([(420, :gust(-500)), (420, :roll(:ada, 100)), (420, :tea(:bo, -100))]) is none
expect forecast([(430, :gust(0))]) == :time and forecast([(15, :gust(0))]) == :time
expect forecast([(30, :gust(0)), (20, :gust(0))]) == :time
expect forecast([(20, :gust(Int.min_value()))]) == :gust and forecast([(20, :gust(501))]) == :gust

expect forecast([(20, :tea(:bo, 101))]) == :place
  and forecast([(20, :goat_arrives(-101))]) == :place

expect forecast([(20, :roll(:goat, 0))]) == :rider
expect forecast([(20, :bolt_goes)]) == :bolt_goes and forecast_breach([]) == :bolt_goes
expect forecast(List.filled(9, (20, Happening.gust(0)))) is none
expect forecast(List.filled(10, (20, Happening.gust(0)))) == :event_count

test "a sleeper is free again 20 minutes after a roll, and 70 after tea" {
  (first, free_at) = each((Happening.roll(:bo, 0), 120), (Happening.tea(:bo, 0), 170))
  expect forecast([(100, first), (100, :roll(:ada, 0)), (free_at, :tea(:bo, 0))]) is none
  expect forecast([(100, first), (100, :roll(:ada, 0)), (free_at - 10, :tea(:bo, 0))]) == :busy
}

test "the goat comes once, and may stay until dawn" {
  arrival = (20, Happening.goat_arrives(0))
  expect forecast([arrival]) is none and forecast([arrival, (30, :goat_leaves)]) is none
  expect forecast([arrival, (20, :goat_leaves)]) == :goat_order
  expect forecast([(30, :goat_leaves)]) == :goat_order
  expect forecast([arrival, (30, :goat_leaves), (40, :goat_arrives(0))]) == :goat_visits
  expect forecast([arrival, (30, :goat_leaves), (40, :goat_leaves)]) == :goat_visits
}
