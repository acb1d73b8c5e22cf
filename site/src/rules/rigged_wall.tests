import random
import ./guidebook
import ./rig { Strap }
import ./samples { any_hung_rig, whole_night }
import ./wall { Happening, Rider }

fn solved(level: Level) -> RiggedWall { RiggedWall.copy_of(level, guidebook.solution(level)) }

test "there's room for seven anchors and three bags on every wall, and for no more" {
  var rigged = solved(each(Level.all))
  while rigged.wall.anchors.size < 7 { rigged = rigged.after(:add_anchor) }
  while rigged.wall.bags.size < 3 { rigged = rigged.after(:add_bag) }
  expect rigged.after(:add_anchor) fails Breach.anchor_count
  expect rigged.after(:add_bag) fails Breach.bag_count
  expect Set.of(rigged.wall.bags.map(bag => copy bag.name)).size == 3
}

test "a number that's far out of range is refused like any other" {
  (rigged, number) = (solved(:slab), each(Int.min_value(), -1, 259, Int.max_value()))
  expect rigged.after(:rating(0, number)) fails Breach.rating
  expect rigged.after(:weight(0, number)) fails Breach.bag_weight
  expect rigged.after(:straps(number)) fails Breach.strap_count
  expect rigged.after(:rings(number)) fails Breach.ring_count
}

test "an event that's put back as it was changes nothing, though another has the same minute" {
  tea = Level.slab.wall().cues[2]
  rigged = solved(:slab).after(:forecast(none, Cue { ..tea, happening: :gust(10) }))
  expect rigged.after(:forecast(tea, tea)) == rigged
}

// Any change that the page could ask for, of which about a third are past a limit.
pub fn any_change(wall: Wall, edit rng: random.Rng) -> Change {
  (anchor, spot) = (rng.below(wall.anchors.size), Spot { x: rng.below(601), y: rng.below(601) })
  bag = if wall.bags.is_empty() { none } else { some(rng.below(wall.bags.size)) }
  match (rng.below(14), bag) {
    (0, _) => :move_platform(spot)
    (1, _) => :move_anchor(anchor, spot)
    (2, _) => :add_anchor
    (3, _) => :remove_anchor(anchor)
    (4, _) => :rating(anchor, 50 * rng.below(110))
    (5, _) => :kind(anchor, Gear.all[rng.below(Gear.all.size)])
    (6, _) => :straps(rng.below(10))
    (7, _) => :rings(rng.below(5))
    (8, _) => :forecast(wall.cues[rng.below(wall.cues.size)], none)
    (9, _) =>
      :forecast(none, Cue { minute: 10 * rng.below(45), happening: any_happening(edit rng) })
    (10, some(index)) => :remove_bag(index)
    (11, some(index)) => :weight(index, rng.below(130))
    else => :add_bag
  }
}

fn any_happening(edit rng: random.Rng) -> Happening {
  (rider, place) = (Rider.all[rng.below(2)], rng.below(221) - 110)
  [
    Happening.roll(rider, place),
    :tea(rider, place),
    :gust(5 * place),
    :goat_arrives(place),
    :goat_leaves,
  ][rng.below(5)]
}

// A plain model of a rig, with no indexes or numbers. An end is known by the name of what it's on.
data Tied { name: Int, ends: List<Text>, slack: Int }

// `anchors`, `bags` and `straps` have a lasting name for each, in the wall's and the rig's order.
data Names { anchors: List<Int>, bags: List<Int>, straps: List<Int> }

fn described(rig: Rig, names: Names) -> List<Tied> {
  List.filled_by(rig.straps.size, at => {
    strap = rig.straps.value_at(at)
    ends = [strap.from, strap.to].map(point => match point {
      :anchor(index) => "anchor {names.anchors[index]}"
      :bag(index) => "bag {names.bags[index]}"
      :eye(eye) => "eye {eye.name}"
      :ring(number) => "ring {names.straps[rig.straps.position(number) else panic("it's loose")]}"
    })

    Tied { name: names.straps[at], ends, slack: strap.slack }
  })
}

fn untie_from(edit straps: List<Tied>, point: Text) {
  while straps.find_where(strap => strap.ends.has(point)) is some(index) {
    untie_from(edit straps, "ring {straps.remove(index).name}")
  }
}

test "however a wall is changed, each strap stays on what it was tied to, unless that has gone" {
  var rng = random.new(each(0..150))
  var rigged = solved(:summit).after(:straps(8)).after(:rings(3))
  rigged.rig = any_hung_rig(rigged.wall, edit rng)
  var names = Names { anchors: [0, 1, 2, 3, 4], bags: [0, 1], straps: List.filled_by(8, at => at) }
  var expected = described(rigged.rig, names)
  for step in 10..70 {
    change = any_change(rigged.wall, edit rng)
    rigged = rigged.after(change) catch _ { continue }
    match change {
      :add_anchor => names.anchors.push(step)
      :add_bag => names.bags.push(step)
      :remove_anchor(index) => untie_from(edit expected, "anchor {names.anchors.remove(index)}")
      :remove_bag(index) => untie_from(edit expected, "bag {names.bags.remove(index)}")
      else => {}
    }

    names.straps = expected.map(strap => strap.name)
    expect described(rigged.rig, names) == expected and rigged.wall.allows(rigged.rig)
  }
}

// A load that wasn't a number would be more than no rating, and so would earn stars.
test "on any wall that can be set, a night's loads and tilt are numbers" {
  set_time_limit(120s)
  var rng = random.new(each(0..20)), rigged = solved(:summit)
  for _ in 0..200 {
    rigged = rigged.after(any_change(rigged.wall, edit rng)) catch _ { continue }
  }

  rigged = rigged.after(:straps(8))
  morning = whole_night(rigged.wall, any_hung_rig(rigged.wall, edit rng))
  expect morning.camp.bodies.all(body => body.center.length().is_finite())
  expect morning.camp.tilt().is_finite() and morning.strap_peaks.all(peak => peak.load.is_finite())
}
