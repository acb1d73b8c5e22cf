// What happened during a night, in words.
import ./night { Night, frames_per_minute }
import ./wall { Cue }
import ./words

pub data Entry { frame: Int, text: Text, is_mishap: Bool = true }

pub fn entries(morning: Night) -> List<Entry> {
  var found = morning.wall.cues.filter_map(cue => routine_entry(morning, cue))
  for anchor, frame in morning.failures {
    found.push(Entry { frame, text: failure(morning, anchor) })
  }

  for bag, frame in morning.lost_bags {
    found.push(Entry { frame, text: "Farewell, {morning.wall.bags[bag].name}" })
  }

  if morning.sleepers_left is some(left) {
    found.push(Entry { frame: left.frame, text: "Ada and Bo take to their parachutes" })
  }

  if morning.teapot_left is some(left) {
    found.push(Entry {
      frame: left.frame,
      text: "The teapot departs at {words.degrees(left.tilt)}",
    })
  }

  found.sorted_by(entry => entry.frame)
}

// The forecast comes true only for whoever, or whatever, is still up.
fn routine_entry(morning: Night, cue: Cue) -> Entry? {
  frame = cue.minute * frames_per_minute
  comes_true = match cue.happening {
    // The bolt is listed as a failure.
    :bolt_goes => false
    :gust(_) => morning.lost_bags.count((_, lost) => lost <= frame) < morning.wall.bags.size
    :roll(_, _) | :tea(_, _) | :goat_arrives(_) | :goat_leaves =>
      not (morning.sleepers_left is some(left) and left.frame <= frame)
  }

  if not comes_true { return none }
  Entry { frame, text: words.forecast(cue.happening), is_mishap: false }
}

fn failure(morning: Night, anchor: Int) -> Text {
  name = words.point_title(morning.wall, :anchor(anchor))
  hold = morning.camp.holds[anchor]
  if hold.grip == :let_go { return "{name} lets go" }
  "{name} rips out, pulled past {words.kilonewtons(hold.rating)} kN"
}

pub fn headline(morning: Night) -> Str {
  headline_for(
    morning.sleepers_left is none,
    morning.lost_bags.is_empty(),
    morning.spared_the_anchors(),
    morning.teapot_left is none,
  )
}

table headline_for(has_sleepers: Bool, has_bags: Bool, has_anchors: Bool, has_teapot: Bool) -> Str {
  false | _     | _     | _     => "An early descent"
  true  | false | _     | _     => "Traveling light"
  true  | true  | false | false => "Alive, at least"
  true  | true  | false | true  => "A close shave"
  true  | true  | true  | false => "No tea this morning"
  true  | true  | true  | true  => "Slept like logs"
}
