// The limits on a wall that a player sets. Its numbers may come from a link, and so be of any size.
import unicode
import ./rig { Eye, Spot }
import ./script { roll_minutes, tea_minutes }
import ./vector { Vector }
import ./wall { Anchor, Bag, Cue, Rider, Wall }

pub table Breach | reason: Str {
  title          | "A title has 1 to 30 characters."
  hint           | "A hint has up to 140 characters."
  anchor_count   | "A wall has two to seven anchors."
  weak_bolts     | "Exactly one anchor is the weak bolt."
  rating         | "A rating is 0.20 to 5.00 kN, in steps of 0.05."
  off_the_rock   | "Anchors stay on the rock, and the platform in the picture."
  too_close      | "Anchors stay at least 50 cm from each other and from the platform's dots."
  bag_count      | "A wall has up to three bags."
  bag_name       | "A bag's name has 1 to 8 characters."
  bag_weight     | "A bag weighs 5 to 120 kg."
  strap_count    | "A wall has two to eight straps."
  ring_count     | "A wall has up to three rings."
  straps_in_use  | "Your rig uses more straps than that. Untie one first."
  rings_in_use   | "Your rig uses more rings than that. Remove one first."
  event_count    | "A forecast has up to ten events."
  time           | "Events are on ten-minute marks from 22:10 to 05:00, in order."
  rider          | "Only Ada and Bo roll over or make tea."
  place          | "A place is up to 100 cm from the middle."
  gust           | "A gust is up to 500 N either way."
  bolt_goes      | "The weak bolt goes exactly once."
  goat_visits    | "The goat arrives and leaves at most once."
  goat_order     | "The goat can leave only after it has arrived."
  busy           | "A sleeper does one thing at a time. A roll takes 20 minutes, and tea 70."
}

pub data Area { left: Int, right: Int, top: Int, bottom: Int }

// Within these, all of an anchor is on the rock, and the platform and its sleepers are in view.
pub const anchor_area = Area { left: 20, right: 550, top: 20, bottom: 580 }
pub const platform_area = Area { left: 130, right: 470, top: 70, bottom: 580 }

pub fn Area.has(self, spot: Spot) -> Bool {
  @left <= spot.x <= @right and @top <= spot.y <= @bottom
}

pub fn Area.nearest(self, position: Vector) -> Spot {
  Spot {
    x: position.x.round().to_int_clamped(@left, @right),
    y: position.y.round().to_int_clamped(@top, @bottom),
  }
}

const least_gap = 50

pub const mark_minutes = 10
pub const last_mark = 420

// Returns a limit that the wall breaks, if there is one.
pub fn breach(wall: Wall) -> Breach? {
  claim (result is none) == is_within_limits(wall)

  if not is_name(wall.title, 30) { return :title }
  if wall.hint.char_count() > 140 { return :hint }
  if not (2 <= wall.straps <= 8) { return :strap_count }
  if wall.rings > 3 { return :ring_count }
  if anchors_breach(wall.anchors) is some(found) { return found }
  if places_breach(wall.platform, wall.anchors) is some(found) { return found }
  if bags_breach(wall.bags) is some(found) { return found }
  forecast_breach(wall.cues)
}

fn is_name(text: Str, longest: Int) -> Bool {
  1 <= text.char_count() <= longest and not unicode.trim(text).is_empty()
}

fn anchors_breach(anchors: [Anchor]) -> Breach? {
  claim (result is none) == are_sound_anchors(anchors)

  if not (2 <= anchors.size <= 7) { return :anchor_count }
  if anchors.count(anchor => anchor.gear == :weak_bolt) != 1 { return :weak_bolts }
  if anchors.all(it => 200 <= it.rating <= 5000 and it.rating % 50 == 0) { none } else { :rating }
}

fn places_breach(platform: Spot, anchors: [Anchor]) -> Breach? {
  claim (result is none) == are_sound_places(platform, anchors)

  if not platform_area.has(platform) { return :off_the_rock }
  for index, anchor in anchors {
    if not anchor_area.has(anchor.spot) { return :off_the_rock }
    if anchors[..index].any(other => is_close(anchor.spot, other.spot, 0)) { return :too_close }
    if Eye.all.any(eye => is_close(anchor.spot, platform, eye.offset)) { return :too_close }
  }

  none
}

// Whether a spot is too close to the place that's `offset` to the right of another.
fn is_close(spot: Spot, other: Spot, offset: Int) -> Bool {
  (across, down) = (spot.x - other.x - offset, spot.y - other.y)
  across * across + down * down < least_gap * least_gap
}

fn bags_breach(bags: [Bag]) -> Breach? {
  claim (result is none) == are_sound_bags(bags)

  if bags.size > 3 { return :bag_count }
  if not bags.all(bag => is_name(bag.name, 8)) { return :bag_name }
  if bags.all(bag => 5 <= bag.kilograms <= 120) { none } else { :bag_weight }
}

fn forecast_breach(cues: [Cue]) -> Breach? {
  claim (result is none) == is_sound_forecast(cues)

  if cues.size > 10 { return :event_count }
  if cues.count(cue => cue.happening == :bolt_goes) != 1 { return :bolt_goes }
  if cues.count(cue => cue.happening is :goat_arrives(_)) > 1 { return :goat_visits }
  if cues.count(cue => cue.happening == :goat_leaves) > 1 { return :goat_visits }
  for index in 0..cues.size {
    if cue_breach(cues, index) is some(found) { return found }
  }

  none
}

fn cue_breach(cues: [Cue], index: Int) -> Breach? {
  claim (result is none) == is_sound_cue(cues, index)

  (cue, earlier) = (cues[index], cues[..index])
  if not (mark_minutes <= cue.minute <= last_mark) or cue.minute % mark_minutes != 0 {
    return :time
  }

  if earlier.any(other => other.minute > cue.minute) { return :time }
  match cue.happening {
    :roll(rider, place) | :tea(rider, place) => {
      if rider == :goat { return :rider }
      if not (-100 <= place <= 100) { return :place }
      if earlier.any(other => keeps_busy(other, rider, cue.minute)) { return :busy }
    }
    :gust(newtons) => if not (-500 <= newtons <= 500) { return :gust }
    :goat_arrives(place) => if not (-100 <= place <= 100) { return :place }
    :goat_leaves => {
      has_arrived = cues.any(it => it.happening is :goat_arrives(_) and it.minute < cue.minute)
      if not has_arrived { return :goat_order }
    }
    :bolt_goes => {}
  }

  none
}

fn keeps_busy(cue: Cue, sleeper: Rider, minute: Int) -> Bool {
  match cue.happening {
    :roll(rider, _) => rider == sleeper and minute - cue.minute < roll_minutes
    :tea(rider, _) => rider == sleeper and minute - cue.minute < tea_minutes
    else => false
  }
}

// The same limits again, in the words and the numbers of README.md.
pub spec fn is_within_limits(wall: Wall) -> Bool {
  1 <= wall.title.char_count() <= 30
    and not unicode.trim(wall.title).is_empty()
    and wall.hint.char_count() <= 140
    and 2 <= wall.straps <= 8
    and wall.rings <= 3
    and are_sound_anchors(wall.anchors)
    and are_sound_places(wall.platform, wall.anchors)
    and are_sound_bags(wall.bags)
    and is_sound_forecast(wall.cues)
}

spec fn are_sound_anchors(anchors: [Anchor]) -> Bool {
  2 <= anchors.size <= 7
    and anchors.count(anchor => anchor.gear == :weak_bolt) == 1
    and every anchor in anchors { 200 <= anchor.rating <= 5000 and anchor.rating % 50 == 0 }
}

spec fn are_sound_places(platform: Spot, anchors: [Anchor]) -> Bool {
  130 <= platform.x <= 470 and 70 <= platform.y <= 580 and every index, anchor in anchors {
    20 <= anchor.spot.x <= 550
      and 20 <= anchor.spot.y <= 580
      and is_clear_of(anchor.spot, platform.x - 120, platform.y)
      and is_clear_of(anchor.spot, platform.x, platform.y)
      and is_clear_of(anchor.spot, platform.x + 120, platform.y)
      and every other in anchors[..index] { is_clear_of(anchor.spot, other.spot.x, other.spot.y) }
  }
}

spec fn is_clear_of(spot: Spot, x: Int, y: Int) -> Bool {
  (spot.x - x) * (spot.x - x) + (spot.y - y) * (spot.y - y) >= 50 * 50
}

spec fn are_sound_bags(bags: [Bag]) -> Bool {
  bags.size <= 3 and every bag in bags {
    5 <= bag.kilograms <= 120
      and 1 <= bag.name.char_count() <= 8
      and not unicode.trim(bag.name).is_empty()
  }
}

spec fn is_sound_forecast(cues: [Cue]) -> Bool {
  cues.size <= 10
    and cues.count(cue => cue.happening == :bolt_goes) == 1
    and cues.count(cue => cue.happening is :goat_arrives(_)) <= 1
    and cues.count(cue => cue.happening == :goat_leaves) <= 1
    and every index in 0..cues.size { is_sound_cue(cues, index) }
}

spec fn is_sound_cue(cues: [Cue], index: Int) -> Bool {
  minute = cues[index].minute
  is_on_time = 10 <= minute <= 7 * 60
    and minute % 10 == 0
    and every earlier in cues[..index] { earlier.minute <= minute }

  is_on_time and match cues[index].happening {
    :roll(sleeper, place) | :tea(sleeper, place) => sleeper != :goat
      and -100 <= place <= 100
      and every earlier in cues[..index] {
        match earlier.happening {
          :roll(rider, _) => rider != sleeper or earlier.minute + 20 <= minute
          :tea(rider, _) => rider != sleeper or earlier.minute + 70 <= minute
          else => true
        }
      }
    :gust(newtons) => -500 <= newtons <= 500
    :goat_arrives(place) => -100 <= place <= 100
    :goat_leaves => any cue in cues { cue.happening is :goat_arrives(_) and cue.minute < minute }
    :bolt_goes => true
  }
}
